// The routes by which an archivist settles what the scans couldn't, and closes a volume.
import server/http { Request, Response }
import server/verbs { Verbs }
import ../access { Archivist, Clerk }
import ../findings
import ../history { Clearing, PageFile, PageNote }
import ../page_list { PageList }
import ../state { database }

pub fn add_routes(edit router: http.Router<Text>) {
  router.write("POST /volumes/:id/choices", choose)
  router.write("POST /volumes/:id/losses", note_loss)
  router.write("POST /volumes/:id/rescans", order_rescan)
  router.write("POST /volumes/:id/close", close)
  router.read("GET /volumes/:id/pages", show_pages)
  router.read("GET /volumes/:id/final", show_final)
  router.with(http.Options { max_body: 4 << 20 }, group => {
    group.write("POST /volumes/:id/clearings", clear)
  })
}

fn choose(caller: Archivist, request: Request, id: Str, choice: PageFile) -> Response {
  database.write(request, caller, (state, tx) => {
    volume = state.change(id, it => it.choose(choice, tx.user_id, tx.now))
    http.json_of(200, findings.findings(volume))
  })
}

fn note_loss(caller: Archivist, request: Request, id: Str, loss: PageNote) -> Response {
  database.write(request, caller, (state, tx) => {
    volume = state.change(id, it => it.note_loss(loss, tx.user_id, tx.now))
    http.json_of(200, findings.findings(volume))
  })
}

fn order_rescan(caller: Archivist, request: Request, id: Str, order: PageNote) -> Response {
  database.write(request, caller, (state, tx) => {
    volume = state.change(id, it => it.order_rescan(order, tx.user_id, tx.now))
    http.json_of(200, findings.findings(volume))
  })
}

fn clear(caller: Archivist, request: Request, id: Str, clearing: Clearing) -> Response {
  database.write(request, caller, (state, tx) => {
    volume = state.change(id, it => it.clear(clearing, tx.user_id, tx.now))
    http.json_of(200, findings.findings(volume))
  })
}

fn close(caller: Archivist, request: Request, id: Str) -> Response {
  database.write(request, caller, (state, tx) => {
    volume = state.change(id, it => it.close(tx.user_id, tx.now))
    http.json_of(200, page_list.final(volume))
  })
}

fn show_pages(_: Clerk, request: Request, id: Str) -> PageList {
  database.read(request, state => page_list.so_far(state.volume(id)))
}

fn show_final(_: Clerk, request: Request, id: Str) -> PageList {
  database.read(request, state => page_list.final(state.volume(id)))
}
