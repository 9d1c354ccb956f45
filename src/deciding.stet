// The routes by which an archivist settles what the scans couldn't.
import server/http { Request, Response }
import server/verbs { Verbs }
import ./access { Archivist }
import ./findings
import ./history { Choice, PageNote }
import ./state { database }

pub fn add_routes(edit router: http.Router<Text>) {
  router.write("POST /volumes/:id/choices", choose)
  router.write("POST /volumes/:id/losses", note_loss)
  router.write("POST /volumes/:id/rescans", order_rescan)
}

fn choose(caller: Archivist, request: Request, id: Str, choice: Choice) -> Response {
  database.write(request, caller, (state, tx) => {
    volume = state.change(id, it => it.choose(choice, tx.user_id, tx.now))
    http.json_of(200, findings.findings(volume))
  })
}

fn note_loss(caller: Archivist, request: Request, id: Str, loss: PageNote) -> Response {
  database.write(request, caller, (state, tx) => {
    volume = state.change(id, it => it.note_loss(loss, tx.user_id, tx.now))
    http.json_of(200, findings.findings(volume))
  })
}

fn order_rescan(caller: Archivist, request: Request, id: Str, order: PageNote) -> Response {
  database.write(request, caller, (state, tx) => {
    volume = state.change(id, it => it.order_rescan(order, tx.user_id, tx.now))
    http.json_of(200, findings.findings(volume))
  })
}
