// The routes by which clerks report scans and reject images, and anyone sees what came of them.
import json { Json }
import server/http { Request, Response }
import server/verbs { Verbs }
import ../access { Clerk }
import ../findings { Findings, ImageView }
import ../history { Entry, PageNote }
import ../reports { Report }
import ../state { database }

pub fn add_routes(edit router: http.Router<Text>) {
  router.read("GET /volumes/:id/findings", show_findings)
  router.read("GET /volumes/:id/images", list_images)
  router.read("GET /volumes/:id/history", list_history)
  router.write("POST /volumes/:id/rejections", reject)
  router.with(http.Options { max_body: 8 << 20 }, group => {
    group.write("POST /volumes/:id/scan", report_scan)
    group.write("POST /volumes/:id/rescans/:job", report_rescan)
  })
}

fn report_scan(caller: Clerk, request: Request, id: Str, report: Report) -> Response {
  database.write(request, caller, (state, tx) => {
    volume = state.change(id, it => it.report_scan(report, tx.user_id, tx.now))
    http.json_of(200, findings.findings(volume))
  })
}

fn report_rescan(caller: Clerk, request: Request, id: Str, job: Int, report: Report) -> Response {
  database.write(request, caller, (state, tx) => {
    volume = state.change(id, it => it.report_rescan(job, report, tx.user_id, tx.now))
    http.json_of(200, findings.findings(volume))
  })
}

fn reject(caller: Clerk, request: Request, id: Str, rejection: PageNote) -> Response {
  database.write(request, caller, (state, tx) => {
    volume = state.change(id, it => it.reject(rejection, tx.user_id, tx.now))
    http.json_of(200, findings.findings(volume))
  })
}

fn show_findings(_: Clerk, request: Request, id: Str) -> Findings {
  database.read(request, state => findings.findings(state.volume(id)))
}

data Images is Json { images: List<ImageView> }

fn list_images(_: Clerk, request: Request, id: Str) -> Images {
  database.read(request, state => Images { images: findings.images(state.volume(id).collation) })
}

data History is Json { history: List<Entry> }

fn list_history(_: Clerk, request: Request, id: Str) -> History {
  database.read(request, state => History { history: state.volume(id).history })
}
