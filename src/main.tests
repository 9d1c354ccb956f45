// The scenes that try failures, and every route at once. Those on one subject are in scenes/.
import tasks
import server/access_test { Customer }
import server/request_search
import server/scenarios { Reply, TestClient }
import ./scenes/helpers {
  choice, clear_the_doubt, clearing, description, hire, note_on, one_run, receipt_after, register,
  report, scanned, unplaced_doubt, with_gaps,
}

pub fn with_server(scene: fn()) {
  scenarios.run(main, settings: ["HEAD_NAME=head", "HEAD_PASSWORD=head password"], scene)
}

test "whatever fails, an acknowledged rescan is kept, and a retry doesn't add it twice"
    with scenarios {
  with_server(() => {
    bo = hire("bo", "clerk")
    path = scanned(bo, one_run(3), "2")
    replies = simulate(() => tasks.map_index(2, i => send_rescan(bo, path, i + 1)))

    // A call that was cut off has no status, so this matches on how it ended.
    saved = bo.get("{path}/images")
    for i, reply in replies {
      if reply.end is :status(200) { expect saved.contains("job{i + 1}-1") }
    }

    for job in [1, 2] { expect send_rescan(bo, path, job).status() == 200 }
    expect bo.get("{path}/images").int_at("images.size") == 3
    expect bo.get("/volumes").text_at("volumes.0.status") == "needs_archivist"
    expect clear_the_doubt(path, "1.tif").text_at("status") == "complete"
  })
}

fn send_rescan(clerk: TestClient, path: Str, job: Int) -> Reply {
  clerk.with_header("idempotency-key", "key-{job}")
    .post("{path}/rescans/{job}", report("job{job}-", "-"))
}

const archivists_routes: List<Text> = [
  "POST /volumes",
  "PUT /volumes/:id",
  "POST /volumes/:id/choices",
  "POST /volumes/:id/losses",
  "POST /volumes/:id/rescans",
  "POST /volumes/:id/clearings",
  "POST /volumes/:id/close",
  "POST /people",
  "DELETE /people/:id",
]

// Takes one volume through every step, and leaves others at each stage on the way.
fn set_up_office(name: Str) -> Customer {
  (archivist, clerk) = (hire("{name}-archivist", "archivist"), hire("{name}-clerk", "clerk"))
  path = scanned(clerk, one_run(4), "1 -? 4", "{name}-1")
  expect archivist.post("{path}/clearings", clearing([unplaced_doubt("2.tif")])).status() == 200
  _ = archivist.put(path, description("{name}-1", one_run(4)))
  _ = clerk.post("{path}/rescans/1", report("r", "2"))
  _ = archivist.post("{path}/choices", choice(3, "2.tif"))
  expect clerk.post("{path}/rejections", note_on(2)).status() == 200
  expect archivist.post("{path}/choices", choice(2, "r1.tif")).status() == 200
  _ = archivist.post("{path}/rescans", note_on(3))
  _ = archivist.post("{path}/losses", note_on(3))
  expect archivist.post("{path}/close", "").status() == 200

  _ = scanned(clerk, one_run(4), "1 -? 4", "{name}-2")
  _ = register(archivist, "{name}-3", receipt_after(2))
  _ = clerk.post("{register(archivist, "{name}-4", with_gaps(4, [2]))}/claim", "")
  _ = hire("{name}-head", "head")
  Customer { people: [archivist, clerk], refused: archivists_routes.map(route => (clerk, route)) }
}

// The whole office shares its volumes, so this is about guests and roles.
test "a guest can use no route, and a clerk none of an archivist's" with scenarios {
  set_time_limit(5m)
  access_test.run(with_server, set_up_office, [:shared("/*")])
}

test "no sequence of requests breaks a rule or causes a panic" (seed: request_search.Seed)
    with scenarios {
  set_time_limit(5m)
  request_search.run(with_server, seed, set_up_office)
}
