// These tests run the real server on a simulated network, disk and clock.
import json
import server/scenarios { Reply, TestClient, anonymous, as_user, kill, start }

fn with_server(scene: fn()) {
  scenarios.run(main, settings: ["HEAD_NAME=head", "HEAD_PASSWORD=head password"], scene)
}

fn try_login(name: Str, password: Str) -> Reply {
  anonymous().post("/login", json.object().put("name", name).put("password", password).finish())
}

fn log_in(name: Str) -> TestClient { as_user(name).with_login(try_login(name, "{name} password")) }

// ## Registering

test "an archivist registers a volume once for each idempotency key, even across a crash"
    with scenarios {
  with_server(() => {
    body = `{"shelf_mark":"1964-3","title":"生产台账"}`
    expect anonymous().post("/volumes", body).status() == 401

    head = log_in("head").with_header("idempotency-key", "k")
    first = head.post("/volumes", body)
    expect first.status() == 201 and first.text_at("title") == "生产台账"

    kill()
    start([])
    expect head.post("/volumes", body).body == first.body
  })
}
