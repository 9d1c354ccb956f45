// These tests run the real server on a simulated network, disk and clock.
import json
import server/scenarios { Reply, TestClient, anonymous, as_user, kill, start }

fn with_server(scene: fn()) {
  scenarios.run(main, settings: ["HEAD_NAME=head", "HEAD_PASSWORD=head password"], scene)
}

fn try_login(name: Str, password: Str) -> Reply {
  anonymous().post("/login", json.object().put("name", name).put("password", password).finish())
}

fn log_in(name: Str) -> TestClient { as_user(name).with_login(try_login(name, "{name} password")) }

fn person(name: Str, role: Str) -> Text {
  json.object().put("name", name).put("password", "{name} password").put("role", role).finish()
}

fn hire(name: Str, role: Str) -> TestClient {
  expect log_in("head").post("/people", person(name, role)).status() == 201
  log_in(name)
}

fn id_of(name: Str) -> Text { try_login(name, "{name} password").text_at("id") }

// ## Accounts

test "only an archivist adds people, and not above their own role" with scenarios {
  with_server(() => {
    (ann, bo) = (hire("ann", "archivist"), hire("bo", "clerk"))
    expect anonymous().post("/people", person("cy", "clerk")).status() == 401
    expect bo.post("/people", person("cy", "clerk")).status() == 403
    expect ann.post("/people", person("cy", "head")).status() == 403
    expect ann.post("/people", person("bo", "clerk")).status() == 409
    expect ann.post("/people", person("王芳", "clerk")).status() == 201
    expect bo.get("/people").text_at("people.3.name") == "王芳"
  })
}

test "someone who is dismissed is shut out at once" with scenarios {
  with_server(() => {
    (ann, bo) = (hire("ann", "archivist"), hire("bo", "clerk"))
    expect bo.delete("/people/{id_of("ann")}").status() == 403
    expect ann.delete("/people/{id_of("head")}").status() == 403
    expect ann.delete("/people/{id_of("bo")}").status() == 204
    expect bo.get("/people").status() == 401
    expect try_login("bo", "bo password").status() == 403
  })
}

test "a clerk replaces the password that they were given" with scenarios {
  with_server(() => {
    bo = hire("bo", "clerk")
    change = `{"old_password":"bo password","new_password":"only bo knows"}`
    expect bo.post("/password", change).status() == 200
    expect try_login("bo", "bo password").status() == 401
    expect try_login("bo", "only bo knows").status() == 200
  })
}

// ## Registering

test "an archivist registers a volume once for each idempotency key, even across a crash"
    with scenarios {
  with_server(() => {
    body = `{"shelf_mark":"1964-3","title":"生产台账"}`
    expect anonymous().post("/volumes", body).status() == 401
    expect hire("bo", "clerk").post("/volumes", body).status() == 403

    head = log_in("head").with_header("idempotency-key", "k")
    first = head.post("/volumes", body)
    expect first.status() == 201 and first.text_at("title") == "生产台账"

    kill()
    start([])
    expect head.post("/volumes", body).body == first.body
  })
}
