// Logging in, and the office's accounts.
import server/scenarios { anonymous }
import /src/main { with_server }
import ./helpers { hire, id_of, log_in, person, refusal, try_login }

test "only an archivist adds people, and not above their own role" with scenarios {
  with_server(() => {
    (ann, bo) = (hire("ann", "archivist"), hire("bo", "clerk"))
    expect anonymous().post("/people", person("cy", "clerk")).status() == 401
    expect bo.post("/people", person("cy", "clerk")).status() == 403
    expect ann.post("/people", person("cy", "head")).status() == 403
    expect ann.post("/people", person("bo", "clerk")).status() == 409
    expect ann.post("/people", person("王芳", "clerk")).status() == 201
    expect bo.get("/people").text_at("people.3.name") == "王芳"
  })
}

test "someone who is dismissed is shut out at once" with scenarios {
  with_server(() => {
    (ann, bo) = (hire("ann", "archivist"), hire("bo", "clerk"))
    expect bo.delete("/people/{id_of("ann")}").status() == 403
    expect ann.delete("/people/{id_of("head")}").status() == 403
    expect ann.delete("/people/{id_of("bo")}").status() == 204
    expect bo.get("/people").status() == 401
    expect try_login("bo", "bo password").status() == 403
  })
}

test "a clerk replaces the password that they were given" with scenarios {
  with_server(() => {
    bo = hire("bo", "clerk")
    change = `{"old_password":"bo password","new_password":"only bo knows"}`
    expect bo.post("/password", change).status() == 200
    expect try_login("bo", "bo password").status() == 401
    expect try_login("bo", "only bo knows").status() == 200
  })
}

test "logging out ends only the session that it's sent with" with scenarios {
  with_server(() => {
    (first, second) = (hire("bo", "clerk"), log_in("bo"))
    expect second.post("/logout", "").status() == 204
    expect second.get("/volumes").status() == 401
    expect first.get("/volumes").status() == 200
  })
}

test "a head can't disable another head's account" with scenarios {
  with_server(() => {
    _ = hire("di", "head")
    expect refusal(log_in("head").delete("/people/{id_of("di")}")) == "403 outranked"
  })
}
