// Logging in, and the office's accounts.
import server/scenarios { anonymous }
import /src/main { with_server }
import ./helpers { hire, id_of, person, try_login }

test "only an archivist adds people, and not above their own role" with scenarios {
  with_server(() => {
    (ann, bo) = (hire("ann", "archivist"), hire("bo", "clerk"))
    expect anonymous().post("/people", person("cy", "clerk")).status() == 401
    expect bo.post("/people", person("cy", "clerk")).status() == 403
    expect ann.post("/people", person("cy", "head")).status() == 403
    expect ann.post("/people", person("bo", "clerk")).status() == 409
    expect ann.post("/people", person("王芳", "clerk")).status() == 201
    expect bo.get("/people").text_at("people.3.name") == "王芳"
  })
}

test "someone who is dismissed is shut out at once" with scenarios {
  with_server(() => {
    (ann, bo) = (hire("ann", "archivist"), hire("bo", "clerk"))
    expect bo.delete("/people/{id_of("ann")}").status() == 403
    expect ann.delete("/people/{id_of("head")}").status() == 403
    expect ann.delete("/people/{id_of("bo")}").status() == 204
    expect bo.get("/people").status() == 401
    expect try_login("bo", "bo password").status() == 403
  })
}

test "a clerk replaces the password that they were given" with scenarios {
  with_server(() => {
    bo = hire("bo", "clerk")
    change = `{"old_password":"bo password","new_password":"only bo knows"}`
    expect bo.post("/password", change).status() == 200
    expect try_login("bo", "bo password").status() == 401
    expect try_login("bo", "only bo knows").status() == 200
  })
}
