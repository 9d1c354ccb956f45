// Registering volumes, listing them and lending them to clerks.
import tasks
import server/scenarios { anonymous, kill, start, wait }
import /src/main { with_server }
import ./helpers { description, hire, id_of, log_in, one_run, refusal, register }

// ## Registering

test "an archivist registers a volume once for each idempotency key, even across a crash"
    with scenarios {
  with_server(() => {
    body = description("1964-3", one_run(9))
    expect anonymous().post("/volumes", body).status() == 401
    expect hire("bo", "clerk").post("/volumes", body).status() == 403

    head = log_in("head").with_header("idempotency-key", "k")
    first = head.post("/volumes", body)
    expect first.status() == 201 and first.text_at("title") == "生产台账"

    kill()
    start([])
    expect head.post("/volumes", body).body == first.body
  })
}

test "a volume's layout gives its expected pages" with scenarios {
  with_server(() => {
    head = log_in("head")
    layout =
      `{"runs":[{"name":"main","first":1,"last":9}],"gaps":[{"run":"main","first":2,"last":4}],`
        + `"inserts":[{"name":"x","after":{"part":"main","number":5},"pages":2}]}`
    shown = head.get(register(head, "1964-3", layout))
    expect shown.int_at("pages") == 8 and shown.json_at("layout") == layout

    refused = head.post("/volumes", description("1964-4", one_run(0)))
    expect refusal(refused) == "400 bad_layout"
    expect refused.text_at("message") == "a run can't end before it begins"
    expect head.get("/volumes/nothing").status() == 404
  })
}

test "a shelf mark is registered once, however it's typed" with scenarios {
  with_server(() => {
    head = log_in("head")
    _ = register(head, "A-3", one_run(9))
    again = head.post("/volumes", description(each("A-3", "a-3", " A-3", "Ａ－３"), one_run(9)))
    expect refusal(again) == "409 shelf_mark_taken"
  })
}

test "a circled or raised number makes another shelf mark" with scenarios {
  with_server(() => {
    head = log_in("head")
    for mark in ["1964-11", "1964-1①", "12", "1²", "一", "㊀", "1965-A"] {
      _ = register(head, mark, one_run(1))
    }

    kill()
    start([])
    for mark in ["1964-1①", "１９６４－１１", " 1965-a "] {
      again = head.post("/volumes", description(mark, one_run(1)))
      expect refusal(again) == "409 shelf_mark_taken"
    }
  })
}

test "a list has 1 to 200 volumes at a time, by status or by holder but not by both"
    with scenarios {
  with_server(() => {
    head = log_in("head")
    expect head.get("/volumes?limit=200").status() == 200
    for query in ["limit=0", "limit=201", "status=needs_scan&holder={id_of("head")}"] {
      expect head.get("/volumes?{query}").status() == 400
    }
  })
}

// ## Claiming

test "a volume stays with its clerk until they or an archivist return it" with scenarios {
  with_server(() => {
    (head, bo, cy) = (log_in("head"), hire("bo", "clerk"), hire("cy", "clerk"))
    path = register(head, "1", one_run(9))
    for _ in 0..2 {
      expect bo.post("{path}/claim", "").text_at("holder") == id_of("bo")
    }

    expect cy.post("{path}/claim", "").text_at("error") == "claimed"
    expect cy.delete("{path}/claim").status() == 403
    expect cy.get("/volumes?holder={id_of("bo")}").int_at("volumes.size") == 1
    expect cy.get("/volumes?holder={id_of("cy")}").int_at("volumes.size") == 0

    expect (if each(true, false) { bo } else { head }).delete("{path}/claim").status() == 204
    expect cy.post("{path}/claim", "").status() == 200
  })
}

test "a clerk is given the volume that has waited longest" with scenarios {
  with_server(() => {
    (head, bo) = (log_in("head"), hire("bo", "clerk"))
    first = register(head, "1", one_run(9))
    _ = register(head, "2", one_run(9))
    expect bo.post("/claims", "").text_at("shelf_mark") == "1"
    wait(1m)
    expect bo.delete("{first}/claim").status() == 204
    expect bo.post("/claims", "").text_at("shelf_mark") == "2"
    expect bo.post("/claims", "").text_at("shelf_mark") == "1"
    expect bo.post("/claims", "").text_at("error") == "none_waiting"

    next = bo.get("/volumes?limit=1").text_at("next")
    expect bo.get("/volumes?from={next}").text_at("volumes.0.shelf_mark") == "2"
  })
}

test "clerks who claim at the same time never get the same volume" with scenarios {
  with_server(() => {
    clerks = [hire("bo", "clerk"), hire("cy", "clerk"), hire("di", "clerk")]
    for shelf_mark in ["1", "2"] { _ = register(log_in("head"), shelf_mark, one_run(9)) }

    replies = simulate(only: [], () => tasks.map_index(3, i => clerks[i].post("/claims", "")))
    given = replies.filter(reply => reply.status() == 200).map(reply => reply.text_at("shelf_mark"))
    expect given.sorted() == ["1", "2"]
  })
}
