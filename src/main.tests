// These tests run the real server on a simulated network, disk and clock.
import tasks
import server/access_test { Customer }
import server/request_search
import server/scenarios { Reply, TestClient, anonymous, as_user, kill, start, wait }
import ./layout { PageNumber }
import ./scenes/helpers {
  choice, claimed, clear_the_doubt, clearing, description, expect_doubts, hire, id_of,
  inserts_after, jobs, listed, listed_under, log_in, not_found_doubt, note_on, number_doubt,
  one_run, page, person, receipt_after, refusal, register, repeated_doubt, report, runs, scanned,
  try_login, unplaced_doubt, with_gaps,
}

fn with_server(scene: fn()) {
  scenarios.run(main, settings: ["HEAD_NAME=head", "HEAD_PASSWORD=head password"], scene)
}

// ## Accounts

test "only an archivist adds people, and not above their own role" with scenarios {
  with_server(() => {
    (ann, bo) = (hire("ann", "archivist"), hire("bo", "clerk"))
    expect anonymous().post("/people", person("cy", "clerk")).status() == 401
    expect bo.post("/people", person("cy", "clerk")).status() == 403
    expect ann.post("/people", person("cy", "head")).status() == 403
    expect ann.post("/people", person("bo", "clerk")).status() == 409
    expect ann.post("/people", person("王芳", "clerk")).status() == 201
    expect bo.get("/people").text_at("people.3.name") == "王芳"
  })
}

test "someone who is dismissed is shut out at once" with scenarios {
  with_server(() => {
    (ann, bo) = (hire("ann", "archivist"), hire("bo", "clerk"))
    expect bo.delete("/people/{id_of("ann")}").status() == 403
    expect ann.delete("/people/{id_of("head")}").status() == 403
    expect ann.delete("/people/{id_of("bo")}").status() == 204
    expect bo.get("/people").status() == 401
    expect try_login("bo", "bo password").status() == 403
  })
}

test "a clerk replaces the password that they were given" with scenarios {
  with_server(() => {
    bo = hire("bo", "clerk")
    change = `{"old_password":"bo password","new_password":"only bo knows"}`
    expect bo.post("/password", change).status() == 200
    expect try_login("bo", "bo password").status() == 401
    expect try_login("bo", "only bo knows").status() == 200
  })
}

// ## Registering

test "an archivist registers a volume once for each idempotency key, even across a crash"
    with scenarios {
  with_server(() => {
    body = description("1964-3", one_run(9))
    expect anonymous().post("/volumes", body).status() == 401
    expect hire("bo", "clerk").post("/volumes", body).status() == 403

    head = log_in("head").with_header("idempotency-key", "k")
    first = head.post("/volumes", body)
    expect first.status() == 201 and first.text_at("title") == "生产台账"

    kill()
    start([])
    expect head.post("/volumes", body).body == first.body
  })
}

test "a volume's layout gives its expected pages" with scenarios {
  with_server(() => {
    head = log_in("head")
    layout =
      `{"runs":[{"name":"main","first":1,"last":9}],"gaps":[{"run":"main","first":2,"last":4}],`
        + `"inserts":[{"name":"x","after":{"part":"main","number":5},"pages":2}]}`
    shown = head.get(register(head, "1964-3", layout))
    expect shown.int_at("pages") == 8 and shown.json_at("layout") == layout

    refused = head.post("/volumes", description("1964-4", one_run(0)))
    expect refusal(refused) == "400 bad_layout"
    expect refused.text_at("message") == "a run can't end before it begins"
    expect head.get("/volumes/nothing").status() == 404
  })
}

test "a shelf mark is registered once, however it's typed" with scenarios {
  with_server(() => {
    head = log_in("head")
    _ = register(head, "A-3", one_run(9))
    again = head.post("/volumes", description(each("A-3", "a-3", " A-3", "Ａ－３"), one_run(9)))
    expect refusal(again) == "409 shelf_mark_taken"
  })
}

test "a circled or raised number makes another shelf mark" with scenarios {
  with_server(() => {
    head = log_in("head")
    for mark in ["1964-11", "1964-1①", "12", "1²", "一", "㊀", "1965-A"] {
      _ = register(head, mark, one_run(1))
    }

    kill()
    start([])
    for mark in ["1964-1①", "１９６４－１１", " 1965-a "] {
      again = head.post("/volumes", description(mark, one_run(1)))
      expect refusal(again) == "409 shelf_mark_taken"
    }
  })
}

// ## Claiming

test "a volume stays with its clerk until they or an archivist return it" with scenarios {
  with_server(() => {
    (head, bo, cy) = (log_in("head"), hire("bo", "clerk"), hire("cy", "clerk"))
    path = register(head, "1", one_run(9))
    for _ in 0..2 {
      expect bo.post("{path}/claim", "").text_at("holder") == id_of("bo")
    }

    expect cy.post("{path}/claim", "").text_at("error") == "claimed"
    expect cy.delete("{path}/claim").status() == 403
    expect cy.get("/volumes?holder={id_of("bo")}").int_at("volumes.size") == 1
    expect cy.get("/volumes?holder={id_of("cy")}").int_at("volumes.size") == 0

    expect (if each(true, false) { bo } else { head }).delete("{path}/claim").status() == 204
    expect cy.post("{path}/claim", "").status() == 200
  })
}

test "a clerk is given the volume that has waited longest" with scenarios {
  with_server(() => {
    (head, bo) = (log_in("head"), hire("bo", "clerk"))
    first = register(head, "1", one_run(9))
    _ = register(head, "2", one_run(9))
    expect bo.post("/claims", "").text_at("shelf_mark") == "1"
    wait(1m)
    expect bo.delete("{first}/claim").status() == 204
    expect bo.post("/claims", "").text_at("shelf_mark") == "2"
    expect bo.post("/claims", "").text_at("shelf_mark") == "1"
    expect bo.post("/claims", "").text_at("error") == "none_waiting"

    next = bo.get("/volumes?limit=1").text_at("next")
    expect bo.get("/volumes?from={next}").text_at("volumes.0.shelf_mark") == "2"
  })
}

test "clerks who claim at the same time never get the same volume" with scenarios {
  with_server(() => {
    clerks = [hire("bo", "clerk"), hire("cy", "clerk"), hire("di", "clerk")]
    for shelf_mark in ["1", "2"] { _ = register(log_in("head"), shelf_mark, one_run(9)) }

    replies = simulate(only: [], () => tasks.map_index(3, i => clerks[i].post("/claims", "")))
    given = replies.filter(reply => reply.status() == 200).map(reply => reply.text_at("shelf_mark"))
    expect given.sorted() == ["1", "2"]
  })
}

// ## Scanning

test "a scan shows which pages were missed, repeated or illegible" with scenarios {
  with_server(() => {
    bo = hire("bo", "clerk")
    path = scanned(bo, one_run(7), "1 - 3 3 5? 6 99")
    found = bo.get("{path}/findings")
    expect found.text_at("status") == "needs_rescans"
    expect found.json_at("missed") == "[{page(4)},{page(7)}]"
    expect found.json_at("repeated") == "[{page(3)}]"
    expect found.json_at("illegible") == "[{page(5)}]"
    expect found.json_at("unplaced") == `["7.tif"]`

    images = bo.get("{path}/images")
    expect images.json_at("images.1.page") == page(2)
    expect images.text_at("images.1.placed_by") == "neighbors"
    expect images.json_at("images.2.chosen") == "false"
    expect images.json_at("images.3.chosen") == "true"
    expect bo.get("{path}/history").text_at("history.0.by") == id_of("bo")
    expect bo.get("/volumes?status=needs_rescans").int_at("volumes.0.pages_wanted") == 3
    expect bo.get("/volumes?status=needs_scan").int_at("volumes.size") == 0
  })
}

test "only a volume's clerk reports its first scan, once, with a new name for each file"
    with scenarios {
  with_server(() => {
    (head, bo) = (log_in("head"), hire("bo", "clerk"))
    path = register(head, "1", one_run(2))
    expect bo.post("{path}/scan", report("", "1 2")).text_at("error") == "not_yours"
    expect bo.post("{path}/claim", "").status() == 200
    expect head.post("{path}/scan", report("", "1 2")).text_at("error") == "not_yours"

    twice = report("", "1 2").replace("2.tif", "1.tif")
    expect bo.post("{path}/scan", twice).text_at("error") == "file_reused"
    expect bo.post("{path}/scan", report("", "1 2")).text_at("status") == "complete"
    expect bo.post("{path}/scan", report("t", "1 2")).text_at("error") == "already_scanned"

    expect bo.delete("{path}/claim").status() == 204
    expect bo.post("{path}/claim", "").text_at("error") == "nothing_to_scan"
    expect bo.post("/claims", "").text_at("error") == "none_waiting"
  })
}

// ## Rescans

test "a rescan job is described by its neighbors, and its images are spliced in" with scenarios {
  with_server(() => {
    bo = hire("bo", "clerk")
    path = scanned(bo, one_run(5), "1 2? 4")
    found = bo.get("{path}/findings")
    expect found.json_at("rescans.0.after") == `{"page":{"part":"main","number":1},"file":"1.tif"}`
    expect found.json_at("rescans.0.before") == `{"page":{"part":"main","number":4},"file":"3.tif"}`
    expect found.text_at("rescans.0.pages.0.reason") == "illegible"
    expect found.json_at("rescans.0.pages.1.page") == page(3)
    expect not found.json_at("rescans.1").contains("before")

    expect bo.post("{path}/rescans/1", report("r", "- 3")).int_at("rescans.size") == 1
    expect bo.post("{path}/rescans/2", report("t", "-")).text_at("status") == "needs_archivist"
    expect clear_the_doubt(path, "3.tif").text_at("status") == "complete"
    images = bo.get("{path}/images")
    expect images.int_at("images.size") == 6
    expect images.json_at("images.1.page") == page(2)
    expect images.json_at("images.1.chosen") == "false"
  })
}

test "a job's neighbor may be an insert, a lost page or another job's page" with scenarios {
  with_server(() => {
    head = log_in("head")
    path = scanned(head, one_run(14), "2 - 3")
    expect head.put(path, description("1", receipt_after(2, last: 14))).status() == 200
    expect head.post("{path}/rescans", note_on(2)).status() == 200
    expect head.post("{path}/losses", note_on(2)).status() == 200

    found = head.post("{path}/rescans", note_on(3))
    expect not found.json_at("rescans.0").contains("after")
    expect found.json_at("rescans.0.before") == `{"page":{"part":"main","number":2}}`
    expect found.json_at("rescans.1.after")
      == `{"page":{"part":"receipt","number":1},"file":"2.tif"}`
    expect found.json_at("rescans.1.before") == `{"page":{"part":"main","number":4}}`
    expect found.json_at("rescans.3.after") == `{"page":{"part":"main","number":13}}`
  })
}

test "the pages that a rescan doesn't supply get a new job" with scenarios {
  with_server(() => {
    bo = hire("bo", "clerk")
    path = scanned(bo, one_run(4), "1 4")
    found = bo.post("{path}/rescans/1", report("r", "2 3?"))
    expect found.int_at("rescans.0.job") == 2 and found.int_at("rescans.0.pages.size") == 1
    expect bo.post("{path}/rescans/1", report("t", "3")).text_at("error") == "job_not_open"

    found_nothing = bo.post("{path}/rescans/2", `{"images":[],"remark":"已撕毁"}`)
    expect found_nothing.int_at("rescans.0.job") == 3
    expect bo.get("{path}/history").text_at("history.2.event.remark") == "已撕毁"
  })
}

test "a rescan can't reuse a file name, or come from a clerk without the volume" with scenarios {
  with_server(() => {
    (bo, cy) = (hire("bo", "clerk"), hire("cy", "clerk"))
    path = scanned(bo, one_run(1), "1?")
    expect bo.post("{path}/rescans/1", report("", "1")).text_at("error") == "file_reused"
    expect cy.post("{path}/rescans/1", report("r", "1")).text_at("error") == "not_yours"

    expect bo.delete("{path}/claim").status() == 204
    expect cy.post("/claims", "").text_at("status") == "needs_rescans"
    expect cy.post("{path}/rescans/1", report("r", "1")).text_at("status") == "complete"
  })
}

// ## An archivist's decisions

test "an archivist places an image that the service wouldn't, and notes a loss" with scenarios {
  with_server(() => {
    (head, bo) = (log_in("head"), hire("bo", "clerk"))
    path = scanned(bo, one_run(4), "1 -? 4")
    expect bo.post("{path}/choices", choice(3, "2.tif")).status() == 403
    expect bo.post("{path}/losses", note_on(2)).status() == 403

    found = head.post("{path}/choices", choice(3, "2.tif"))
    expect found.json_at("missed") == "[{page(2)}]" and found.int_at("unplaced.size") == 0
    expect found.int_at("rescans.0.job") == 2
    expect head.get("{path}/images").text_at("images.1.placed_by") == "archivist"

    expect head.post("{path}/losses", note_on(2)).text_at("status") == "complete"
    expect bo.post("{path}/rescans/2", report("r", "2")).text_at("error") == "job_not_open"
    expect head.get("{path}/history").text_at("history.2.by") == id_of("head")
  })
}

test "a page whose only image turns out to be another page's is missed" with scenarios {
  with_server(() => {
    head = log_in("head")
    path = scanned(head, one_run(4), "1 3? 4")
    found = head.post("{path}/choices", choice(2, "2.tif"))
    expect found.json_at("missed") == "[{page(3)}]" and found.int_at("illegible.size") == 0
    expect found.text_at("rescans.0.pages.0.reason") == "missed"
  })
}

test "an archivist orders a rescan, and may go back to the earlier image" with scenarios {
  with_server(() => {
    (head, bo) = (log_in("head"), hire("bo", "clerk"))
    path = scanned(bo, one_run(1), "1")
    expect bo.post("{path}/rescans", note_on(1)).status() == 403
    expect head.post("{path}/rescans", note_on(1)).text_at("rescans.0.pages.0.reason") == "ordered"
    expect bo.post("{path}/rescans/1", report("r", "1")).text_at("status") == "complete"
    expect head.get("{path}/images").json_at("images.1.chosen") == "true"

    expect head.post("{path}/choices", choice(1, "1.tif")).status() == 200
    images = head.get("{path}/images")
    expect images.json_at("images.0.chosen") == "true"
    expect images.json_at("images.1.chosen") == "false"
  })
}

test "a decision that looks like a slip is refused" with scenarios {
  with_server(() => {
    head = log_in("head")
    path = scanned(head, one_run(2), "1")
    expect head.post("{path}/choices", choice(2, "1.tif")).text_at("error") == "image_in_use"
    expect head.post("{path}/choices", choice(2, "9.tif")).text_at("error") == "unknown_image"
    expect head.post("{path}/losses", note_on(3)).text_at("error") == "unknown_page"
    expect head.post("{path}/losses", note_on(1)).text_at("error") == "page_has_image"
    expect head.post("{path}/rescans", note_on(2)).text_at("error") == "already_wanted"

    unscanned = register(head, "2", one_run(2))
    expect head.post("{unscanned}/losses", note_on(1)).text_at("error") == "not_scanned"
  })
}

// ## Correcting a layout

test "an insert that turns up in scanning gets its image, and earlier work stands" with scenarios {
  with_server(() => {
    (head, bo) = (log_in("head"), hire("bo", "clerk"))
    path = scanned(bo, one_run(4), "1? 2 - 3")
    expect bo.post("{path}/rescans/1", report("r", "-")).json_at("unplaced") == `["3.tif"]`
    expect head.post("{path}/losses", note_on(4)).status() == 200

    expect bo.put(path, description("1", receipt_after(2))).status() == 403
    expect head.put(path, description("1", receipt_after(2))).text_at("status") == "complete"
    list = head.post("{path}/close", "")
    expect list.text_at("pages.0.file") == "r1.tif" and list.text_at("pages.2.file") == "3.tif"
    expect list.text_at("pages.4.lost") == "水渍" and list.int_at("unplaced.size") == 0
  })
}

test "an insert that's moved has its new place in the final list" with scenarios {
  with_server(() => {
    head = log_in("head")
    path = scanned(head, one_run(4), "1 2 3 - 4")
    expect head.put(path, description("1", receipt_after(2))).text_at("status") == "needs_rescans"
    expect head.put(path, description("1", receipt_after(3))).text_at("status") == "complete"
    list = head.post("{path}/close", "")
    expect list.json_at("pages.3") == `{"page":{"part":"receipt","number":1},"file":"4.tif"}`
  })
}

test "a rescan stays on its page when its lost neighbor turns out to be a gap" with scenarios {
  with_server(() => {
    head = log_in("head")
    path = scanned(head, one_run(6), "1 2 5 6")
    expect head.post("{path}/losses", note_on(4)).int_at("rescans.0.job") == 2
    found = head.post("{path}/rescans/2", report("r", each("3", "-")))
    expect found.text_at("status") == "complete"
    expect not head.get("{path}/history").contains("landmarks")

    kill()
    start([])
    expect head.put(path, description("1", with_gaps(6, [4]))).text_at("status") == "complete"
    list = head.post("{path}/close", "")
    expect list.text_at("pages.2.file") == "r1.tif" and list.int_at("unplaced.size") == 0
  })
}

test "a correction that gives an unnumbered image two positions takes it off its page"
    with scenarios {
  with_server(() => {
    head = log_in("head")
    path = scanned(head, one_run(4), "1 2 - 4")
    expect head.put(path, description("1", receipt_after(2))).int_at("pages_wanted") == 2
    expect head.get("{path}/findings").json_at("unplaced") == `["3.tif"]`
    expect head.put(path, description("1", one_run(4))).text_at("status") == "complete"
  })
}

test "correcting the pages withdraws the open jobs, and correcting a shelf mark doesn't"
    with scenarios {
  with_server(() => {
    head = log_in("head")
    path = scanned(head, one_run(3), "2 3")
    expect head.put(path, description("2", one_run(3))).text_at("shelf_mark") == "2"
    expect head.get("{path}/findings").int_at("rescans.0.job") == 1
    expect head.put(path, description("2", one_run(4))).status() == 200
    expect head.post("{path}/rescans/1", report("r", "1")).text_at("error") == "job_not_open"

    unscanned = register(head, "1", one_run(3))
    expect head.put(unscanned, description("2", one_run(4))).text_at("error") == "shelf_mark_taken"
    expect head.put(unscanned, description("1", one_run(4))).text_at("status") == "needs_scan"
    expect head.get("{unscanned}/findings").int_at("rescans.size") == 0
  })
}

// ## Images that name their run

test "a clerk who skips a run and turns back puts no image on that run" with scenarios {
  with_server(() => {
    scan = "main:1 main:2 main:3 main:2 main:3 main:4 main:5 main:6 main:7 main:8"
    head = log_in("head")
    path = scanned(head, runs([("index", 1, 5), ("main", 1, 8)]), scan)
    expect listed(head.get("{path}/pages"))
      == "missed ".repeat(5) + "1.tif 4.tif 5.tif 6.tif 7.tif 8.tif 9.tif 10.tif"

    found = head.get("{path}/findings")
    expect found.json_at("repeated") == `[{"part":"main","number":2},{"part":"main","number":3}]`
    expect found.int_at("unplaced.size") == 0
    expect jobs(found) == "index1 index2 index3 index4 index5"
  })
}

test "a run keeps its images when another is added, and for as long as it has its name"
    with scenarios {
  with_server(() => {
    head = log_in("head")
    path = scanned(head, runs([("jan", 1, 6)]), "jan:1 jan:2 jan:3 jan:4 jan:5 jan:6")
    both = description("1", runs([("jan", 1, 6), ("feb", 1, 6)]))
    jan_alone = "1.tif 2.tif 3.tif 4.tif 5.tif 6.tif" + " missed".repeat(6)
    expect head.put(path, both).status() == 200
    expect listed(head.get("{path}/pages")) == jan_alone
    expect jobs(head.get("{path}/findings")) == "feb1 feb2 feb3 feb4 feb5 feb6"

    expect head.put(path, both.replace("jan", "january")).status() == 200
    expect head.get("{path}/findings").int_at("unplaced.size") == 6

    kill()
    start([])
    expect head.put(path, both).status() == 200
    expect listed(head.get("{path}/pages")) == jan_alone
  })
}

test "a retake doesn't pass for the next run's page, unless an archivist chooses it"
    with scenarios {
  with_server(() => {
    scan = "jan:1 jan:2 jan:3 jan:3 feb:4 feb:5"
    head = log_in("head")
    path = scanned(head, runs([("jan", 1, 3), ("feb", 3, 5)]), scan)
    expect listed(head.get("{path}/pages")) == "1.tif 2.tif 4.tif missed 5.tif 6.tif"
    expect head.get("{path}/findings").json_at("repeated") == `[{"part":"jan","number":3}]`

    found = head.post("{path}/rescans/1", report("r", "jan:3"))
    expect found.json_at("unplaced") == `["r1.tif"]`
    expect jobs(found) == "feb3" and found.int_at("rescans.0.job") == 2

    chosen = head.post("{path}/choices", choice(3, "r1.tif", "feb"))
    expect chosen.text_at("status") == "needs_archivist"
    expect clear_the_doubt(path, "4.tif").text_at("status") == "complete"
  })
}

test "a report is refused whole if a run has no number, or isn't the volume's" with scenarios {
  with_server(() => {
    head = log_in("head")
    path = claimed(head, receipt_after(1))
    fault = each(`"number":1,"run":"mar"`, `"number":1,"run":"receipt"`, `"run":"main"`)
    scan = report("", "2 1").replace(`"number":1`, fault)
    expect head.post("{path}/scan", scan).status() == 400
    expect head.get(path).text_at("status") == "needs_scan"
    expect head.get("{path}/images").int_at("images.size") == 0

    expect head.post("{path}/scan", report("", "1")).status() == 200
    expect head.post("{path}/rescans/1", scan.replace(".tif", "r.tif")).status() == 400
    expect head.get("{path}/images").int_at("images.size") == 1
  })
}

test "the list of images shows a run just where one was given" with scenarios {
  with_server(() => {
    head = log_in("head")
    path = scanned(head, receipt_after(1), "1 main:9")
    images = head.get("{path}/images")
    expect not images.json_at("images.0").contains("run")
    expect images.json_at("images.1")
      == `{"file":"2.tif","number":9,"run":"main","legible":true,"chosen":false}`
  })
}

// ## Orders and notes of loss, through a correction

test "an order doesn't set aside an image that a correction puts on its page later" with scenarios {
  with_server(() => {
    head = log_in("head")
    path = scanned(head, receipt_after(1), "1 2 3 - 4")
    for decision in ["losses", "rescans", "losses"] {
      expect head.post("{path}/{decision}", note_on(1, "receipt")).json_at("unplaced")
        == `["4.tif"]`
    }

    kill()
    start([])
    expect head.put(path, description("1", receipt_after(3))).status() == 200
    list = head.post("{path}/close", "")
    expect listed(list) == "1.tif 2.tif 3.tif 4.tif 5.tif" and list.int_at("unplaced.size") == 0
  })
}

test "an image that an order set aside stays so through a correction" with scenarios {
  with_server(() => {
    head = log_in("head")
    path = scanned(head, one_run(4), "1 2 3 4")
    order = note_on(2)
    expect head.post("{path}/rescans", order).status() == 200
    expect head.get("{path}/history").json_at("history.1.event")
      == `{"type":"rescan_order",` + order[1..]

    kill()
    start([])
    expect head.put(path, description("1", one_run(5))).status() == 200
    expect listed(head.get("{path}/pages")) == "1.tif ordered 3.tif 4.tif missed"
  })
}

test "a note of loss holds only while its insert is where it was looked for" with scenarios {
  with_server(() => {
    head = log_in("head")
    path = scanned(head, receipt_after(1), "1 2 3 4")
    expect head.post("{path}/losses", note_on(1, "receipt")).text_at("status") == "complete"
    expect head.put(path, description("1", receipt_after(3))).status() == 200
    expect listed(head.get("{path}/pages")) == "1.tif 2.tif 3.tif missed 4.tif"
    expect head.post("{path}/close", "").status() == 409

    found = head.get("{path}/findings")
    expect jobs(found) == "receipt1"
    expect found.json_at("rescans.0.after.page") == `{"part":"main","number":3}`
    expect found.json_at("rescans.0.before.page") == `{"part":"main","number":4}`
    expect head.get("{path}/history").json_at("history.1.event")
      == `{"type":"loss",` + note_on(1, "receipt")[1..]

    kill()
    start([])
    expect head.put(path, description("1", receipt_after(1))).status() == 200
    expect head.post("{path}/close", "").text_at("pages.1.lost") == "水渍"
  })
}

// ## File names

test "a rescan can't overwrite a picture by a difference of case" with scenarios {
  with_server(() => {
    head = log_in("head")
    path = claimed(head, one_run(2))
    expect head.post("{path}/scan", report("", "1").replace("1.tif", "a.tif")).status() == 200
    rescan = report("", "2")
    refused = head.post("{path}/rescans/1", rescan.replace("1.tif", "A.TIF"))
    expect refusal(refused) == "409 file_reused"
    expect head.post("{path}/rescans/1", rescan.replace("1.tif", "B.TIF")).status() == 200

    misspelled = choice(2, "b.tif")
    expect head.post("{path}/choices", misspelled).text_at("error") == "unknown_image"
    expect listed(head.post("{path}/close", "")) == "a.tif B.TIF"
  })
}

// ## Doubts

test "a mistyped number is doubted until an archivist chooses the page's image" with scenarios {
  with_server(() => {
    head = log_in("head")
    path = scanned(head, one_run(4), "1 2 2 4")
    found = head.get("{path}/findings")
    expect found.text_at("status") == "needs_rescans"
    expect found.json_at("doubts")
      == `[{"kind":"number","page":{"part":"main","number":2},"file":"3.tif"}]`

    expect_doubts(head.post("{path}/rescans/1", report("r", "3")), [number_doubt(2, "3.tif")])
    expect head.get("/volumes?status=needs_archivist").int_at("volumes.size") == 1
    refused = head.post("{path}/close", "")
    expect refusal(refused) == "409 doubts_open"

    chosen = head.post("{path}/choices", choice(2, "2.tif"))
    expect chosen.text_at("status") == "complete"
    expect listed(head.post("{path}/close", "")) == "1.tif 2.tif r1.tif 4.tif"
  })
}

test "a retake that a neighbor bears out isn't doubted" with scenarios {
  with_server(() => {
    (scan, status) = each(("1 2 2 3 4", "complete"), ("1 3 3 4", "needs_rescans"))
    head = log_in("head")
    path = scanned(head, one_run(4), scan)
    found = head.get("{path}/findings")
    expect_doubts(found, [])
    expect found.text_at("status") == status
  })
}

test "doubts come and go as the gaps are corrected" with scenarios {
  with_server(() => {
    head = log_in("head")
    path = scanned(head, with_gaps(5, [2, 4]), "1 3 5")
    expect head.get(path).text_at("status") == "complete"
    expect head.put(path, description("1", one_run(5))).status() == 200
    expect_doubts(head.get("{path}/findings"), [number_doubt(3, "2.tif")])
    expect head.put(path, description("1", with_gaps(5, [2, 4]))).text_at("status") == "complete"
  })
}

test "an end of its job bears out a rescan's image" with scenarios {
  with_server(() => {
    head = log_in("head")
    path = scanned(head, one_run(5), "1 5")
    expect_doubts(head.post("{path}/rescans/1", report("r", each("2", "4"))), [])
  })
}

test "a lone image in the middle of its job is doubted, until it's chosen" with scenarios {
  with_server(() => {
    head = log_in("head")
    path = scanned(head, one_run(5), "1 5")
    expect_doubts(head.post("{path}/rescans/1", report("r", "3")), [number_doubt(3, "r1.tif")])
    expect_doubts(head.post("{path}/choices", choice(3, "r1.tif")), [])
  })
}

test "an unplaced image is doubted, legible or not" with scenarios {
  with_server(() => {
    head = log_in("head")
    path = scanned(head, one_run(1), "1 9? 8")
    expect_doubts(head.get("{path}/findings"), [unplaced_doubt("2.tif"), unplaced_doubt("3.tif")])
  })
}

test "an insert is not found only where the clerk looked" with scenarios {
  with_server(() => {
    head = log_in("head")
    path = scanned(head, receipt_after(1), "1 2 3 4")
    expect_doubts(head.post("{path}/rescans/1", `{"images":[]}`), [
      not_found_doubt(1, part: "receipt"),
    ])

    expect head.put(path, description("1", receipt_after(3))).text_at("status") == "needs_rescans"
    expect_doubts(head.get("{path}/findings"), [])
    expect head.put(path, description("1", receipt_after(1))).status() == 200
    expect_doubts(head.get("{path}/findings"), [not_found_doubt(1, part: "receipt")])

    expect head.post("{path}/losses", note_on(1, "receipt")).status() == 200
    found = head.post("{path}/rescans", note_on(1, "receipt"))
    expect_doubts(found, [])
    expect found.text_at("status") == "needs_rescans"
  })
}

// ## Clearing doubts

test "one clearing ends both doubts about swapped pages, and changes no image" with scenarios {
  with_server(() => {
    head = log_in("head")
    path = scanned(head, one_run(4), "1 3 2 4")
    doubts = [number_doubt(2, "3.tif"), number_doubt(3, "2.tif")]
    expect_doubts(head.get("{path}/findings"), doubts)

    found = head.post("{path}/clearings", clearing(doubts))
    expect_doubts(found, [])
    expect found.text_at("status") == "complete"
    expect listed(head.get("{path}/pages")) == "1.tif 3.tif 2.tif 4.tif"
  })
}

test "an archivist clears an unplaced image, which the final list still names" with scenarios {
  with_server(() => {
    head = log_in("head")
    path = scanned(head, one_run(6), "1 2 3 4 5 6 7 8")
    (seventh, eighth) = (unplaced_doubt("7.tif"), unplaced_doubt("8.tif"))
    expect_doubts(head.get("{path}/findings"), [seventh, eighth])

    expect hire("bo", "clerk").post("{path}/clearings", clearing([eighth])).status() == 403
    for malformed in [clearing([]), `{"note":"looked"}`, `{"doubts":[` + eighth + `]}`] {
      expect head.post("{path}/clearings", malformed).status() == 400
    }

    refused = head.post("{path}/clearings", clearing([seventh, unplaced_doubt("6.tif")]))
    expect refusal(refused) == "409 no_such_doubt"
    expect_doubts(head.get("{path}/findings"), [seventh, eighth])

    expect head.put(path, description("1", one_run(7))).status() == 200
    expect_doubts(head.get("{path}/findings"), [eighth])
    body = clearing([eighth], "the next book's cover")
    expect_doubts(head.post("{path}/clearings", body), [])
    expect head.get("{path}/history").json_at("history.2.event")
      == `{"type":"clearing",` + body[1..]

    kill()
    start([])
    expect head.post("{path}/close", "").json_at("unplaced") == `["8.tif"]`
  })
}

test "a clearing outlasts a correction, but doesn't cover a page's next image" with scenarios {
  with_server(() => {
    head = log_in("head")
    path = scanned(head, one_run(5), "1 2 2 4 5")
    expect_doubts(head.post("{path}/clearings", clearing([number_doubt(2, "3.tif")])), [])
    expect head.put(path, description("1", one_run(6))).status() == 200
    expect_doubts(head.get("{path}/findings"), [])

    job = head.post("{path}/rescans", note_on(2)).int_at("rescans.0.job")
    expect_doubts(head.post("{path}/rescans/{job}", report("r", "- 2 -")), [
      number_doubt(2, "r2.tif"),
      unplaced_doubt("r1.tif"),
      unplaced_doubt("r3.tif"),
    ])
  })
}

test "a page that wasn't found waits for an archivist, who may have it looked for again"
    with scenarios {
  with_server(() => {
    (head, bo) = (log_in("head"), hire("bo", "clerk"))
    path = register(head, "1", one_run(4))
    expect bo.post("/claims", "").status() == 200
    expect bo.post("{path}/scan", report("", "1 4")).status() == 200
    found = bo.post("{path}/rescans/1", `{"images":[],"remark":"torn out"}`)
    expect_doubts(found, [not_found_doubt(2, "torn out"), not_found_doubt(3, "torn out")])
    expect jobs(found) == "main2 main3" and found.int_at("rescans.0.job") == 2
    expect found.text_at("status") == "needs_archivist"

    expect bo.post("{path}/claim", "").status() == 200
    expect bo.delete("{path}/claim").status() == 204
    expect bo.post("/claims", "").text_at("error") == "none_waiting"
    expect bo.post("{path}/claim", "").text_at("error") == "nothing_to_scan"
    expect head.post("{path}/close", "").text_at("error") == "pages_wanted"

    expect head.post("{path}/losses", note_on(2)).status() == 200
    doubt = not_found_doubt(3, each(none, some("torn out")))
    cleared = head.post("{path}/clearings", clearing([doubt]))
    expect_doubts(cleared, [])
    expect cleared.text_at("status") == "needs_rescans"
    expect bo.post("/claims", "").status() == 200

    expect_doubts(bo.post("{path}/rescans/3", `{"images":[]}`), [not_found_doubt(3)])
    expect bo.post("{path}/rescans/4", report("r", "3")).text_at("status") == "complete"
  })
}

test "a clearing names at most 1,000 doubts" with scenarios {
  with_server(() => {
    head = log_in("head")
    path = scanned(head, one_run(1), "9 ".repeat(1_001))
    doubts = List.filled_by(1_001, at => unplaced_doubt("{at + 1}.tif"))
    expect head.post("{path}/clearings", clearing(doubts)).status() == 400
    expect_doubts(head.post("{path}/clearings", clearing(doubts[1..])), doubts[..1])
  })
}

test "when two archivists clear one doubt at once, only one of their clearings is made"
    with scenarios {
  with_server(() => {
    head = log_in("head")
    path = scanned(head, one_run(1), "1 7 8 9")
    archivists = [head, hire("ann", "archivist")]
    (both, own) = (unplaced_doubt("2.tif"), [unplaced_doubt("3.tif"), unplaced_doubt("4.tif")])
    statuses = simulate(only: [], () => tasks.map_index(2, i => {
      archivists[i].post("{path}/clearings", clearing([own[i], both])).status()
    }))

    expect statuses.sorted() == [200, 409]
    expect_doubts(head.get("{path}/findings"), [own[if statuses[0] == 200 { 1 } else { 0 }]])
  })
}

// ## Rejections

test "a clerk rejects a spoiled picture, which is kept, and scans its page again" with scenarios {
  with_server(() => {
    (head, bo) = (log_in("head"), hire("bo", "clerk"))
    path = scanned(bo, one_run(4), "1 2 3 4")
    found = bo.post("{path}/rejections", note_on(3))
    expect found.status() == 200 and found.text_at("status") == "needs_rescans"
    expect jobs(found) == "main3" and found.text_at("rescans.0.pages.0.reason") == "ordered"
    expect found.json_at("rescans.0.after") == `{"page":` + page(2) + `,"file":"2.tif"}`
    expect found.json_at("rescans.0.before") == `{"page":` + page(4) + `,"file":"4.tif"}`
    expect refusal(head.post("{path}/close", "")) == "409 pages_wanted"

    expect bo.post("{path}/rescans/1", report("r", "3")).status() == 200
    expect listed(head.post("{path}/close", "")) == "1.tif 2.tif r1.tif 4.tif"
    images = bo.get("{path}/images")
    expect images.text_at("images.2.file") == "3.tif"
    expect images.json_at("images.2.page") == page(3)
    expect images.json_at("images.2.chosen") == "false"

    entries = bo.get("{path}/history")
    expect entries.text_at("history.1.by") == id_of("bo")
    expect entries.json_at("history.1.event") == `{"type":"rejection",` + note_on(3)[1..]
  })
}

test "only a volume's clerk rejects its pictures, and a refusal changes nothing" with scenarios {
  with_server(() => {
    (head, bo) = (log_in("head"), hire("bo", "clerk"))
    path = scanned(bo, one_run(4), "1 2 3 4")
    for other in [hire("cy", "clerk"), head] {
      for number in [3, 9] {
        expect refusal(other.post("{path}/rejections", note_on(number))) == "403 not_yours"
      }
    }

    expect refusal(bo.post("{path}/rejections", note_on(9))) == "400 unknown_page"
    expect bo.post("{path}/rejections", `{"page":` + page(3) + `}`).status() == 400
    expect bo.post("{path}/rescans", note_on(3)).status() == 403
    expect bo.get(path).text_at("status") == "complete"

    expect bo.delete("{path}/claim").status() == 204
    expect refusal(bo.post("{path}/rejections", note_on(3))) == "403 not_yours"
    expect bo.get(path).text_at("status") == "complete"
    expect bo.get("{path}/history").int_at("history.size") == 1
  })
}

test "a clerk can't reject a page that has no picture, or that an archivist has settled"
    with scenarios {
  with_server(() => {
    (head, bo) = (log_in("head"), hire("bo", "clerk"))
    path = claimed(bo, one_run(4))
    expect refusal(bo.post("{path}/rejections", note_on(1))) == "409 not_scanned"
    expect bo.post("{path}/scan", report("", "1 2 4")).status() == 200
    expect refusal(bo.post("{path}/rejections", note_on(3))) == "409 already_wanted"

    expect head.post("{path}/losses", note_on(3)).status() == 200
    expect head.post("{path}/choices", choice(2, "2.tif")).status() == 200
    for number in [2, 3] {
      expect refusal(bo.post("{path}/rejections", note_on(number))) == "409 archivist_decided"
    }

    expect listed(head.post("{path}/close", "")) == "1.tif 2.tif lost 3.tif"
    expect refusal(bo.post("{path}/rejections", note_on(1))) == "409 closed"
  })
}

test "rejected pictures stay aside through a correction, until an archivist chooses one"
    with scenarios {
  with_server(() => {
    (head, bo) = (log_in("head"), hire("bo", "clerk"))
    path = scanned(bo, one_run(4), "1 2 2 3 4")
    expect jobs(bo.post("{path}/rejections", note_on(2))) == "main2"

    kill()
    start([])
    expect head.put(path, description("1", one_run(5))).status() == 200
    expect listed(head.get("{path}/pages")) == "1.tif ordered 4.tif 5.tif missed"
    expect jobs(head.post("{path}/choices", choice(2, "2.tif"))) == "main5"
  })
}

test "an insert's picture is rejected, and so is its rescan" with scenarios {
  with_server(() => {
    bo = hire("bo", "clerk")
    path = scanned(bo, receipt_after(2), "1 2 - 3 4")
    expect jobs(bo.post("{path}/rejections", note_on(1, "receipt"))) == "receipt1"
    expect bo.post("{path}/rescans/1", report("r", "-")).text_at("status") == "complete"
    expect listed(bo.get("{path}/pages")) == "1.tif 2.tif r1.tif 4.tif 5.tif"

    expect jobs(bo.post("{path}/rejections", note_on(1, "receipt"))) == "receipt1"
    found = bo.post("{path}/rescans/2", `{"images":[]}`)
    expect_doubts(found, [not_found_doubt(1, part: "receipt")])
    expect found.text_at("status") == "needs_archivist"
  })
}

test "a picture whose number is doubted can't be rejected until the doubt is cleared"
    with scenarios {
  with_server(() => {
    (head, bo) = (log_in("head"), hire("bo", "clerk"))
    path = claimed(bo, one_run(4))
    doubts = [number_doubt(2, "4.tif"), unplaced_doubt("1.tif")]
    expect_doubts(bo.post("{path}/scan", report("", "9 1 2 2 4")), doubts)
    expect refusal(bo.post("{path}/rejections", note_on(2))) == "409 doubts_open"
    expect_doubts(bo.post("{path}/rejections", note_on(1)), doubts)

    expect head.post("{path}/clearings", clearing(doubts[..1])).status() == 200
    expect jobs(bo.post("{path}/rejections", note_on(2))) == "main1, main2, main3"
  })
}

test "when a clerk rejects a picture as an archivist chooses it, the choice stands" with scenarios {
  with_server(() => {
    (head, bo) = (log_in("head"), hire("bo", "clerk"))
    path = scanned(bo, one_run(1), "1")
    replies = simulate(only: [], () => tasks.map_index(2, i => {
      if i == 0 {
        bo.post("{path}/rejections", note_on(1))
      } else {
        head.post("{path}/choices", choice(1, "1.tif"))
      }
    }))

    entries = head.get("{path}/history")
    if entries.text_at("history.1.event.type") == "rejection" {
      expect replies[0].status() == 200
    } else {
      expect refusal(replies[0]) == "409 archivist_decided"
      expect entries.int_at("history.size") == 2
    }

    expect replies[1].status() == 200 and listed(head.post("{path}/close", "")) == "1.tif"
  })
}

// ## Corrections that hand a page's name to another sheet

test "a rescan doesn't go to another sheet when inserts are swapped or resized" with scenarios {
  with_server(() => {
    (scan, sizes, expected) = each(
      ("1 - -? - - 2", [("b", 2), ("a", 2)], "1.tif 2.tif illegible 4.tif 5.tif 6.tif, r1.tif"),
      ("1 - - -? - 2", [("a", 1), ("b", 3)], "1.tif 2.tif 3.tif illegible 5.tif 6.tif, r1.tif"),
    )

    head = log_in("head")
    path = scanned(head, inserts_after(1, 2, [("a", 2), ("b", 2)]), scan)
    expect head.post("{path}/rescans/1", report("r", "-")).text_at("status") == "complete"
    corrected = inserts_after(1, 2, sizes.map(((name, pages)) => (name, PageNumber(pages))))
    expect listed_under(head, path, corrected) == expected
  })
}

test "a rescan doesn't go to another month when runs are relabeled" with scenarios {
  with_server(() => {
    head = log_in("head")
    path = scanned(head, runs([("jan", 1, 4), ("feb", 1, 4)]), "1 2 3 4 1 2 4")
    expect head.post("{path}/rescans/1", report("r", "3")).status() == 200
    expect not head.get("{path}/history").contains("_image")

    kill()
    start([])
    expect listed_under(head, path, runs([("feb", 1, 4), ("mar", 1, 4)]))
      == "1.tif 2.tif 3.tif 4.tif 5.tif 6.tif missed 7.tif, r1.tif"
    expect listed_under(head, path, runs([("jan", 1, 4), ("feb", 1, 5)]))
      == "1.tif 2.tif 3.tif 4.tif 5.tif 6.tif r1.tif 7.tif missed"
  })
}

test "a picture that's set aside stays so when its run is renamed or split" with scenarios {
  with_server(() => {
    head = log_in("head")
    path = scanned(head, one_run(4), "1 2 3 4")
    expect head.post("{path}/{each("rejections", "rescans")}", note_on(3)).status() == 200
    for part, layout in Map.of_pairs([
      ("正文", runs([("正文", 1, 4)])),
      ("feb", runs([("main", 1, 2), ("feb", 3, 4)])),
    ]) {
      expect listed_under(head, path, layout) == "1.tif 2.tif ordered 4.tif"
      found = head.get("{path}/findings")
      expect jobs(found) == "{part}3" and found.text_at("rescans.0.pages.0.reason") == "ordered"
      expect refusal(head.post("{path}/close", "")) == "409 pages_wanted"
      kill()
      start([])
    }

    chosen = head.post("{path}/choices", choice(3, "3.tif", "feb"))
    expect chosen.text_at("status") == "complete"
    expect listed_under(head, path, one_run(4)) == "1.tif 2.tif 3.tif 4.tif"
  })
}

test "nor does it stand in for a rescan that a rename leaves unplaced" with scenarios {
  with_server(() => {
    head = log_in("head")
    path = scanned(head, one_run(4), "1 2 3 4")
    expect head.post("{path}/{each("rejections", "rescans")}", note_on(3)).status() == 200
    expect head.post("{path}/rescans/1", report("r", "3")).status() == 200
    expect listed_under(head, path, runs([("正文", 1, 4)])) == "1.tif 2.tif ordered 4.tif, r1.tif"
    expect listed_under(head, path, one_run(4)) == "1.tif 2.tif r1.tif 4.tif"
    expect head.get(path).text_at("status") == "complete"
  })
}

test "a rejected picture stays aside when two inserts are swapped" with scenarios {
  with_server(() => {
    head = log_in("head")
    path = scanned(head, inserts_after(2, 4, [("a", 1), ("b", 1)]), "1 2 - - 3 4")
    expect head.post("{path}/rejections", note_on(1, "a")).status() == 200
    expect listed_under(head, path, inserts_after(2, 4, [("b", 1), ("a", 1)]))
      == "1.tif 2.tif ordered 4.tif 5.tif 6.tif"
  })
}

test "an archivist's choice between a page's pictures outlasts a rename" with scenarios {
  with_server(() => {
    head = log_in("head")
    path = scanned(head, one_run(4), "1 2 2 3 4")
    body = choice(2, "2.tif")
    expect head.post("{path}/choices", `{"among":[9],` + body[1..]).status() == 400
    expect head.post("{path}/choices", body).status() == 200
    expect head.get("{path}/history").json_at("history.1.event") == `{"type":"choice",` + body[1..]

    kill()
    start([])
    expect listed_under(head, path, runs([("正文", 1, 4)])) == "1.tif 2.tif 4.tif 5.tif"
    expect head.get(path).text_at("status") == "complete"
  })
}

// ## Pages that a clerk came back to

test "a second month with the same numbers is doubted, until it's registered" with scenarios {
  with_server(() => {
    head = log_in("head")
    path = scanned(head, one_run(4), "1 2 3 4 1 2 3 4")
    found = head.get("{path}/findings")
    expect found.text_at("status") == "needs_archivist"
    expect_doubts(found, List.filled_by(4, at => repeated_doubt(at + 1, "{at + 5}.tif")))
    expect refusal(head.post("{path}/close", "")) == "409 doubts_open"
    expect refusal(head.post("{path}/rejections", note_on(1))) == "409 doubts_open"

    expect head.put(path, description("1", runs([("jan", 1, 4), ("feb", 1, 4)]))).status() == 200
    expect listed(head.post("{path}/close", ""))
      == "1.tif 2.tif 3.tif 4.tif 5.tif 6.tif 7.tif 8.tif"
  })
}

test "an immediate retake isn't doubted, nor one of a picture that was illegible" with scenarios {
  with_server(() => {
    is_immediate = each(true, false)
    scan = if is_immediate { "1 1 2 2 3 3 4 4" } else { "1 2 3? 2 3 4" }
    head = log_in("head")
    path = scanned(head, one_run(4), scan)
    found = head.get("{path}/findings")
    expect_doubts(found, if is_immediate { [] } else { [repeated_doubt(2, "4.tif")] })
    expect (found.text_at("status") == "complete") == is_immediate
  })
}

test "an archivist clears one page that a clerk turned back to, and chooses for another"
    with scenarios {
  with_server(() => {
    head = log_in("head")
    path = scanned(head, one_run(4), "1 2 3 2 3 4")
    doubts = [repeated_doubt(2, "4.tif"), repeated_doubt(3, "5.tif")]
    expect_doubts(head.get("{path}/findings"), doubts)
    misnamed = head.post("{path}/clearings", clearing([number_doubt(2, "4.tif")]))
    expect refusal(misnamed) == "409 no_such_doubt"
    expect_doubts(head.post("{path}/clearings", clearing(doubts[..1])), doubts[1..])

    kill()
    start([])
    expect_doubts(head.post("{path}/choices", choice(3, "3.tif")), [])
    expect listed(head.post("{path}/close", "")) == "1.tif 4.tif 3.tif 6.tif"
  })
}

// ## An unnumbered picture whose neighbor is moved

test "an unnumbered picture is doubted when the number that placed it proves wrong" with scenarios {
  with_server(() => {
    head = log_in("head")
    path = scanned(head, one_run(5), "1 - 3 5")
    expect_doubts(head.get("{path}/findings"), [])
    expect head.post("{path}/rescans", note_on(3)).status() == 200
    found = head.post("{path}/choices", choice(4, "3.tif"))
    doubts = [number_doubt(2, "2.tif")]
    expect_doubts(found, doubts)
    expect listed(head.get("{path}/pages")) == "1.tif 2.tif ordered 3.tif 4.tif"

    job = found.int_at("rescans.0.job")
    expect_doubts(head.post("{path}/rescans/{job}", report("r", "3")), doubts)
    expect refusal(head.post("{path}/close", "")) == "409 doubts_open"
    expect refusal(head.post("{path}/rejections", note_on(2))) == "409 doubts_open"

    file = each("r2.tif", "2.tif")
    if file == "2.tif" {
      expect head.post("{path}/clearings", clearing(doubts)).status() == 200
    } else {
      next = head.post("{path}/rescans", note_on(2)).int_at("rescans.0.job")
      rescan = report("r", "2").replace("r1", "r2")
      expect head.post("{path}/rescans/{next}", rescan).status() == 200
    }

    expect listed(head.post("{path}/close", "")) == "1.tif {file} r1.tif 3.tif 4.tif"
  })
}

// ## Closing

test "a volume closes once every page is accounted for, and gives its images in order"
    with scenarios {
  with_server(() => {
    (head, bo) = (log_in("head"), hire("bo", "clerk"))
    path = scanned(bo, one_run(4), "1 2? 4 77")
    expect head.post("{path}/close", "").text_at("error") == "pages_wanted"
    expect bo.post("{path}/rescans/1", report("r", "2")).status() == 200
    expect head.post("{path}/close", "").text_at("error") == "pages_wanted"
    expect head.get("{path}/pages").text_at("pages.2.wanted") == "missed"
    expect head.post("{path}/losses", note_on(3)).status() == 200
    expect head.get("{path}/final").text_at("error") == "not_closed"
    expect bo.post("{path}/close", "").status() == 403

    for doubt in [number_doubt(4, "3.tif"), unplaced_doubt("4.tif")] {
      expect head.post("{path}/close", "").text_at("error") == "doubts_open"
      expect head.post("{path}/clearings", clearing([doubt])).status() == 200
    }

    closed = head.post("{path}/close", "")
    expect closed.json_at("pages")
      == `[{"page":{"part":"main","number":1},"file":"1.tif"},`
        + `{"page":{"part":"main","number":2},"file":"r1.tif"},`
        + `{"page":{"part":"main","number":3},"lost":"水渍"},`
        + `{"page":{"part":"main","number":4},"file":"3.tif"}]`
    expect closed.json_at("unplaced") == `["4.tif"]`
    expect bo.get("{path}/final").body == closed.body
    expect bo.get("{path}/images").int_at("images.size") == 5
    expect bo.get(path).json_at("holder") == "null"
  })
}

test "a volume that was never scanned doesn't close" with scenarios {
  with_server(() => {
    head = log_in("head")
    expect head.post("{register(head, "1", one_run(1))}/close", "").status() == 409
  })
}

test "a closed volume refuses every change" with scenarios {
  with_server(() => {
    head = log_in("head")
    path = scanned(head, one_run(1), "1 1")
    expect head.post("{path}/close", "").status() == 200

    replies = [
      head.post("{path}/claim", ""),
      head.delete("{path}/claim"),
      head.post("{path}/scan", report("t", "1")),
      head.post("{path}/rescans/1", report("t", "1")),
      head.post("{path}/choices", choice(1, "1.tif")),
      head.post("{path}/losses", note_on(1)),
      head.post("{path}/rescans", note_on(1)),
      head.post("{path}/rejections", note_on(1)),
      head.post("{path}/clearings", clearing([unplaced_doubt("1.tif")])),
      head.put(path, description("1", one_run(2))),
      head.post("{path}/close", ""),
    ]
    for reply in replies { expect refusal(reply) == "409 closed" }
  })
}

test "when one archivist closes as another orders a rescan, only one succeeds" with scenarios {
  with_server(() => {
    (head, ann) = (log_in("head"), hire("ann", "archivist"))
    path = scanned(ann, one_run(1), "1")
    statuses = simulate(only: [], () => tasks.map_index(2, i => {
      if i == 0 {
        head.post("{path}/close", "").status()
      } else {
        ann.post("{path}/rescans", note_on(1)).status()
      }
    }))

    expect statuses.sorted() == [200, 409]
    expect ann.get(path).text_at("status")
      == if statuses[0] == 200 { "closed" } else { "needs_rescans" }
  })
}

// ## Failures, and every route at once

test "whatever fails, an acknowledged rescan is kept, and a retry doesn't add it twice"
    with scenarios {
  with_server(() => {
    bo = hire("bo", "clerk")
    path = scanned(bo, one_run(3), "2")
    replies = simulate(() => tasks.map_index(2, i => send_rescan(bo, path, i + 1)))

    // A call that was cut off has no status, so this matches on how it ended.
    saved = bo.get("{path}/images")
    for i, reply in replies {
      if reply.end is :status(200) { expect saved.contains("job{i + 1}-1") }
    }

    for job in [1, 2] { expect send_rescan(bo, path, job).status() == 200 }
    expect bo.get("{path}/images").int_at("images.size") == 3
    expect bo.get("/volumes").text_at("volumes.0.status") == "needs_archivist"
    expect clear_the_doubt(path, "1.tif").text_at("status") == "complete"
  })
}

fn send_rescan(clerk: TestClient, path: Str, job: Int) -> Reply {
  clerk.with_header("idempotency-key", "key-{job}")
    .post("{path}/rescans/{job}", report("job{job}-", "-"))
}

const archivists_routes: List<Text> = [
  "POST /volumes",
  "PUT /volumes/:id",
  "POST /volumes/:id/choices",
  "POST /volumes/:id/losses",
  "POST /volumes/:id/rescans",
  "POST /volumes/:id/clearings",
  "POST /volumes/:id/close",
  "POST /people",
  "DELETE /people/:id",
]

// Takes one volume through every step, and leaves others at each stage on the way.
fn set_up_office(name: Str) -> Customer {
  (archivist, clerk) = (hire("{name}-archivist", "archivist"), hire("{name}-clerk", "clerk"))
  path = scanned(clerk, one_run(4), "1 -? 4", "{name}-1")
  expect archivist.post("{path}/clearings", clearing([unplaced_doubt("2.tif")])).status() == 200
  _ = archivist.put(path, description("{name}-1", one_run(4)))
  _ = clerk.post("{path}/rescans/1", report("r", "2"))
  _ = archivist.post("{path}/choices", choice(3, "2.tif"))
  expect clerk.post("{path}/rejections", note_on(2)).status() == 200
  expect archivist.post("{path}/choices", choice(2, "r1.tif")).status() == 200
  _ = archivist.post("{path}/rescans", note_on(3))
  _ = archivist.post("{path}/losses", note_on(3))
  expect archivist.post("{path}/close", "").status() == 200

  _ = scanned(clerk, one_run(4), "1 -? 4", "{name}-2")
  _ = register(archivist, "{name}-3", receipt_after(2))
  _ = clerk.post("{register(archivist, "{name}-4", with_gaps(4, [2]))}/claim", "")
  _ = hire("{name}-head", "head")
  Customer { people: [archivist, clerk], refused: archivists_routes.map(route => (clerk, route)) }
}

// The whole office shares its volumes, so this is about guests and roles.
test "a guest can use no route, and a clerk none of an archivist's" with scenarios {
  set_time_limit(5m)
  access_test.run(with_server, set_up_office, [:shared("/*")])
}

test "no sequence of requests breaks a rule or causes a panic" (seed: request_search.Seed)
    with scenarios {
  set_time_limit(5m)
  request_search.run(with_server, seed, set_up_office)
}
