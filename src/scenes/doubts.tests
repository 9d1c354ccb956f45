// The doubts that the findings list, and how an archivist ends them.
import tasks
import server/scenarios { kill, start }
import /src/main { with_server }
import ./helpers {
  choice, clearing, description, expect_doubts, hire, jobs, listed, log_in, not_found_doubt,
  note_on, number_doubt, one_run, receipt_after, refusal, register, repeated_doubt, report, runs,
  scanned, unplaced_doubt, with_gaps,
}

// ## Raising doubts

test "a mistyped number is doubted until an archivist chooses the page's image" with scenarios {
  with_server(() => {
    head = log_in("head")
    path = scanned(head, one_run(4), "1 2 2 4")
    found = head.get("{path}/findings")
    expect found.text_at("status") == "needs_rescans"
    expect found.json_at("doubts")
      == `[{"kind":"number","page":{"part":"main","number":2},"file":"3.tif"}]`

    expect_doubts(head.post("{path}/rescans/1", report("r", "3")), [number_doubt(2, "3.tif")])
    expect head.get("/volumes?status=needs_archivist").int_at("volumes.size") == 1
    refused = head.post("{path}/close", "")
    expect refusal(refused) == "409 doubts_open"

    chosen = head.post("{path}/choices", choice(2, "2.tif"))
    expect chosen.text_at("status") == "complete"
    expect listed(head.post("{path}/close", "")) == "1.tif 2.tif r1.tif 4.tif"
  })
}

test "a retake that a neighbor bears out isn't doubted" with scenarios {
  with_server(() => {
    (scan, status) = each(("1 2 2 3 4", "complete"), ("1 3 3 4", "needs_rescans"))
    head = log_in("head")
    path = scanned(head, one_run(4), scan)
    found = head.get("{path}/findings")
    expect_doubts(found, [])
    expect found.text_at("status") == status
  })
}

test "doubts come and go as the gaps are corrected" with scenarios {
  with_server(() => {
    head = log_in("head")
    path = scanned(head, with_gaps(5, [2, 4]), "1 3 5")
    expect head.get(path).text_at("status") == "complete"
    expect head.put(path, description("1", one_run(5))).status() == 200
    expect_doubts(head.get("{path}/findings"), [number_doubt(3, "2.tif")])
    expect head.put(path, description("1", with_gaps(5, [2, 4]))).text_at("status") == "complete"
  })
}

test "an end of its job bears out a rescan's image" with scenarios {
  with_server(() => {
    head = log_in("head")
    path = scanned(head, one_run(5), "1 5")
    expect_doubts(head.post("{path}/rescans/1", report("r", each("2", "4"))), [])
  })
}

test "a lone image in the middle of its job is doubted, until it's chosen" with scenarios {
  with_server(() => {
    head = log_in("head")
    path = scanned(head, one_run(5), "1 5")
    expect_doubts(head.post("{path}/rescans/1", report("r", "3")), [number_doubt(3, "r1.tif")])
    expect_doubts(head.post("{path}/choices", choice(3, "r1.tif")), [])
  })
}

test "an unplaced image is doubted, legible or not" with scenarios {
  with_server(() => {
    head = log_in("head")
    path = scanned(head, one_run(1), "1 9? 8")
    expect_doubts(head.get("{path}/findings"), [unplaced_doubt("2.tif"), unplaced_doubt("3.tif")])
  })
}

test "an insert is not found only where the clerk looked" with scenarios {
  with_server(() => {
    head = log_in("head")
    path = scanned(head, receipt_after(1), "1 2 3 4")
    expect_doubts(head.post("{path}/rescans/1", `{"images":[]}`), [
      not_found_doubt(1, part: "receipt"),
    ])

    expect head.put(path, description("1", receipt_after(3))).text_at("status") == "needs_rescans"
    expect_doubts(head.get("{path}/findings"), [])
    expect head.put(path, description("1", receipt_after(1))).status() == 200
    expect_doubts(head.get("{path}/findings"), [not_found_doubt(1, part: "receipt")])

    expect head.post("{path}/losses", note_on(1, "receipt")).status() == 200
    found = head.post("{path}/rescans", note_on(1, "receipt"))
    expect_doubts(found, [])
    expect found.text_at("status") == "needs_rescans"
  })
}

// ## Pages that a clerk came back to

test "a second month with the same numbers is doubted, until it's registered" with scenarios {
  with_server(() => {
    head = log_in("head")
    path = scanned(head, one_run(4), "1 2 3 4 1 2 3 4")
    found = head.get("{path}/findings")
    expect found.text_at("status") == "needs_archivist"
    expect_doubts(found, List.filled_by(4, at => repeated_doubt(at + 1, "{at + 5}.tif")))
    expect refusal(head.post("{path}/close", "")) == "409 doubts_open"
    expect refusal(head.post("{path}/rejections", note_on(1))) == "409 doubts_open"

    expect head.put(path, description("1", runs([("jan", 1, 4), ("feb", 1, 4)]))).status() == 200
    expect listed(head.post("{path}/close", ""))
      == "1.tif 2.tif 3.tif 4.tif 5.tif 6.tif 7.tif 8.tif"
  })
}

test "an immediate retake isn't doubted, nor one of an image that was illegible" with scenarios {
  with_server(() => {
    is_immediate = each(true, false)
    scan = if is_immediate { "1 1 2 2 3 3 4 4" } else { "1 2 3? 2 3 4" }
    head = log_in("head")
    path = scanned(head, one_run(4), scan)
    found = head.get("{path}/findings")
    expect_doubts(found, if is_immediate { [] } else { [repeated_doubt(2, "4.tif")] })
    expect (found.text_at("status") == "complete") == is_immediate
  })
}

test "an archivist clears one page that a clerk turned back to, and chooses for another"
    with scenarios {
  with_server(() => {
    head = log_in("head")
    path = scanned(head, one_run(4), "1 2 3 2 3 4")
    doubts = [repeated_doubt(2, "4.tif"), repeated_doubt(3, "5.tif")]
    expect_doubts(head.get("{path}/findings"), doubts)
    misnamed = head.post("{path}/clearings", clearing([number_doubt(2, "4.tif")]))
    expect refusal(misnamed) == "409 no_such_doubt"
    expect_doubts(head.post("{path}/clearings", clearing(doubts[..1])), doubts[1..])

    kill()
    start([])
    expect_doubts(head.post("{path}/choices", choice(3, "3.tif")), [])
    expect listed(head.post("{path}/close", "")) == "1.tif 4.tif 3.tif 6.tif"
  })
}

// ## An unnumbered image whose neighbor is moved

test "an unnumbered image is doubted when the number that placed it proves wrong" with scenarios {
  with_server(() => {
    head = log_in("head")
    path = scanned(head, one_run(5), "1 - 3 5")
    expect_doubts(head.get("{path}/findings"), [])
    expect head.post("{path}/rescans", note_on(3)).status() == 200
    found = head.post("{path}/choices", choice(4, "3.tif"))
    doubts = [number_doubt(2, "2.tif")]
    expect_doubts(found, doubts)
    expect listed(head.get("{path}/pages")) == "1.tif 2.tif ordered 3.tif 4.tif"

    job = found.int_at("rescans.0.job")
    expect_doubts(head.post("{path}/rescans/{job}", report("r", "3")), doubts)
    expect refusal(head.post("{path}/close", "")) == "409 doubts_open"
    expect refusal(head.post("{path}/rejections", note_on(2))) == "409 doubts_open"

    file = each("r2.tif", "2.tif")
    if file == "2.tif" {
      expect head.post("{path}/clearings", clearing(doubts)).status() == 200
    } else {
      next = head.post("{path}/rescans", note_on(2)).int_at("rescans.0.job")
      rescan = report("r", "2").replace("r1", "r2")
      expect head.post("{path}/rescans/{next}", rescan).status() == 200
    }

    expect listed(head.post("{path}/close", "")) == "1.tif {file} r1.tif 3.tif 4.tif"
  })
}

// ## Clearing doubts

test "one clearing ends both doubts about swapped pages, and changes no image" with scenarios {
  with_server(() => {
    head = log_in("head")
    path = scanned(head, one_run(4), "1 3 2 4")
    doubts = [number_doubt(2, "3.tif"), number_doubt(3, "2.tif")]
    expect_doubts(head.get("{path}/findings"), doubts)

    found = head.post("{path}/clearings", clearing(doubts))
    expect_doubts(found, [])
    expect found.text_at("status") == "complete"
    expect listed(head.get("{path}/pages")) == "1.tif 3.tif 2.tif 4.tif"
  })
}

test "an archivist clears an unplaced image, which the final list still names" with scenarios {
  with_server(() => {
    head = log_in("head")
    path = scanned(head, one_run(6), "1 2 3 4 5 6 7 8")
    (seventh, eighth) = (unplaced_doubt("7.tif"), unplaced_doubt("8.tif"))
    expect_doubts(head.get("{path}/findings"), [seventh, eighth])

    expect hire("bo", "clerk").post("{path}/clearings", clearing([eighth])).status() == 403
    for malformed in [clearing([]), `{"note":"looked"}`, `{"doubts":[` + eighth + `]}`] {
      expect head.post("{path}/clearings", malformed).status() == 400
    }

    refused = head.post("{path}/clearings", clearing([seventh, unplaced_doubt("6.tif")]))
    expect refusal(refused) == "409 no_such_doubt"
    expect_doubts(head.get("{path}/findings"), [seventh, eighth])

    expect head.put(path, description("1", one_run(7))).status() == 200
    expect_doubts(head.get("{path}/findings"), [eighth])
    body = clearing([eighth], "the next book's cover")
    expect_doubts(head.post("{path}/clearings", body), [])
    expect head.get("{path}/history").json_at("history.2.event")
      == `{"type":"clearing",` + body[1..]

    kill()
    start([])
    expect head.post("{path}/close", "").json_at("unplaced") == `["8.tif"]`
  })
}

test "a clearing outlasts a correction, but doesn't cover a page's next image" with scenarios {
  with_server(() => {
    head = log_in("head")
    path = scanned(head, one_run(5), "1 2 2 4 5")
    expect_doubts(head.post("{path}/clearings", clearing([number_doubt(2, "3.tif")])), [])
    expect head.put(path, description("1", one_run(6))).status() == 200
    expect_doubts(head.get("{path}/findings"), [])

    job = head.post("{path}/rescans", note_on(2)).int_at("rescans.0.job")
    expect_doubts(head.post("{path}/rescans/{job}", report("r", "- 2 -")), [
      number_doubt(2, "r2.tif"),
      unplaced_doubt("r1.tif"),
      unplaced_doubt("r3.tif"),
    ])
  })
}

test "a page that wasn't found waits for an archivist, who may have it looked for again"
    with scenarios {
  with_server(() => {
    (head, bo) = (log_in("head"), hire("bo", "clerk"))
    path = register(head, "1", one_run(4))
    expect bo.post("/claims", "").status() == 200
    expect bo.post("{path}/scan", report("", "1 4")).status() == 200
    found = bo.post("{path}/rescans/1", `{"images":[],"remark":"torn out"}`)
    expect_doubts(found, [not_found_doubt(2, "torn out"), not_found_doubt(3, "torn out")])
    expect jobs(found) == "main2 main3" and found.int_at("rescans.0.job") == 2
    expect found.text_at("status") == "needs_archivist"

    expect bo.post("{path}/claim", "").status() == 200
    expect bo.delete("{path}/claim").status() == 204
    expect bo.post("/claims", "").text_at("error") == "none_waiting"
    expect bo.post("{path}/claim", "").text_at("error") == "nothing_to_scan"
    expect head.post("{path}/close", "").text_at("error") == "pages_wanted"

    expect head.post("{path}/losses", note_on(2)).status() == 200
    doubt = not_found_doubt(3, each(none, some("torn out")))
    cleared = head.post("{path}/clearings", clearing([doubt]))
    expect_doubts(cleared, [])
    expect cleared.text_at("status") == "needs_rescans"
    expect bo.post("/claims", "").status() == 200

    expect_doubts(bo.post("{path}/rescans/3", `{"images":[]}`), [not_found_doubt(3)])
    expect bo.post("{path}/rescans/4", report("r", "3")).text_at("status") == "complete"
  })
}

test "a clearing names at most 1,000 doubts" with scenarios {
  with_server(() => {
    head = log_in("head")
    path = scanned(head, one_run(1), "9 ".repeat(1_001))
    doubts = List.filled_by(1_001, at => unplaced_doubt("{at + 1}.tif"))
    expect head.post("{path}/clearings", clearing(doubts)).status() == 400
    expect_doubts(head.post("{path}/clearings", clearing(doubts[1..])), doubts[..1])
  })
}

test "when two archivists clear one doubt at once, only one of their clearings is made"
    with scenarios {
  with_server(() => {
    head = log_in("head")
    path = scanned(head, one_run(1), "1 7 8 9")
    archivists = [head, hire("ann", "archivist")]
    (both, own) = (unplaced_doubt("2.tif"), [unplaced_doubt("3.tif"), unplaced_doubt("4.tif")])
    statuses = simulate(only: [], () => tasks.map_index(2, i => {
      archivists[i].post("{path}/clearings", clearing([own[i], both])).status()
    }))

    expect statuses.sorted() == [200, 409]
    expect_doubts(head.get("{path}/findings"), [own[if statuses[0] == 200 { 1 } else { 0 }]])
  })
}

test "an image with two doubts can't be rejected until each is cleared" with scenarios {
  with_server(() => {
    (head, bo) = (log_in("head"), hire("bo", "clerk"))
    path = scanned(bo, one_run(5), "4 5 4 9 5")
    doubts = [
      number_doubt(4, "3.tif"),
      repeated_doubt(4, "3.tif"),
      repeated_doubt(5, "5.tif"),
      unplaced_doubt("4.tif"),
    ]
    expect_doubts(head.get("{path}/findings"), doubts)
    expect_doubts(head.post("{path}/clearings", clearing(doubts[..1])), doubts[1..])
    expect refusal(bo.post("{path}/rejections", note_on(4))) == "409 doubts_open"

    expect head.post("{path}/clearings", clearing(doubts[1..2])).status() == 200
    expect_doubts(bo.post("{path}/rejections", note_on(4)), doubts[2..])
    expect listed(head.get("{path}/pages")) == "missed missed missed ordered 5.tif"
  })
}

test "a mistaken choice of an unplaced image ends its doubt for good" with scenarios {
  with_server(() => {
    head = log_in("head")
    path = scanned(head, one_run(4), "1 2 - 3 4")
    expect_doubts(head.get("{path}/findings"), [unplaced_doubt("3.tif")])
    for file in ["3.tif", "4.tif"] {
      expect_doubts(head.post("{path}/choices", choice(3, file)), [])
    }

    list = head.post("{path}/close", "")
    expect listed(list) == "1.tif 2.tif 4.tif 5.tif" and list.int_at("unplaced.size") == 0
  })
}
