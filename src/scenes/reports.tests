// A clerk's first scan and rescans.
import server/scenarios { kill, start }
import /src/main { with_server }
import ./helpers {
  choice, claimed, clear_the_doubt, description, hire, id_of, jobs, listed, log_in, note_on,
  one_run, page, receipt_after, refusal, register, report, runs, scanned,
}

// ## The first scan

test "a scan shows which pages were missed, repeated or illegible" with scenarios {
  with_server(() => {
    bo = hire("bo", "clerk")
    path = scanned(bo, one_run(7), "1 - 3 3 5? 6 99")
    found = bo.get("{path}/findings")
    expect found.text_at("status") == "needs_rescans"
    expect found.json_at("missed") == "[{page(4)},{page(7)}]"
    expect found.json_at("repeated") == "[{page(3)}]"
    expect found.json_at("illegible") == "[{page(5)}]"
    expect found.json_at("unplaced") == `["7.tif"]`

    images = bo.get("{path}/images")
    expect images.json_at("images.1.page") == page(2)
    expect images.text_at("images.1.placed_by") == "neighbors"
    expect images.json_at("images.2.chosen") == "false"
    expect images.json_at("images.3.chosen") == "true"
    expect bo.get("{path}/history").text_at("history.0.by") == id_of("bo")
    expect bo.get("/volumes?status=needs_rescans").int_at("volumes.0.pages_wanted") == 3
    expect bo.get("/volumes?status=needs_scan").int_at("volumes.size") == 0
  })
}

test "only a volume's clerk reports its first scan, once, with a new name for each file"
    with scenarios {
  with_server(() => {
    (head, bo) = (log_in("head"), hire("bo", "clerk"))
    path = register(head, "1", one_run(2))
    expect bo.post("{path}/scan", report("", "1 2")).text_at("error") == "not_yours"
    expect bo.post("{path}/claim", "").status() == 200
    expect head.post("{path}/scan", report("", "1 2")).text_at("error") == "not_yours"

    twice = report("", "1 2").replace("2.tif", "1.tif")
    expect bo.post("{path}/scan", twice).text_at("error") == "file_reused"
    expect bo.post("{path}/scan", report("", "1 2")).text_at("status") == "complete"
    expect bo.post("{path}/scan", report("t", "1 2")).text_at("error") == "already_scanned"

    expect bo.delete("{path}/claim").status() == 204
    expect bo.post("{path}/claim", "").text_at("error") == "nothing_to_scan"
    expect bo.post("/claims", "").text_at("error") == "none_waiting"
  })
}

// ## Rescans

test "a rescan job is described by its neighbors, and its images are spliced in" with scenarios {
  with_server(() => {
    bo = hire("bo", "clerk")
    path = scanned(bo, one_run(5), "1 2? 4")
    found = bo.get("{path}/findings")
    expect found.json_at("rescans.0.after") == `{"page":{"part":"main","number":1},"file":"1.tif"}`
    expect found.json_at("rescans.0.before") == `{"page":{"part":"main","number":4},"file":"3.tif"}`
    expect found.text_at("rescans.0.pages.0.reason") == "illegible"
    expect found.json_at("rescans.0.pages.1.page") == page(3)
    expect not found.json_at("rescans.1").contains("before")

    expect bo.post("{path}/rescans/1", report("r", "- 3")).int_at("rescans.size") == 1
    expect bo.post("{path}/rescans/2", report("t", "-")).text_at("status") == "needs_archivist"
    expect clear_the_doubt(path, "3.tif").text_at("status") == "complete"
    images = bo.get("{path}/images")
    expect images.int_at("images.size") == 6
    expect images.json_at("images.1.page") == page(2)
    expect images.json_at("images.1.chosen") == "false"
  })
}

test "a job's neighbor may be an insert, a lost page or another job's page" with scenarios {
  with_server(() => {
    head = log_in("head")
    path = scanned(head, one_run(14), "2 - 3")
    expect head.put(path, description("1", receipt_after(2, last: 14))).status() == 200
    expect head.post("{path}/rescans", note_on(2)).status() == 200
    expect head.post("{path}/losses", note_on(2)).status() == 200

    found = head.post("{path}/rescans", note_on(3))
    expect not found.json_at("rescans.0").contains("after")
    expect found.json_at("rescans.0.before") == `{"page":{"part":"main","number":2}}`
    expect found.json_at("rescans.1.after")
      == `{"page":{"part":"receipt","number":1},"file":"2.tif"}`
    expect found.json_at("rescans.1.before") == `{"page":{"part":"main","number":4}}`
    expect found.json_at("rescans.3.after") == `{"page":{"part":"main","number":13}}`
  })
}

test "the pages that a rescan doesn't supply get a new job" with scenarios {
  with_server(() => {
    bo = hire("bo", "clerk")
    path = scanned(bo, one_run(4), "1 4")
    found = bo.post("{path}/rescans/1", report("r", "2 3?"))
    expect found.int_at("rescans.0.job") == 2 and found.int_at("rescans.0.pages.size") == 1
    expect bo.post("{path}/rescans/1", report("t", "3")).text_at("error") == "job_not_open"

    found_nothing = bo.post("{path}/rescans/2", `{"images":[],"remark":"已撕毁"}`)
    expect found_nothing.int_at("rescans.0.job") == 3
    expect bo.get("{path}/history").text_at("history.2.event.remark") == "已撕毁"
  })
}

test "a rescan can't reuse a file name, or come from a clerk without the volume" with scenarios {
  with_server(() => {
    (bo, cy) = (hire("bo", "clerk"), hire("cy", "clerk"))
    path = scanned(bo, one_run(1), "1?")
    expect bo.post("{path}/rescans/1", report("", "1")).text_at("error") == "file_reused"
    expect cy.post("{path}/rescans/1", report("r", "1")).text_at("error") == "not_yours"

    expect bo.delete("{path}/claim").status() == 204
    expect cy.post("/claims", "").text_at("status") == "needs_rescans"
    expect cy.post("{path}/rescans/1", report("r", "1")).text_at("status") == "complete"
  })
}

// ## Images that name their run

test "a clerk who skips a run and turns back puts no image on that run" with scenarios {
  with_server(() => {
    scan = "main:1 main:2 main:3 main:2 main:3 main:4 main:5 main:6 main:7 main:8"
    head = log_in("head")
    path = scanned(head, runs([("index", 1, 5), ("main", 1, 8)]), scan)
    expect listed(head.get("{path}/pages"))
      == "missed ".repeat(5) + "1.tif 4.tif 5.tif 6.tif 7.tif 8.tif 9.tif 10.tif"

    found = head.get("{path}/findings")
    expect found.json_at("repeated") == `[{"part":"main","number":2},{"part":"main","number":3}]`
    expect found.int_at("unplaced.size") == 0
    expect jobs(found) == "index1 index2 index3 index4 index5"
  })
}

test "a run keeps its images when another is added, and for as long as it has its name"
    with scenarios {
  with_server(() => {
    head = log_in("head")
    path = scanned(head, runs([("jan", 1, 6)]), "jan:1 jan:2 jan:3 jan:4 jan:5 jan:6")
    both = description("1", runs([("jan", 1, 6), ("feb", 1, 6)]))
    jan_alone = "1.tif 2.tif 3.tif 4.tif 5.tif 6.tif" + " missed".repeat(6)
    expect head.put(path, both).status() == 200
    expect listed(head.get("{path}/pages")) == jan_alone
    expect jobs(head.get("{path}/findings")) == "feb1 feb2 feb3 feb4 feb5 feb6"

    expect head.put(path, both.replace("jan", "january")).status() == 200
    expect head.get("{path}/findings").int_at("unplaced.size") == 6

    kill()
    start([])
    expect head.put(path, both).status() == 200
    expect listed(head.get("{path}/pages")) == jan_alone
  })
}

test "a retake doesn't pass for the next run's page, unless an archivist chooses it"
    with scenarios {
  with_server(() => {
    scan = "jan:1 jan:2 jan:3 jan:3 feb:4 feb:5"
    head = log_in("head")
    path = scanned(head, runs([("jan", 1, 3), ("feb", 3, 5)]), scan)
    expect listed(head.get("{path}/pages")) == "1.tif 2.tif 4.tif missed 5.tif 6.tif"
    expect head.get("{path}/findings").json_at("repeated") == `[{"part":"jan","number":3}]`

    found = head.post("{path}/rescans/1", report("r", "jan:3"))
    expect found.json_at("unplaced") == `["r1.tif"]`
    expect jobs(found) == "feb3" and found.int_at("rescans.0.job") == 2

    chosen = head.post("{path}/choices", choice(3, "r1.tif", "feb"))
    expect chosen.text_at("status") == "needs_archivist"
    expect clear_the_doubt(path, "4.tif").text_at("status") == "complete"
  })
}

test "a report is refused whole if a run has no number, or isn't the volume's" with scenarios {
  with_server(() => {
    head = log_in("head")
    path = claimed(head, receipt_after(1))
    fault = each(`"number":1,"run":"mar"`, `"number":1,"run":"receipt"`, `"run":"main"`)
    scan = report("", "2 1").replace(`"number":1`, fault)
    expect head.post("{path}/scan", scan).status() == 400
    expect head.get(path).text_at("status") == "needs_scan"
    expect head.get("{path}/images").int_at("images.size") == 0

    expect head.post("{path}/scan", report("", "1")).status() == 200
    expect head.post("{path}/rescans/1", scan.replace(".tif", "r.tif")).status() == 400
    expect head.get("{path}/images").int_at("images.size") == 1
  })
}

test "the list of images shows a run just where one was given" with scenarios {
  with_server(() => {
    head = log_in("head")
    path = scanned(head, receipt_after(1), "1 main:9")
    images = head.get("{path}/images")
    expect not images.json_at("images.0").contains("run")
    expect images.json_at("images.1")
      == `{"file":"2.tif","number":9,"run":"main","legible":true,"chosen":false}`
  })
}

// ## File names

test "a rescan can't overwrite an image by a difference of case" with scenarios {
  with_server(() => {
    head = log_in("head")
    path = claimed(head, one_run(2))
    expect head.post("{path}/scan", report("", "1").replace("1.tif", "a.tif")).status() == 200
    rescan = report("", "2")
    refused = head.post("{path}/rescans/1", rescan.replace("1.tif", "A.TIF"))
    expect refusal(refused) == "409 file_reused"
    expect head.post("{path}/rescans/1", rescan.replace("1.tif", "B.TIF")).status() == 200

    misspelled = choice(2, "b.tif")
    expect head.post("{path}/choices", misspelled).text_at("error") == "unknown_image"
    expect listed(head.post("{path}/close", "")) == "a.tif B.TIF"
  })
}

test "the dotless ı and the capital I make different file names" with scenarios {
  with_server(() => {
    head = log_in("head")
    path = claimed(head, one_run(2))
    scan = report("", "1 2").replace("1.tif", "kapı").replace("2.tif", "KAPI")
    expect head.post("{path}/scan", scan).status() == 200
    expect listed(head.post("{path}/close", "")) == "kapı KAPI"
  })
}
