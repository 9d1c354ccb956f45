// What a correction of the layout does to the work that's been done.
import server/scenarios { kill, start }
import /src/layout { PageNumber }
import /src/main { with_server }
import ./helpers {
  choice, description, expect_doubts, hire, inserts_after, jobs, listed, listed_under, log_in,
  note_on, one_run, receipt_after, refusal, register, report, runs, scanned, with_gaps,
}

// ## Pages and jobs

test "an insert that turns up in scanning gets its image, and earlier work stands" with scenarios {
  with_server(() => {
    (head, bo) = (log_in("head"), hire("bo", "clerk"))
    path = scanned(bo, one_run(4), "1? 2 - 3")
    expect bo.post("{path}/rescans/1", report("r", "-")).json_at("unplaced") == `["3.tif"]`
    expect head.post("{path}/losses", note_on(4)).status() == 200

    expect bo.put(path, description("1", receipt_after(2))).status() == 403
    expect head.put(path, description("1", receipt_after(2))).text_at("status") == "complete"
    list = head.post("{path}/close", "")
    expect list.text_at("pages.0.file") == "r1.tif" and list.text_at("pages.2.file") == "3.tif"
    expect list.text_at("pages.4.lost") == "水渍" and list.int_at("unplaced.size") == 0
  })
}

test "an insert that's moved has its new place in the final list" with scenarios {
  with_server(() => {
    head = log_in("head")
    path = scanned(head, one_run(4), "1 2 3 - 4")
    expect head.put(path, description("1", receipt_after(2))).text_at("status") == "needs_rescans"
    expect head.put(path, description("1", receipt_after(3))).text_at("status") == "complete"
    list = head.post("{path}/close", "")
    expect list.json_at("pages.3") == `{"page":{"part":"receipt","number":1},"file":"4.tif"}`
  })
}

test "a correction that gives an unnumbered image two positions takes it off its page"
    with scenarios {
  with_server(() => {
    head = log_in("head")
    path = scanned(head, one_run(4), "1 2 - 4")
    expect head.put(path, description("1", receipt_after(2))).int_at("pages_wanted") == 2
    expect head.get("{path}/findings").json_at("unplaced") == `["3.tif"]`
    expect head.put(path, description("1", one_run(4))).text_at("status") == "complete"
  })
}

test "correcting the pages withdraws the open jobs, and correcting a shelf mark doesn't"
    with scenarios {
  with_server(() => {
    head = log_in("head")
    path = scanned(head, one_run(3), "2 3")
    expect head.put(path, description("2", one_run(3))).text_at("shelf_mark") == "2"
    expect head.get("{path}/findings").int_at("rescans.0.job") == 1
    expect head.put(path, description("2", one_run(4))).status() == 200
    expect head.post("{path}/rescans/1", report("r", "1")).text_at("error") == "job_not_open"

    unscanned = register(head, "1", one_run(3))
    expect head.put(unscanned, description("2", one_run(4))).text_at("error") == "shelf_mark_taken"
    expect head.put(unscanned, description("1", one_run(4))).text_at("status") == "needs_scan"
    expect head.get("{unscanned}/findings").int_at("rescans.size") == 0
  })
}

// ## Rescans

test "a rescan stays on its page when its lost neighbor turns out to be a gap" with scenarios {
  with_server(() => {
    head = log_in("head")
    path = scanned(head, one_run(6), "1 2 5 6")
    expect head.post("{path}/losses", note_on(4)).int_at("rescans.0.job") == 2
    found = head.post("{path}/rescans/2", report("r", each("3", "-")))
    expect found.text_at("status") == "complete"
    expect not head.get("{path}/history").contains("landmarks")

    kill()
    start([])
    expect head.put(path, description("1", with_gaps(6, [4]))).text_at("status") == "complete"
    list = head.post("{path}/close", "")
    expect list.text_at("pages.2.file") == "r1.tif" and list.int_at("unplaced.size") == 0
  })
}

test "a rescan doesn't go to another sheet when inserts are swapped or resized" with scenarios {
  with_server(() => {
    (scan, sizes, expected) = each(
      ("1 - -? - - 2", [("b", 2), ("a", 2)], "1.tif 2.tif illegible 4.tif 5.tif 6.tif, r1.tif"),
      ("1 - - -? - 2", [("a", 1), ("b", 3)], "1.tif 2.tif 3.tif illegible 5.tif 6.tif, r1.tif"),
    )

    head = log_in("head")
    path = scanned(head, inserts_after(1, 2, [("a", 2), ("b", 2)]), scan)
    expect head.post("{path}/rescans/1", report("r", "-")).text_at("status") == "complete"
    corrected = inserts_after(1, 2, sizes.map(((name, pages)) => (name, PageNumber(pages))))
    expect listed_under(head, path, corrected) == expected
  })
}

test "a rescan doesn't go to another month when runs are relabeled" with scenarios {
  with_server(() => {
    head = log_in("head")
    path = scanned(head, runs([("jan", 1, 4), ("feb", 1, 4)]), "1 2 3 4 1 2 4")
    expect head.post("{path}/rescans/1", report("r", "3")).status() == 200
    expect not head.get("{path}/history").contains("_image")

    kill()
    start([])
    expect listed_under(head, path, runs([("feb", 1, 4), ("mar", 1, 4)]))
      == "1.tif 2.tif 3.tif 4.tif 5.tif 6.tif missed 7.tif, r1.tif"
    expect listed_under(head, path, runs([("jan", 1, 4), ("feb", 1, 5)]))
      == "1.tif 2.tif 3.tif 4.tif 5.tif 6.tif r1.tif 7.tif missed"
  })
}

// ## Orders and rejections

test "an order doesn't set aside an image that a correction puts on its page later" with scenarios {
  with_server(() => {
    head = log_in("head")
    path = scanned(head, receipt_after(1), "1 2 3 - 4")
    for decision in ["losses", "rescans", "losses"] {
      expect head.post("{path}/{decision}", note_on(1, "receipt")).json_at("unplaced")
        == `["4.tif"]`
    }

    kill()
    start([])
    expect head.put(path, description("1", receipt_after(3))).status() == 200
    list = head.post("{path}/close", "")
    expect listed(list) == "1.tif 2.tif 3.tif 4.tif 5.tif" and list.int_at("unplaced.size") == 0
  })
}

test "an image that an order set aside stays so through a correction" with scenarios {
  with_server(() => {
    head = log_in("head")
    path = scanned(head, one_run(4), "1 2 3 4")
    order = note_on(2)
    expect head.post("{path}/rescans", order).status() == 200
    expect head.get("{path}/history").json_at("history.1.event")
      == `{"type":"rescan_order",` + order[1..]

    kill()
    start([])
    expect head.put(path, description("1", one_run(5))).status() == 200
    expect listed(head.get("{path}/pages")) == "1.tif ordered 3.tif 4.tif missed"
  })
}

test "an image that's set aside stays so when its run is renamed or split" with scenarios {
  with_server(() => {
    head = log_in("head")
    path = scanned(head, one_run(4), "1 2 3 4")
    expect head.post("{path}/{each("rejections", "rescans")}", note_on(3)).status() == 200
    for part, layout in Map.of_pairs([
      ("正文", runs([("正文", 1, 4)])),
      ("feb", runs([("main", 1, 2), ("feb", 3, 4)])),
    ]) {
      expect listed_under(head, path, layout) == "1.tif 2.tif ordered 4.tif"
      found = head.get("{path}/findings")
      expect jobs(found) == "{part}3" and found.text_at("rescans.0.pages.0.reason") == "ordered"
      expect refusal(head.post("{path}/close", "")) == "409 pages_wanted"
      kill()
      start([])
    }

    chosen = head.post("{path}/choices", choice(3, "3.tif", "feb"))
    expect chosen.text_at("status") == "complete"
    expect listed_under(head, path, one_run(4)) == "1.tif 2.tif 3.tif 4.tif"
  })
}

test "an image that's set aside doesn't stand in for a rescan that a rename unplaces"
    with scenarios {
  with_server(() => {
    head = log_in("head")
    path = scanned(head, one_run(4), "1 2 3 4")
    expect head.post("{path}/{each("rejections", "rescans")}", note_on(3)).status() == 200
    expect head.post("{path}/rescans/1", report("r", "3")).status() == 200
    expect listed_under(head, path, runs([("正文", 1, 4)])) == "1.tif 2.tif ordered 4.tif, r1.tif"
    expect listed_under(head, path, one_run(4)) == "1.tif 2.tif r1.tif 4.tif"
    expect head.get(path).text_at("status") == "complete"
  })
}

test "a rejected image stays aside when two inserts are swapped" with scenarios {
  with_server(() => {
    head = log_in("head")
    path = scanned(head, inserts_after(2, 4, [("a", 1), ("b", 1)]), "1 2 - - 3 4")
    expect head.post("{path}/rejections", note_on(1, "a")).status() == 200
    expect listed_under(head, path, inserts_after(2, 4, [("b", 1), ("a", 1)]))
      == "1.tif 2.tif ordered 4.tif 5.tif 6.tif"
  })
}

// ## Notes of loss and choices

test "a note of loss holds only while its insert is where it was looked for" with scenarios {
  with_server(() => {
    head = log_in("head")
    path = scanned(head, receipt_after(1), "1 2 3 4")
    expect head.post("{path}/losses", note_on(1, "receipt")).text_at("status") == "complete"
    expect head.put(path, description("1", receipt_after(3))).status() == 200
    expect listed(head.get("{path}/pages")) == "1.tif 2.tif 3.tif missed 4.tif"
    expect head.post("{path}/close", "").status() == 409

    found = head.get("{path}/findings")
    expect jobs(found) == "receipt1"
    expect found.json_at("rescans.0.after.page") == `{"part":"main","number":3}`
    expect found.json_at("rescans.0.before.page") == `{"part":"main","number":4}`
    expect head.get("{path}/history").json_at("history.1.event")
      == `{"type":"loss",` + note_on(1, "receipt")[1..]

    kill()
    start([])
    expect head.put(path, description("1", receipt_after(1))).status() == 200
    expect head.post("{path}/close", "").text_at("pages.1.lost") == "水渍"
  })
}

test "an archivist's choice between a page's images outlasts a rename" with scenarios {
  with_server(() => {
    head = log_in("head")
    path = scanned(head, one_run(4), "1 2 2 3 4")
    body = choice(2, "2.tif")
    expect head.post("{path}/choices", `{"among":[9],` + body[1..]).status() == 400
    expect head.post("{path}/choices", body).status() == 200
    expect head.get("{path}/history").json_at("history.1.event") == `{"type":"choice",` + body[1..]

    kill()
    start([])
    expect listed_under(head, path, runs([("正文", 1, 4)])) == "1.tif 2.tif 4.tif 5.tif"
    expect head.get(path).text_at("status") == "complete"
  })
}

test "a choice of a page's only image goes by the page's name" with scenarios {
  with_server(() => {
    head = log_in("head")
    registered = runs([("jan", 1, 4), ("feb", 1, 4)])
    path = scanned(head, registered, "1 2 3 4 1 2 3 4")
    expect head.post("{path}/choices", choice(3, "7.tif", "feb")).status() == 200
    expect listed_under(head, path, runs([("feb", 1, 4), ("mar", 1, 4)]))
      == "1.tif 2.tif 7.tif 4.tif 5.tif 6.tif missed 8.tif"
    expect_doubts(head.get("{path}/findings"), [])

    expect head.put(path, description("1", registered)).status() == 200
    expect listed(head.post("{path}/close", ""))
      == "1.tif 2.tif 3.tif 4.tif 5.tif 6.tif 7.tif 8.tif"
  })
}

test "a note of loss goes by the page's name" with scenarios {
  with_server(() => {
    head = log_in("head")
    path = scanned(head, runs([("jan", 1, 4), ("feb", 1, 4)]), "1 2 4 1 2 4")
    expect head.post("{path}/losses", note_on(3, "feb")).status() == 200
    expect listed_under(head, path, runs([("feb", 1, 4), ("mar", 1, 4)]))
      == "1.tif 2.tif lost 3.tif 4.tif 5.tif missed 6.tif"
  })
}
