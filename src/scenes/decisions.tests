// An archivist's choices, notes of loss and orders, and closing a volume.
import tasks
import server/scenarios
import /src/main { with_server }
import ./helpers {
  choice, clearing, description, hire, id_of, log_in, note_on, number_doubt, one_run, page, refusal,
  register, report, scanned, unplaced_doubt,
}

// ## Decisions

test "an archivist places an image that the service wouldn't, and notes a loss" with scenarios {
  with_server(() => {
    (head, bo) = (log_in("head"), hire("bo", "clerk"))
    path = scanned(bo, one_run(4), "1 -? 4")
    expect bo.post("{path}/choices", choice(3, "2.tif")).status() == 403
    expect bo.post("{path}/losses", note_on(2)).status() == 403

    found = head.post("{path}/choices", choice(3, "2.tif"))
    expect found.json_at("missed") == "[{page(2)}]" and found.int_at("unplaced.size") == 0
    expect found.int_at("rescans.0.job") == 2
    expect head.get("{path}/images").text_at("images.1.placed_by") == "archivist"

    expect head.post("{path}/losses", note_on(2)).text_at("status") == "complete"
    expect bo.post("{path}/rescans/2", report("r", "2")).text_at("error") == "job_not_open"
    expect head.get("{path}/history").text_at("history.2.by") == id_of("head")
  })
}

test "a page whose only image turns out to be another page's is missed" with scenarios {
  with_server(() => {
    head = log_in("head")
    path = scanned(head, one_run(4), "1 3? 4")
    found = head.post("{path}/choices", choice(2, "2.tif"))
    expect found.json_at("missed") == "[{page(3)}]" and found.int_at("illegible.size") == 0
    expect found.text_at("rescans.0.pages.0.reason") == "missed"
  })
}

test "an archivist orders a rescan, and may go back to the earlier image" with scenarios {
  with_server(() => {
    (head, bo) = (log_in("head"), hire("bo", "clerk"))
    path = scanned(bo, one_run(1), "1")
    expect bo.post("{path}/rescans", note_on(1)).status() == 403
    expect head.post("{path}/rescans", note_on(1)).text_at("rescans.0.pages.0.reason") == "ordered"
    expect bo.post("{path}/rescans/1", report("r", "1")).text_at("status") == "complete"
    expect head.get("{path}/images").json_at("images.1.chosen") == "true"

    expect head.post("{path}/choices", choice(1, "1.tif")).status() == 200
    images = head.get("{path}/images")
    expect images.json_at("images.0.chosen") == "true"
    expect images.json_at("images.1.chosen") == "false"
  })
}

test "a decision that looks like a slip is refused" with scenarios {
  with_server(() => {
    head = log_in("head")
    path = scanned(head, one_run(2), "1")
    expect head.post("{path}/choices", choice(2, "1.tif")).text_at("error") == "image_in_use"
    expect head.post("{path}/choices", choice(2, "9.tif")).text_at("error") == "unknown_image"
    expect head.post("{path}/losses", note_on(3)).text_at("error") == "unknown_page"
    expect head.post("{path}/losses", note_on(1)).text_at("error") == "page_has_image"
    expect head.post("{path}/rescans", note_on(2)).text_at("error") == "already_wanted"

    unscanned = register(head, "2", one_run(2))
    expect head.post("{unscanned}/losses", note_on(1)).text_at("error") == "not_scanned"
  })
}

// ## Closing

test "a volume closes once every page is accounted for, and gives its images in order"
    with scenarios {
  with_server(() => {
    (head, bo) = (log_in("head"), hire("bo", "clerk"))
    path = scanned(bo, one_run(4), "1 2? 4 77")
    expect head.post("{path}/close", "").text_at("error") == "pages_wanted"
    expect bo.post("{path}/rescans/1", report("r", "2")).status() == 200
    expect head.post("{path}/close", "").text_at("error") == "pages_wanted"
    expect head.get("{path}/pages").text_at("pages.2.wanted") == "missed"
    expect head.post("{path}/losses", note_on(3)).status() == 200
    expect head.get("{path}/final").text_at("error") == "not_closed"
    expect bo.post("{path}/close", "").status() == 403

    for doubt in [number_doubt(4, "3.tif"), unplaced_doubt("4.tif")] {
      expect head.post("{path}/close", "").text_at("error") == "doubts_open"
      expect head.post("{path}/clearings", clearing([doubt])).status() == 200
    }

    closed = head.post("{path}/close", "")
    expect closed.json_at("pages")
      == `[{"page":{"part":"main","number":1},"file":"1.tif"},`
        + `{"page":{"part":"main","number":2},"file":"r1.tif"},`
        + `{"page":{"part":"main","number":3},"lost":"水渍"},`
        + `{"page":{"part":"main","number":4},"file":"3.tif"}]`
    expect closed.json_at("unplaced") == `["4.tif"]`
    expect bo.get("{path}/final").body == closed.body
    expect bo.get("{path}/images").int_at("images.size") == 5
    expect bo.get(path).json_at("holder") == "null"
  })
}

test "a volume that was never scanned doesn't close" with scenarios {
  with_server(() => {
    head = log_in("head")
    expect head.post("{register(head, "1", one_run(1))}/close", "").status() == 409
  })
}

test "a closed volume refuses every change" with scenarios {
  with_server(() => {
    head = log_in("head")
    path = scanned(head, one_run(1), "1 1")
    expect head.post("{path}/close", "").status() == 200

    replies = [
      head.post("{path}/claim", ""),
      head.delete("{path}/claim"),
      head.post("{path}/scan", report("t", "1")),
      head.post("{path}/rescans/1", report("t", "1")),
      head.post("{path}/choices", choice(1, "1.tif")),
      head.post("{path}/losses", note_on(1)),
      head.post("{path}/rescans", note_on(1)),
      head.post("{path}/rejections", note_on(1)),
      head.post("{path}/clearings", clearing([unplaced_doubt("1.tif")])),
      head.put(path, description("1", one_run(2))),
      head.post("{path}/close", ""),
    ]
    for reply in replies { expect refusal(reply) == "409 closed" }
  })
}

test "when one archivist closes as another orders a rescan, only one succeeds" with scenarios {
  with_server(() => {
    (head, ann) = (log_in("head"), hire("ann", "archivist"))
    path = scanned(ann, one_run(1), "1")
    statuses = simulate(only: [], () => tasks.map_index(2, i => {
      if i == 0 {
        head.post("{path}/close", "").status()
      } else {
        ann.post("{path}/rescans", note_on(1)).status()
      }
    }))

    expect statuses.sorted() == [200, 409]
    expect ann.get(path).text_at("status")
      == if statuses[0] == 200 { "closed" } else { "needs_rescans" }
  })
}
