// A clerk's rejection of a spoiled image.
import tasks
import server/scenarios { kill, start }
import /src/main { with_server }
import ./helpers {
  choice, claimed, clearing, description, expect_doubts, hire, id_of, jobs, listed, log_in,
  not_found_doubt, note_on, number_doubt, one_run, page, receipt_after, refusal, report, scanned,
  unplaced_doubt,
}

test "a clerk rejects a spoiled image, which is kept, and scans its page again" with scenarios {
  with_server(() => {
    (head, bo) = (log_in("head"), hire("bo", "clerk"))
    path = scanned(bo, one_run(4), "1 2 3 4")
    found = bo.post("{path}/rejections", note_on(3))
    expect found.status() == 200 and found.text_at("status") == "needs_rescans"
    expect jobs(found) == "main3" and found.text_at("rescans.0.pages.0.reason") == "ordered"
    expect found.json_at("rescans.0.after") == `{"page":` + page(2) + `,"file":"2.tif"}`
    expect found.json_at("rescans.0.before") == `{"page":` + page(4) + `,"file":"4.tif"}`
    expect refusal(head.post("{path}/close", "")) == "409 pages_wanted"

    expect bo.post("{path}/rescans/1", report("r", "3")).status() == 200
    expect listed(head.post("{path}/close", "")) == "1.tif 2.tif r1.tif 4.tif"
    images = bo.get("{path}/images")
    expect images.text_at("images.2.file") == "3.tif"
    expect images.json_at("images.2.page") == page(3)
    expect images.json_at("images.2.chosen") == "false"

    entries = bo.get("{path}/history")
    expect entries.text_at("history.1.by") == id_of("bo")
    expect entries.json_at("history.1.event") == `{"type":"rejection",` + note_on(3)[1..]
  })
}

test "only a volume's clerk rejects its images, and a refusal changes nothing" with scenarios {
  with_server(() => {
    (head, bo) = (log_in("head"), hire("bo", "clerk"))
    path = scanned(bo, one_run(4), "1 2 3 4")
    for other in [hire("cy", "clerk"), head] {
      for number in [3, 9] {
        expect refusal(other.post("{path}/rejections", note_on(number))) == "403 not_yours"
      }
    }

    expect refusal(bo.post("{path}/rejections", note_on(9))) == "400 unknown_page"
    expect bo.post("{path}/rejections", `{"page":` + page(3) + `}`).status() == 400
    expect bo.post("{path}/rescans", note_on(3)).status() == 403
    expect bo.get(path).text_at("status") == "complete"

    expect bo.delete("{path}/claim").status() == 204
    expect refusal(bo.post("{path}/rejections", note_on(3))) == "403 not_yours"
    expect bo.get(path).text_at("status") == "complete"
    expect bo.get("{path}/history").int_at("history.size") == 1
  })
}

test "a clerk can't reject a page that has no image, or that an archivist has settled"
    with scenarios {
  with_server(() => {
    (head, bo) = (log_in("head"), hire("bo", "clerk"))
    path = claimed(bo, one_run(4))
    expect refusal(bo.post("{path}/rejections", note_on(1))) == "409 not_scanned"
    expect bo.post("{path}/scan", report("", "1 2 4")).status() == 200
    expect refusal(bo.post("{path}/rejections", note_on(3))) == "409 already_wanted"

    expect head.post("{path}/losses", note_on(3)).status() == 200
    expect head.post("{path}/choices", choice(2, "2.tif")).status() == 200
    for number in [2, 3] {
      expect refusal(bo.post("{path}/rejections", note_on(number))) == "409 archivist_decided"
    }

    expect listed(head.post("{path}/close", "")) == "1.tif 2.tif lost 3.tif"
    expect refusal(bo.post("{path}/rejections", note_on(1))) == "409 closed"
  })
}

test "rejected images stay aside through a correction, until an archivist chooses one"
    with scenarios {
  with_server(() => {
    (head, bo) = (log_in("head"), hire("bo", "clerk"))
    path = scanned(bo, one_run(4), "1 2 2 3 4")
    expect jobs(bo.post("{path}/rejections", note_on(2))) == "main2"

    kill()
    start([])
    expect head.put(path, description("1", one_run(5))).status() == 200
    expect listed(head.get("{path}/pages")) == "1.tif ordered 4.tif 5.tif missed"
    expect jobs(head.post("{path}/choices", choice(2, "2.tif"))) == "main5"
  })
}

test "an insert's image is rejected, and so is its rescan" with scenarios {
  with_server(() => {
    bo = hire("bo", "clerk")
    path = scanned(bo, receipt_after(2), "1 2 - 3 4")
    expect jobs(bo.post("{path}/rejections", note_on(1, "receipt"))) == "receipt1"
    expect bo.post("{path}/rescans/1", report("r", "-")).text_at("status") == "complete"
    expect listed(bo.get("{path}/pages")) == "1.tif 2.tif r1.tif 4.tif 5.tif"

    expect jobs(bo.post("{path}/rejections", note_on(1, "receipt"))) == "receipt1"
    found = bo.post("{path}/rescans/2", `{"images":[]}`)
    expect_doubts(found, [not_found_doubt(1, part: "receipt")])
    expect found.text_at("status") == "needs_archivist"
  })
}

test "an image whose number is doubted can't be rejected until the doubt is cleared"
    with scenarios {
  with_server(() => {
    (head, bo) = (log_in("head"), hire("bo", "clerk"))
    path = claimed(bo, one_run(4))
    doubts = [number_doubt(2, "4.tif"), unplaced_doubt("1.tif")]
    expect_doubts(bo.post("{path}/scan", report("", "9 1 2 2 4")), doubts)
    expect refusal(bo.post("{path}/rejections", note_on(2))) == "409 doubts_open"
    expect_doubts(bo.post("{path}/rejections", note_on(1)), doubts)

    expect head.post("{path}/clearings", clearing(doubts[..1])).status() == 200
    expect jobs(bo.post("{path}/rejections", note_on(2))) == "main1, main2, main3"
  })
}

test "when a clerk rejects an image as an archivist chooses it, the choice stands" with scenarios {
  with_server(() => {
    (head, bo) = (log_in("head"), hire("bo", "clerk"))
    path = scanned(bo, one_run(1), "1")
    replies = simulate(only: [], () => tasks.map_index(2, i => {
      if i == 0 {
        bo.post("{path}/rejections", note_on(1))
      } else {
        head.post("{path}/choices", choice(1, "1.tif"))
      }
    }))

    entries = head.get("{path}/history")
    if entries.text_at("history.1.event.type") == "rejection" {
      expect replies[0].status() == 200
    } else {
      expect refusal(replies[0]) == "409 archivist_decided"
      expect entries.int_at("history.size") == 2
    }

    expect replies[1].status() == 200 and listed(head.post("{path}/close", "")) == "1.tif"
  })
}
