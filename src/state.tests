// These tests break `State.rules` on purpose. The routes never do, so nothing else would notice if
// a rule were weakened or removed.
import ./access { Role }
import ./actions { description, scanned, today }
import ./history { Clearing, PageFile, PageNote }
import ./reports { Report }
import ./samples { a, plain_layout, scan }
import ./volume { Description }

// A volume of two pages, which Bo has claimed and scanned.
fn ledger(text: Str) -> Volume { scanned(plain_layout(2), scan("s", text)) }

// Whether the rules let this person make this edit, to a State that has the volume under "v". Ann
// is an archivist, and the others are clerks.
fn is_allowed(user_id: Str, volume: Volume, make_edit: fn(edit State) fails error.Error) -> Bool {
  var before = State {}
  before.save("v", volume)
  role: Role = if user_id == "ann" { :archivist } else { :clerk }
  var after = copy before, tx = saved_state.fake_tx(user_id, today, role.rank)
  make_edit(edit after)
  saved_state.run_rules(before, after, edit tx)
  tx.broken_rule is none
}

fn who_may(volume: Volume, make_edit: fn(edit Volume) fails error.Error) -> Text {
  var names = List<Str>()
  for name in ["ann", "bo", "cy"] {
    if is_allowed(name, volume, state => _ = state.change("v", make_edit)) { names.push(name) }
  }

  names.join(" ")
}

test "only an archivist registers, decides, corrects or closes" {
  page = a(2)
  note = PageNote { page, note: "torn" }
  expect who_may(ledger("1"), it => it.note_loss(note, "", today)) == "ann"
  expect who_may(ledger("1 2"), it => it.order_rescan(note, "", today)) == "ann"
  expect who_may(ledger("1 2?"), it => it.choose(PageFile { page, file: "s2" }, "", today)) == "ann"
  expect who_may(ledger("1"), it => it.correct(description(plain_layout(1)), "", today)) == "ann"
  expect who_may(ledger("1"), it => it.correct(description(plain_layout(2)), "", today)) == "ann"
  expect who_may(ledger("1 2"), it => it.close("", today)) == "ann"

  another = Volume(Description { ..description(plain_layout(1)), shelf_mark: "2" }, today)
  expect is_allowed("ann", ledger("1"), state => state.save("w", another))
  expect not is_allowed("bo", ledger("1"), state => state.save("w", another))
}

test "only an archivist clears a doubt" {
  volume = ledger("1 2 9")
  clearing = Clearing { doubts: volume.doubts(), note: "a cover" }
  expect who_may(volume, it => it.clear(clearing, "", today)) == "ann"
}

test "only a volume's clerk adds images, and no other clerk takes it from them" {
  report = Report { images: scan("r", "2") }
  expect who_may(ledger("1"), it => it.report_rescan(1, report, "bo", today)) == "bo"
  expect who_may(ledger("1"), it => it.shelve(today)) == "ann bo"
  expect who_may(ledger("1"), it => {
    it.shelve(today)
    it.lend("cy", today)
  }) == ""
}

test "only a volume's clerk rejects an image" {
  note = PageNote { page: a(2), note: "thumb" }
  expect who_may(ledger("1 2"), it => it.reject(note, "bo", today)) == "bo"
}

test "a rejection doesn't undo an archivist's choice or note of loss" {
  page = a(2)
  note = PageNote { page, note: "thumb" }
  var decided = ledger("1 2?")
  if each(true, false) {
    decided.choose(PageFile { page, file: "s2" }, "ann", today)
  } else {
    decided.note_loss(note, "ann", today)
  }

  var rejected = copy decided
  rejected.order_rescan(note, "ann", today)
  ordered = copy rejected
  rejected.report_rescan(2, Report { images: scan("r", "2") }, "bo", today)
  rejected.reject(note, "bo", today)
  expect is_clerks_work(ordered, rejected)

  // With an entry in place of the order, the clerk's part of the history is the same.
  decided.correct(decided.description, "ann", today)
  expect not is_clerks_work(decided, rejected)
}

test "nobody deletes an image or a volume, or changes a closed one" {
  expect not is_allowed("ann", ledger("1 2"), state => state.save("v", ledger("1 1")))
  expect not is_allowed("ann", ledger("1"), state => {
    state.volumes.remove("v")
    state.cards.remove("v")
  })

  var closed = ledger("1 2"), reopened = ledger("1 2")
  closed.close("ann", today)
  expect not is_allowed("ann", closed, state => state.save("v", reopened))
}

test "a volume isn't saved without its card" {
  var volume = ledger("1")
  volume.shelve(today)
  expect not is_allowed("ann", ledger("1"), state => state.volumes.put("v", volume))
}

test "a card isn't changed or removed without its volume" {
  card = Card(ledger("1 2"))
  expect not is_allowed("ann", ledger("1"), state => state.cards.put("v", card))
  expect not is_allowed("ann", ledger("1"), state => state.cards.remove("v"))
}

// ## Cards from before there were doubts

test "a volume that now needs an archivist doesn't hold up those that wait for a clerk" {
  var stuck = ledger("1")
  stuck.report_rescan(1, Report { images: [] }, "bo", today)
  stuck.shelve(today)

  var before = State {}
  before.save("v", stuck)
  before.cards.put("v", Card { ..Card(stuck), status: :needs_rescans })
  var alone = copy before
  expect alone.longest_waiting() is none

  before.save(
    "w",
    Volume(Description { ..description(plain_layout(1)), shelf_mark: "2" }, today + 1h),
  )
  var after = copy before, tx = saved_state.fake_tx("cy", today, Role.clerk.rank)
  expect after.longest_waiting() == "w"
  expect after.cards.get("v")?.status == :needs_archivist
  saved_state.run_rules(before, after, edit tx)
  expect tx.broken_rule is none
}

// ## Shelf marks

test "inside a shelf mark, only a full-width form stands for another character, case aside" {
  var narrow = Map.of_pairs(List.filled_by(94, at => (0xff01 + at, 0x21 + at)))
  narrow_signs = " ⦅⦆¢£¬¯¦¥₩".char_list()
  for at, wide in "\u{3000}｟｠￠￡￢￣￤￥￦".char_list() {
    narrow[Int(wide)] = Int(narrow_signs[at])
  }

  for code in 0..0x30000 {
    typed = Char.of(u32(code)) else continue
    meant = Char.of(u32(narrow.get(code) else code)) else panic("it's a character")
    expect shelf_key("1{typed}1") == unicode.name_key("1{meant}1")
  }
}
