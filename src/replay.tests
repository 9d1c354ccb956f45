// Corrections of a layout, made through a volume so that its history is the real one.
import error
import ./actions { choose, corrected, lose, order, reject, rescan, scanned, today }
import ./collation { Lack, Outcome }
import ./layout { Insert, Layout, Note, PageName, PageNumber, PartName, Run }
import ./reports { Report }
import ./samples { Sketch, a, plain_layout, scan, with_gap, with_insert, x1 }
import ./volume { Volume }

// Each page's chosen file, or a dash.
fn files(collation: Collation) -> Text {
  List.filled_by(collation.pages.size, at => collation.chosen_file(at) else "-").join(" ")
}

fn files_under(volume: Volume, layout: Layout) -> Text {
  files(corrected(volume, layout).collation)
}

// ## A neighbor that's gone

// Pages 1 to 6, of which 4 is lost, and 3 was rescanned between 2 and 4.
fn with_3_rescanned(text: Str) -> Volume {
  var volume = scanned(plain_layout(6), scan("s", "1 2 5 6"))
  lose(edit volume, a(4))
  rescan(edit volume, scan("r", text))
  volume
}

test "a rescan is kept when a neighbor becomes a gap, or its run is cut short" {
  volume = with_3_rescanned(each("3", "-"))
  six = plain_layout(6)
  expect files_under(volume, with_gap(six, 4, 4)) == "s1 s2 r1 s3 s4"
  expect files_under(volume, with_gap(six, 2, 2)) == "s1 r1 - s3 s4"
  expect files_under(volume, with_gap(with_gap(six, 1, 2), 4, 5)) == "r1 s4"
  expect files_under(volume, plain_layout(3)) == "s1 s2 r1"
}

test "a rescan that was saved without landmarks is kept when a neighbor becomes a gap" {
  volume = with_3_rescanned(each("3", "-"))
  var history = copy volume.history
  for edit entry in history {
    if edit entry.event is :scan(saved) { saved.landmarks = none }
  }

  pages = with_gap(plain_layout(6), 4, 4).pages()
  expect files(replay(pages, history, volume.collation.images)) == "s1 s2 r1 s3 s4"
}

test "a page that appears where a neighbor was gives an unnumbered image two positions" {
  layout = with_insert(with_gap(plain_layout(6), 4, 4), 3)
  expect files_under(with_3_rescanned("-"), layout) == "s1 s2 - - s3 s4"
  expect files_under(with_3_rescanned("3 -"), layout) == "s1 s2 r1 r2 s3 s4"

  var volume = scanned(with_gap(plain_layout(6), 3, 4), scan("s", "1 5 6"))
  rescan(edit volume, scan("r", "-"))
  expect files_under(volume, with_gap(plain_layout(6), 4, 5)) == "s1 - - s3"
}

test "a rescan is kept when the insert beside it is dropped, shortened or moved" {
  four = plain_layout(4)
  var volume = scanned(with_insert(four, 2, 2), scan("s", "1 2 - - 3? 4"))
  rescan(edit volume, scan("r", each("3", "-")))
  expect files_under(volume, four) == "s1 s2 r1 s6"
  expect files_under(volume, with_insert(four, 2, 1)) == "s1 s2 - r1 s6"
  expect files_under(volume, with_insert(four, 1, 2)) == "s1 - - s2 r1 s6"
  expect files_under(volume, with_insert(four, 4, 2)) == "s1 s2 r1 s6 - -"
}

test "an insert that's moved leaves its own rescan unplaced" {
  var volume = scanned(with_insert(plain_layout(3), 1), scan("s", "1 2 3"))
  rescan(edit volume, scan("r", "-"))
  expect files(volume.collation) == "s1 r1 s2 s3"
  expect files_under(volume, with_insert(plain_layout(3), 2)) == "s1 s2 - s3"
}

test "an insert that's moved into a job doesn't settle where an unnumbered image goes" {
  var volume = scanned(with_insert(plain_layout(4), 1), scan("s", "1 4"))
  lose(edit volume, x1)
  rescan(edit volume, scan("r", "-"))
  expect files_under(volume, with_insert(plain_layout(4), 2)) == "s1 - - - s2"
}

test "a neighbor that's moved past an inserted page doesn't take a rescan's image along" {
  front: List<Insert> = [Insert { name: "x", after: none }, Insert { name: "y", after: none }]
  var volume = scanned(Layout { ..with_gap(plain_layout(2), 1, 1), inserts: front }, scan("s", "2"))
  lose(edit volume, x1)
  rescan(edit volume, scan("r", "-"))
  moved = with_insert(Layout { ..plain_layout(2), inserts: [front[1]] }, 1, 2)
  expect files_under(volume, moved) == "- - - - s1"
}

test "a neighbor that's moved as the runs change places doesn't take a rescan's image along" {
  (first, second) = (Run { name: "a", first: 1, last: 1 }, Run { name: "b", first: 2, last: 3 })
  (x, y) = (Insert { name: "x", after: a(1) }, Insert { name: "y", after: a(1) })
  var volume = scanned(Layout { runs: [first, second], inserts: [x, y] }, scan("s", "1 3"))
  lose(edit volume, x1)
  rescan(edit volume, scan("r", "- 2"))
  swapped = Layout { runs: [second, first], inserts: [Insert { ..x, after: none, pages: 2 }, y] }
  expect files_under(volume, swapped) == "- - - s2 s1 -"
}

test "when a neighbor's whole run is gone, only a number keeps the image beside it" {
  (first, second) = (Run { name: "a", first: 1, last: 2 }, Run { name: "b", first: 3, last: 3 })
  var volume = scanned(Layout { runs: [first, second] }, scan("s", "1 3"))
  text = each("2", "-")
  rescan(edit volume, scan("r", text))
  renamed = Layout { runs: [first, Run { ..second, name: "c" }] }
  expect files_under(volume, renamed) == if text == "2" { "s1 r1 s2" } else { "s1 - s2" }
}

// ## A neighbor's image that's on another page

test "a rescan is kept if its job's images leave it the same page as the names do" {
  four = plain_layout(4)
  var volume = scanned(with_insert(four, 2), scan("s", "1 2 - 3? 4"))
  rescan(edit volume, scan("r", "3"))
  renamed = Layout { ..four, inserts: [Insert { name: "y", after: a(2) }] }
  expect files_under(volume, renamed) == "s1 s2 s3 r1 s5"
}

// Two runs that both go from 1 to 4.
fn months(first: PartName, second: PartName) -> Layout {
  Layout { runs: [Run { name: first, first: 1, last: 4 }, Run { name: second, first: 1, last: 4 }] }
}

test "one image is enough to show that a rescan's page is another sheet now" {
  (text, lost, expected) =
    each(("1 2 3 4 1 2", 4, "s1 s2 s3 s4 s5 s6 - -"), ("1 2 3 4 1 4", 2, "s1 s2 s3 s4 s5 - - s6"))

  var volume = scanned(months("b", "a"), scan("s", text))
  lose(edit volume, a(lost))
  rescan(edit volume, scan("r", "3"))
  expect files_under(volume, months("a", "c")) == expected
}

test "an image that's set aside still shows that a rescan's page is another sheet now" {
  var volume = scanned(months("b", "a"), scan("s", "1 2 3 4 1 2 3 4"))
  for number in [4, 3, 2] { order(edit volume, a(number)) }
  volume.report_rescan(2, Report { images: scan("r", "3") }, "bo", today)
  expect files_under(volume, months("a", "c")) == "s1 s2 s3 s4 s5 - - -"
}

test "a rescan is unplaced if the insert beside it keeps its name as the runs are relabeled" {
  var volume = scanned(with_insert(months("a", "b"), 2), scan("s", "1 2 - 3? 4? 1? 2? 3? 4?"))
  rescan(edit volume, scan("r", "3 4 1 2 3 4"))
  inserts: List<Insert> = [Insert { name: "x", after: PageName { part: "c", number: 2 } }]
  expect files_under(volume, Layout { ..months("c", "a"), inserts }) == "s1 s2 s3 - - - - - -"
}

test "an insert's image unplaces a rescan if it was chosen where it lay, but not if carried there" {
  var volume = scanned(with_insert(months("a", "b"), 2), scan("s", "1 2 - 3? 4? 1? 2? 3? 4?"))
  choose(edit volume, x1, "s3")
  rescan(edit volume, scan("r", "3 4 1 2 3 4"))
  inserts: List<Insert> = [Insert { name: "x", after: PageName { part: "c", number: 2 } }]
  expect files_under(volume, Layout { ..months("c", "a"), inserts }) == "s1 s2 s3 - - - - - -"

  volume = scanned(with_insert(plain_layout(4), 2), scan("s", "1 2 - 3? 4"))
  choose(edit volume, x1, "s3")
  rescan(edit volume, scan("r", "3"))
  expect files_under(volume, with_insert(plain_layout(4), 4)) == "s1 s2 r1 s5 s3"
}

test "a rescan whose job's images came with an unplaced rescan is unplaced too" {
  var volume = scanned(months("b", "a"), scan("s", "1 2 3 4 1 2? 3? 4?"))
  rescan(edit volume, scan("r", "2 3? 4"))
  rescan(edit volume, scan("t", "3"))
  expect files_under(volume, months("a", "c")) == "s1 s2 s3 s4 s5 - - -"
}

test "a chain of rescans, each beside the last, is unplaced when the first is" {
  sized = [(1, 3), (2, 2)].map(((x, y)) => Layout {
    ..plain_layout(2),
    inserts: [
      Insert { name: "x", after: a(1), pages: x },
      Insert { name: "y", after: a(1), pages: y },
    ],
  })

  var volume = scanned(sized[0], scan("s", "1 - - - - 2"))
  for at, number in [2, 3, 1, 2] {
    order(edit volume, PageName { part: "y", number })
    rescan(edit volume, scan("r{at}", "-"))
  }

  expect corrected(volume, sized[1]).collation.places[6..].all(place => place is none)
}

// ## Images that name their run

test "a rescan that names its run stays on it when a run with the same numbers is added" {
  var volume = scanned(plain_layout(3), scan("s", "a:1"))
  rescan(edit volume, scan("r", "a:3 a:2"))
  both = Layout { runs: plain_layout(3).runs + [Run { name: "b", first: 1, last: 3 }] }
  expect files_under(volume, both) == "s1 r2 r1 - - -"
}

test "an insert that takes a run's name doesn't get its images, unless they were chosen" {
  var volume = scanned(plain_layout(2), scan("s", "a:1 a:2"))
  choose(edit volume, a(2), "s2")
  layout = Layout { runs: [], inserts: [Insert { name: "a", after: none, pages: 2 }] }
  expect files_under(volume, layout) == "- s2"
}

// ## An earlier image that a correction places

test "a rescan isn't displaced by an image that was unplaced when it was made" {
  var volume = scanned(with_insert(plain_layout(4), 2), scan("s", "1 2 - 4"))
  rescan(edit volume, scan("r", "3"))
  expect files(volume.collation) == "s1 s2 - r1 s4"
  expect files_under(volume, plain_layout(4)) == "s1 s2 r1 s4"
}

test "a rescan that a correction places doesn't displace an archivist's choice" {
  var volume = scanned(with_insert(plain_layout(3), 1), scan("s", "1 -? 9"))
  choose(edit volume, x1, "s2")
  rescan(edit volume, scan("r", "2 - 3"))
  expect files_under(volume, with_insert(plain_layout(3), 2)) == "s1 r1 s2 r3"
}

// ## Decisions

test "a choice and an order for a rescan follow their pages to new positions" {
  var volume = scanned(plain_layout(4), scan("s", "1 2 2 3 4"))
  choose(edit volume, a(2), "s2")
  order(edit volume, a(3))
  collation = corrected(volume, with_insert(plain_layout(4), 1, 2)).collation
  expect files(collation) == "s1 - - s2 - s5" and collation.outcomes[4] == :wanted(:ordered)
}

const renamed_run = Layout { runs: [Run { name: "b", first: 1, last: 3 }] }

test "the last choice between a page's images wins under any name, even if it's illegible" {
  var volume = scanned(plain_layout(3), scan("s", "1 2? 2 2 3"))
  choose(edit volume, a(2), "s3")
  volume = corrected(volume, renamed_run)
  expect files(volume.collation) == "s1 s3 s5"
  choose(edit volume, PageName { part: "b", number: 2 }, "s2")
  volume = corrected(volume, plain_layout(3))
  expect files(volume.collation) == "s1 s2 s5"

  order(edit volume, a(2))
  expect files_under(volume, renamed_run) == "s1 - s5"
}

test "a choice outlasts a rename even if its page has more images than it records" {
  var volume = scanned(plain_layout(3), scan("s", "1 " + "2 ".repeat(30) + "3"))
  file = each("s2", "s15", "s30")
  choose(edit volume, a(2), file)
  expect files_under(volume, renamed_run) == "s1 {file} s32"
}

test "a choice that moved an image doesn't make it win on the page that it came from" {
  var volume = scanned(plain_layout(3), scan("s", "1 2 2 3"))
  choose(edit volume, a(3), "s2")
  expect files_under(volume, renamed_run) == "s1 s3 s4"
}

test "a choice doesn't take a rescan, or the image that was preferred to it, to another sheet" {
  var volume = scanned(months("b", "a"), scan("s", "1 2 3 4 1 2 3? 4"))
  rescan(edit volume, scan("r", "3"))
  (file, expected) = each(("r1", "-"), ("s7", "s7"))
  choose(edit volume, a(3), file)
  expect files_under(volume, months("a", "c")) == "s1 s2 s3 s4 s5 s6 {expected} s8"
}

// The insert was registered after page 1, but is really after page 3.
test "a note of loss gives way to an image that a correction puts on its page" {
  (wrong, right) = (with_insert(plain_layout(4), 1), with_insert(plain_layout(4), 3))
  var early = scanned(wrong, scan("s", "1 2 3 - 4")), late = scanned(wrong, scan("s", "1 2"))
  lose(edit early, x1)
  expect files_under(early, right) == "s1 s2 s3 s4 s5"

  lose(edit late, x1)
  rescan(edit late, scan("r", "3 - 4"))
  expect files_under(late, right) == "s1 s2 r1 r2 r3"
}

test "a note of loss doesn't give way to an image that the archivist had set aside" {
  var volume = scanned(plain_layout(2), scan("s", "1 2"))
  order(edit volume, a(2))
  lose(edit volume, a(2))
  expect corrected(volume, plain_layout(3)).collation.outcomes[1] == :lost("torn")
}

test "a note of loss doesn't give way to an image that was then chosen for another page" {
  var volume = scanned(with_insert(plain_layout(4), 2), scan("s", "1 2 - 4"))
  lose(edit volume, a(3))
  choose(edit volume, x1, "s3")
  expect corrected(volume, with_insert(plain_layout(4), 1)).collation.outcomes[3] == :lost("torn")
}

test "a page keeps its other image when a choice takes one away" {
  var volume = scanned(with_gap(plain_layout(4), 2, 2), scan("s", "1 2 2 4"))
  choose(edit volume, a(3), "s3")
  expect files_under(volume, plain_layout(4)) == "s1 s2 s3 s4"
}

test "a page whose image a choice takes away doesn't fall back on one that was set aside" {
  var volume = scanned(plain_layout(3), scan("s", "1 2"))
  order(edit volume, a(2))
  rescan(edit volume, scan("r", "2 -"))
  volume = corrected(volume, with_gap(plain_layout(3), 2, 2))
  choose(edit volume, a(3), "r1")
  expect files_under(volume, plain_layout(3)) == "s1 - r1"
}

// ## Notes of loss on an insert

fn outcome_under(volume: Volume, layout: Layout) -> Outcome {
  collation = corrected(volume, layout).collation
  collation.outcomes[collation.find_page(x1) else panic("the layout has that page")]
}

test "a note of loss doesn't follow an insert from the front, or to a run of its name" {
  front = Layout { ..plain_layout(2), inserts: [Insert { name: "x", after: none }] }
  var volume = scanned(front, scan("s", "2"))
  lose(edit volume, x1)
  expect outcome_under(volume, Layout { ..front, runs: plain_layout(3).runs }) == :lost("torn")
  expect outcome_under(volume, with_insert(plain_layout(2), 1)) == :wanted(:missed)

  as_run = Layout { runs: [Run { name: "x", first: 1, last: 1 }] }
  expect outcome_under(volume, as_run) == :wanted(:missed)
}

test "a note of loss doesn't follow a moved insert when a choice takes the image that it got" {
  var volume = scanned(with_insert(plain_layout(3), 1), scan("s", "1 2 - 3"))
  lose(edit volume, x1)
  choose(edit volume, a(3), "s3")
  expect outcome_under(volume, with_insert(plain_layout(3), 2)) == :wanted(:missed)
}

test "a note holds again when its insert is back, whatever was ordered elsewhere meanwhile" {
  (here, there) = (with_insert(plain_layout(2), 1), with_insert(plain_layout(2), 2))
  var volume = scanned(here, scan("s", "1 2"))
  lose(edit volume, x1)
  volume = corrected(volume, there)
  rescan(edit volume, scan("r", "-"))
  order(edit volume, x1)
  expect outcome_under(volume, here) == :lost("torn")
}

test "a note of loss that was saved without its spot holds anywhere, until an order" {
  var volume = scanned(with_insert(plain_layout(2), 1), scan("s", "1 2"))
  lose(edit volume, x1)
  is_ordered = each(false, true)
  if is_ordered { order(edit volume, x1) }
  var history = copy volume.history
  for edit entry in history {
    if edit entry.event is :loss(saved) { saved.spot = none }
  }

  pages = with_insert(plain_layout(2), 2).pages()
  expect replay(pages, history, volume.collation.images).outcomes[2]
    == if is_ordered { Outcome.wanted(:ordered) } else { :lost("torn") }
}

test "each page has the last note that was made with its insert's present `after`, until an order" (
  rounds: List<(Sketch, [(Bool, Bool); 16])>,
) {
  var volume = scanned(plain_layout(1), [])
  var notes = Map<(PageName, PageName?), Note>(), ordered = Set<PageName>()
  for (sketch, decisions) in rounds.first_items(6) {
    layout = sketch.layout()
    volume = corrected(volume, layout)
    for at, page in layout.pages() {
      key = (page.name, spot(layout, page))
      lack: Lack = if ordered.has(page.name) { :ordered } else { :missed }
      expected = notes.get(key).map(note => Outcome.lost(note)) else :wanted(lack)
      expect volume.collation.outcomes[at] == expected

      (is_lost, is_ordered) = decisions[at]
      if is_lost {
        note = Note("note {volume.history.size}")
        lose(edit volume, page.name, note)
        notes[key] = note
      }

      if is_ordered and notes.swap_remove(key) is not none {
        order(edit volume, page.name)
        ordered.add(page.name)
      }
    }
  }
}

// ## Orders

// Page 2 is noted as lost and then ordered, while a wrong insert leaves its image unplaced.
fn ordered_in_vain(text: Str) -> Volume {
  var volume = scanned(with_insert(plain_layout(3), 1), scan("s", text))
  lose(edit volume, x1)
  lose(edit volume, a(2))
  order(edit volume, a(2))
  volume
}

test "an ordered page that's still wanted takes a legible image that the order didn't set aside" {
  expect files_under(ordered_in_vain("1 - 3"), plain_layout(3)) == "s1 s2 s3"
  expect files_under(ordered_in_vain("1 -? 3"), plain_layout(3)) == "s1 - s3"
}

test "an ordered page keeps a legible rescan that answered the order, over an older image" {
  var volume = ordered_in_vain("1 - 3")
  is_legible = each(true, false)
  rescan(edit volume, scan("r", if is_legible { "2" } else { "2?" }))
  expect files_under(volume, plain_layout(3)) == if is_legible { "s1 r1 s3" } else { "s1 s2 s3" }
}

test "an image stays set aside on another page, and when it's back on its own" {
  var volume = scanned(plain_layout(3), scan("s", "1 - 3"))
  order(edit volume, a(2))
  volume = corrected(volume, with_insert(with_gap(plain_layout(3), 2, 2), 1))
  expect files(volume.collation) == "s1 - s3" and volume.collation.outcomes[1] == :wanted(:ordered)
  expect files_under(volume, plain_layout(3)) == "s1 - s3"
}

test "an image that's chosen again is set aside again by the next order, and listed just by that one" {
  var volume = scanned(plain_layout(1), scan("s", "1"))
  order(edit volume, a(1))
  choose(edit volume, a(1), "s1")
  expect files_under(volume, plain_layout(2)) == "s1 -"
  order(edit volume, a(1))
  expect files_under(volume, plain_layout(2)) == "- -"
  expect volume.history.last()?.event is some(:rescan_order(second)) and second.set_aside == [0]

  rescan(edit volume, scan("r", "1"))
  order(edit volume, a(1))
  expect volume.history.last()?.event is some(:rescan_order(third)) and third.set_aside == [1]
}

test "of a page's images that an order didn't set aside, the usual one is chosen" {
  // Until the other run is dropped, no "1" can be placed.
  both = Layout { runs: plain_layout(1).runs + [Run { name: "b", first: 1, last: 1 }] }
  var volume = scanned(both, scan("s", "1"))
  rescan(edit volume, scan("r", "1 1 1"))
  choose(edit volume, a(1), "r3")
  order(edit volume, a(1))
  expect files_under(volume, plain_layout(1)) == "r2"

  images = scan("s", "1 - 1 1 -")
  reports = scanned(plain_layout(1), images[..2]).history + scanned(both, images[2..]).history
  expect best_first(images, reports) == [3, 2, 4, 0, 1]
}

test "an order that was saved without its images sets aside all the earlier ones" {
  volume = ordered_in_vain("1 - 3")
  var history = copy volume.history
  for edit entry in history {
    if edit entry.event is :rescan_order(saved) { saved.set_aside = none }
  }

  expect files(replay(plain_layout(3).pages(), history, volume.collation.images)) == "s1 - s3"
}

// ## Rejections

test "a note of loss that gave way to a rejected image holds again when that's off its page" {
  // The image is placed by moving the insert, or by dropping it.
  wrong = with_insert(plain_layout(3), 1)
  (text, page, right) =
    each(("1 2 - 3", x1, with_insert(plain_layout(3), 2)), ("1 - 3", a(2), plain_layout(3)))
  var volume = scanned(wrong, scan("s", text))
  lose(edit volume, page)
  before = copy volume.collation
  volume = corrected(volume, right)
  reject(edit volume, page)
  expect corrected(volume, wrong).collation == before
  expect corrected(corrected(volume, wrong), right).collation == volume.collation
}

test "a lost page keeps its job while the image that was rejected for it is still on it" {
  var volume = ordered_in_vain("1 - 3")
  lose(edit volume, a(2))
  volume = corrected(volume, plain_layout(3))
  reject(edit volume, a(2))
  expect corrected(volume, plain_layout(4)).collation.outcomes[1] == :wanted(:ordered)
}

test "an illegible image that was rejected doesn't keep a note of loss from holding again" {
  wrong = with_insert(plain_layout(3), 2)
  var volume = scanned(wrong, scan("s", "2? 1 - 3"))
  lose(edit volume, a(2))
  volume = corrected(volume, plain_layout(3))
  reject(edit volume, a(2))
  expect corrected(volume, wrong).collation.outcomes[1] == :lost("torn")
}

// Each of these files is chosen for page 1. While that page is a gap, the last is chosen for
// page 2. So when page 1 is back, the service gives it s3.
fn robbed_of_a_choice(chosen: [Text]) -> Volume {
  var volume = scanned(plain_layout(2), scan("s", "1 1 1 2"))
  for file in chosen { choose(edit volume, a(1), file) }
  volume = corrected(volume, with_gap(plain_layout(2), 1, 1))
  choose(edit volume, a(2), chosen[chosen.size - 1])
  corrected(volume, plain_layout(2))
}

test "a rejection doesn't set aside an archivist's choice that a correction brings back" {
  var volume = robbed_of_a_choice(["s1"])
  reject(edit volume, a(1))
  rescan(edit volume, scan("r", "1"))
  expect files(volume.collation) == "r1 s1"
  expect files_under(volume, plain_layout(1)) == "s1"
}

test "a page can't be rejected while an archivist's choice lies on it, beside the service's" {
  var volume = robbed_of_a_choice(["s1", "s2"])
  expect files(volume.collation) == "s3 s2"
  expect reject(edit volume, a(1)) fails error.Error { status: 409, .. }
}

test "an image that an archivist chose under another name can't be rejected" {
  var volume = scanned(plain_layout(1), scan("s", "1"))
  choose(edit volume, a(1), "s1")
  volume = corrected(volume, Layout { runs: [Run { name: "b", first: 1, last: 1 }] })
  expect reject(edit volume, PageName { part: "b", number: 1 }) fails error.Error {
    status: 409,
    ..,
  }
}

test "a rescan may be rejected after an archivist has set aside their own choice" {
  var volume = scanned(plain_layout(1), scan("s", "1"))
  choose(edit volume, a(1), "s1")
  order(edit volume, a(1))
  rescan(edit volume, scan("r", "1"))
  reject(edit volume, a(1))
  expect files_under(volume, plain_layout(2)) == "- -"
}

test "a note of loss holds on a page that gets an image which was rejected on another" {
  var volume = scanned(months("b", "a"), scan("s", "1 2 3 4 1 2 4"))
  is_noted_first = each(true, false)
  if is_noted_first { lose(edit volume, a(3)) }
  reject(edit volume, PageName { part: "b", number: 3 })
  if not is_noted_first { lose(edit volume, a(3)) }
  expect corrected(volume, months("a", "c")).collation.outcomes[2] == :lost("torn")
}

test "an image that was rejected under another name doesn't stand in for one that's moved" {
  renamed = Layout { runs: [Run { name: "b", first: 1, last: 2 }] }
  var volume = scanned(plain_layout(2), scan("s", "1? 1 1 2"))
  reject(edit volume, a(1))
  volume = corrected(volume, renamed)
  choose(edit volume, PageName { part: "b", number: 1 }, "s3")
  moved = Layout { ..renamed, inserts: [Insert { name: "x", after: none }] }
  volume = corrected(volume, with_gap(Layout { ..moved, runs: plain_layout(2).runs }, 1, 1))
  choose(edit volume, x1, "s3")
  collation = corrected(volume, moved).collation
  expect files(collation) == "s3 - s4" and collation.outcomes[1] == :wanted(:ordered)
}

test "a rejected image doesn't stand in when a choice takes the page's rescan" {
  var volume = scanned(plain_layout(2), scan("s", "1 2"))
  reject(edit volume, a(1))
  rescan(edit volume, scan("r", "1"))
  volume = corrected(volume, with_gap(plain_layout(2), 1, 1))
  choose(edit volume, a(2), "r1")
  expect files_under(volume, plain_layout(2)) == "- r1"
}

// ## Any correction

// The file is named for the page that it shows.
fn image_of(page: Page) -> Image {
  number: PageNumber? = if page.is_inserted { none } else { page.name.number }
  Image { file: "{page.name.part}/{page.name.number}", number, legible: true }
}

// A volume whose first scan had no images. Each page has been rescanned, or else noted as lost.
fn rescanned(layout: Layout, is_lost: [Bool], is_number_hidden: [Bool]) -> Volume {
  var volume = scanned(layout, [])
  pages = copy volume.collation.pages
  for at, page in pages {
    if is_lost[at] { lose(edit volume, page.name) }
  }

  for job in copy volume.rescans.open {
    var images = List<Image>()
    for at in job.first..job.end {
      image = image_of(pages[at])
      images.push(if is_number_hidden[at] { Image { ..image, number: none } } else { image })
    }

    volume.report_rescan(job.number, Report { images }, "bo", today)
  }

  volume
}

// The second run goes from 6 to 10, so that a number always says which page it is.
fn numbered_through(take layout: Layout) -> Layout {
  for edit run in layout.runs {
    if run.name == "b" { (run.first, run.last) = (6, 10) }
  }

  for edit gap in layout.gaps {
    if gap.run == "b" { (gap.first, gap.last) = (gap.first + 5, gap.last + 5) }
  }

  for edit insert in layout.inserts {
    if edit insert.after is some(name) and name.part == "b" { name.number += 5 }
  }

  layout
}

test "whatever becomes of the gaps and inserts, numbered rescans and true notes of loss are kept" (
  was: Sketch,
  now: Sketch,
  is_lost: [Bool; 16],
) {
  // Each run keeps a page, and its turn.
  var before = copy was, after = Sketch { ..now, is_b_first: was.is_b_first }
  for run in 0..2 {
    (before.is_gap[run][2], after.is_gap[run][2]) = (false, false)
  }

  (registered, real) = (numbered_through(before.layout()), numbered_through(after.layout()))
  volume = rescanned(registered, is_lost, [false; 16])
  collation = corrected(volume, real).collation
  for at, page in volume.collation.pages {
    now_at = collation.find_page(page.name) else continue
    if is_lost[at] {
      // The image of an insert that's dropped or moved may now fit only the lost page.
      has_image = collation.places.any(place => place?.page == now_at)
      expect has_image or collation.outcomes[now_at] == after_loss(page, registered, real)
    } else if not page.is_inserted {
      file = collation.chosen_file(now_at)
      expect file == image_of(page).file or (file is none and lost_its_place(volume, real, at))
    }
  }
}

// Whether this correction puts the image that a page's job came after on another page, or on an
// insert that has been moved.
fn lost_its_place(volume: Volume, layout: Layout, page: Size) -> Bool {
  (was, now) = (volume.collation, corrected(volume, layout).collation)
  image = was.chosen_image(page) else panic("the page was rescanned")
  var end = 0
  for entry in volume.history {
    :scan(saved) = entry.event else continue
    end += saved.images
    if end <= image { continue }

    neighbor = saved.after_image else return false
    is_on = now.pages[now.places[neighbor]?.page else return false]
    return is_on.name != saved.after
      or spot(layout, is_on) != spot(volume.description.layout, is_on)
  }

  false
}

// The correction is the truth about the book. So a page that it drops or moves was never found.
test "no correction puts a rescan on a page that it doesn't show, or drops a true note of loss" (
  was: Sketch,
  now: Sketch,
  is_torn_out: [Bool; 16],
  is_number_hidden: [Bool; 16],
) {
  (before, after) = (was.layout(), now.layout())
  (registered, real) = (before.pages(), after.pages())
  is_lost = List.filled_by(registered.size, at => {
    page = registered[at]
    is_torn_out[at] or not real.has(page) or spot(before, page) != spot(after, page)
  })

  collation = corrected(rescanned(before, is_lost, is_number_hidden), after).collation
  for at, image in collation.images {
    if collation.places[at] is some(place) { expect image.file == image_of(real[place.page]).file }
  }

  for at, page in registered {
    if is_lost[at] and collation.find_page(page.name) is some(now_at) {
      expect collation.outcomes[now_at] == after_loss(page, before, after)
    }
  }
}

// What a correction leaves of a page that was lost, if it finds no image of it.
fn after_loss(page: Page, was: Layout, now: Layout) -> Outcome {
  if spot(was, page) == spot(now, page) { :lost("torn") } else { :wanted(:missed) }
}

// The page that an inserted page's insert follows.
fn spot(layout: Layout, page: Page) -> PageName? {
  layout.inserts.first_where(insert => insert.name == page.name.part)?.after
}

// ## Corrections that give the same sheets other names

type Third = Int where 0 <= it <= 2
type Sheet = Int where 0 <= it <= 9

// A way to register one book of ten sheets. It has two runs that both go from 1 to 3, and four
// inserted sheets in a row, which are taken for two inserts.
data Naming { runs: (Third, Bool), inserts: (Third, Bool), first_insert: Third }

fn two_of(names: [Str], which: (Third, Bool)) -> (PartName, PartName) {
  (PartName(names[which.0]), PartName(names[(which.0 + if which.1 { 2 } else { 1 }) % 3]))
}

fn Naming.layout(self, inserted_after: Third) -> Layout {
  (first, second) = two_of(["jan", "feb", "mar"], @runs)
  (one, other) = two_of(["x", "y", "z"], @inserts)
  after = PageName { part: first, number: inserted_after + 1 }
  Layout {
    runs: [Run { name: first, first: 1, last: 3 }, Run { name: second, first: 1, last: 3 }],
    inserts: [
      Insert { name: one, after, pages: 1 + @first_insert },
      Insert { name: other, after, pages: 3 - @first_insert },
    ],
  }
}

// The file's name begins with the sheet that it really shows.
fn shot(pages: [Page], sheet: Int, attempt: Int) -> Image {
  Image { ..image_of(pages[sheet]), file: "{sheet}/{attempt}" }
}

fn answer_jobs(edit volume: Volume) {
  for job in copy volume.rescans.open {
    images = List.filled_by(job.end - job.first, at => {
      shot(volume.collation.pages, job.first + at, volume.history.size)
    })

    volume.report_rescan(job.number, Report { images }, "bo", today)
  }
}

test "whatever its sheets are called, no image is put on another sheet's page" (
  was: Naming,
  spot: Third,
  is_blurred: [Bool; 10],
  rounds: List<(Sheet, Naming)>,
) {
  // A job that had no image beside it can only go by its pages' names.
  if is_blurred.all(it => it) { return }

  pages = was.layout(spot).pages()
  images = List.filled_by(10, at => Image { ..shot(pages, at, 0), legible: not is_blurred[at] })
  var volume = scanned(was.layout(spot), images)
  answer_jobs(edit volume)
  for (sheet, naming) in rounds.first_items(8) {
    order(edit volume, pages[sheet].name)
    answer_jobs(edit volume)
    collation = corrected(volume, naming.layout(spot)).collation
    for at, image in collation.images {
      if collation.places[at] is some(place) { expect image.file.starts_with("{place.page}/") }
    }
  }
}

type Work = order(Sheet) | reject(Sheet) | choose(Sheet, u8) | answer | rename(Naming)

fn images_on(collation: Collation, page: Int) -> List<Int> {
  List
    .filled_by(collation.images.size, at => Int(at))
    .filter(image => collation.places[image]?.page == page)
}

test "whatever its sheets are called, an image stays aside or chosen as it was last left" (
  naming: Naming,
  spot: Third,
  is_retaken: [Bool; 10],
  steps: List<Work>,
) {
  pages = naming.layout(spot).pages()
  var images = List<Image>()
  for at, page in pages {
    images.push(shot(pages, at, 0))
    if is_retaken[at] and not page.is_inserted { images.push(shot(pages, at, -1)) }
  }

  var volume = scanned(naming.layout(spot), images)
  var set_aside = Set<Int>(), chosen = Map<Int, List<Int>>()  // a sheet's winner, and its rivals
  for step in steps.first_items(30) {
    was = copy volume.collation
    match step {
      :order(sheet) | :reject(sheet) => {
        page = was.pages[sheet].name
        (if step is :order(_) {
          order(edit volume, page)
        } else {
          reject(edit volume, page)
        }) catch _ {
          continue
        }

        set_aside.extend(images_on(was, sheet))
      }
      :choose(sheet, which) => {
        on_page = images_on(was, sheet)
        if on_page.size < 2 { continue }
        image = on_page[which % on_page.size]
        choose(edit volume, was.pages[sheet].name, was.images[image].file)
        _ = set_aside.swap_remove(image)
        chosen[sheet] = [image] + on_page
      }
      :answer => answer_jobs(edit volume)
      :rename(other) => volume = corrected(volume, other.layout(spot))
    }

    for sheet, outcome in volume.collation.outcomes {
      on_page = images_on(volume.collation, sheet)
      if outcome is :chosen(image) {
        expect not set_aside.has(image)
        expect volume.collation.images[image].file.starts_with("{sheet}/")
      } else if not on_page.is_empty() {
        expect outcome == :wanted(:ordered) and on_page.all(image => set_aside.has(image))
      }

      if chosen.get(sheet) is some(rivals) and rivals.all(image => on_page.has(image)) {
        expect outcome == :chosen(rivals[0]) or set_aside.has(rivals[0])
      }
    }
  }
}
