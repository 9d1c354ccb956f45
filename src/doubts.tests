// Doubts are raised through a volume, so that its history is the real one.
import ./collation { Image }
import ./history { Choice }
import ./layout { Gap, Insert, Layout, PageName, PageNumber }
import ./samples { plain_layout, scan }
import ./volume { Description, Report, Volume }

const today = Moment.epoch()

fn scanned(layout: Layout, images: List<Image>) -> Volume {
  var volume = Volume(Description { shelf_mark: "1", title: "Ledger", layout }, today)
  volume.lend("bo", today)
  volume.report_scan(Report { images }, "bo", today)
  volume
}

fn rescan(edit volume: Volume, images: List<Image>) {
  volume.report_rescan(volume.rescans.open[0].number, Report { images }, "bo", today)
}

fn corrected(take volume: Volume, layout: Layout) -> Volume {
  volume.correct(Description { ..volume.description, layout }, "ann", today)
  volume
}

fn a(number: PageNumber) -> PageName { PageName { part: "a", number } }

fn with_gap(layout: Layout, number: PageNumber) -> Layout {
  Layout { ..layout, gaps: [Gap { run: "a", first: number, last: number, note: none }] }
}

fn with_insert(layout: Layout, name: Str, after: PageNumber) -> Layout {
  Layout { ..layout, inserts: layout.inserts + [Insert { name, after: a(after) }] }
}

// A volume's doubts, as in "a2=s3 s7".
fn shown(volume: Volume) -> Text {
  words = volume.doubts().map(doubt => match doubt {
    :number(it) => "{it.page.part}{it.page.number}={it.file}"
    :unplaced(it) => "{it.file}"
  })

  words.join(" ")
}

// ## Numbers

test "an illegible or unnumbered neighbor bears an image out, but not across an insert" {
  five = plain_layout(5)
  expect shown(scanned(five, scan("s", "2? 3"))) == ""
  expect shown(scanned(five, scan("s", "2 - 4"))) == ""
  expect shown(scanned(with_insert(five, "x", 2), scan("s", "2 3"))) == "a2=s1 a3=s2"
}

test "the end of the pages only bears out the image at that end of the report" {
  expect shown(scanned(plain_layout(3), scan("s", "1 1 3 3"))) == "a1=s2"
  expect shown(scanned(plain_layout(3), scan("s", "3 1"))) == "a1=s2 a3=s1"
}

test "an image in another report is no neighbor" {
  var volume = scanned(plain_layout(5), scan("s", "5 2"))
  rescan(edit volume, [])
  volume.report_rescan(2, Report { images: scan("r", "3") }, "bo", today)
  expect shown(volume) == "a2=s2 a5=s1"
}

test "a choice that moves a neighbor may raise a doubt, or end one" {
  var volume = scanned(plain_layout(6), scan("s", "2? 3 9 6 6?"))
  expect shown(volume) == "a6=s4 s3"
  volume.choose(Choice { page: a(1), file: "s1" }, "ann", today)
  expect shown(volume) == "a3=s2 a6=s4 s3"
  volume.choose(Choice { page: a(5), file: "s3" }, "ann", today)
  expect shown(volume) == "a3=s2"
}

test "a rescan's ends are where its job's neighbors are now" {
  var volume = scanned(with_gap(plain_layout(6), 2), scan("s", "1 5 6"))
  rescan(edit volume, scan("r", "3"))
  expect shown(volume) == ""
  expect shown(corrected(volume, plain_layout(6))) == "a3=r1"
  expect shown(corrected(volume, with_gap(plain_layout(6), 4))) == ""
}
