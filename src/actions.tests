// Short ways to work on a volume in tests. Bo is its clerk, and Ann is an archivist.
import ./collation { Image }
import ./history { Clearing, PageFile, PageNote }
import ./layout { Layout, Note, PageName }
import ./reports { Report }
import ./volume { Description, Volume }

pub const today = Moment.epoch()

pub fn description(layout: Layout) -> Description {
  Description { shelf_mark: "1", title: "Ledger", layout }
}

pub fn claimed(layout: Layout) -> Volume {
  var volume = Volume(description(layout), today)
  volume.lend("bo", today)
  volume
}

pub fn scanned(layout: Layout, images: List<Image>) -> Volume {
  var volume = claimed(layout)
  volume.report_scan(Report { images }, "bo", today)
  volume
}

// Answers the first open job.
pub fn rescan(edit volume: Volume, images: List<Image>) {
  volume.report_rescan(volume.rescans.open[0].number, Report { images }, "bo", today)
}

// Answers the first open job with no images.
pub fn find_nothing(edit volume: Volume, remark: Note) {
  volume.report_rescan(volume.rescans.open[0].number, Report { images: [], remark }, "bo", today)
}

pub fn reject(edit volume: Volume, page: PageName) {
  volume.reject(PageNote { page, note: "thumb" }, "bo", today)
}

pub fn choose(edit volume: Volume, page: PageName, file: Str) {
  volume.choose(PageFile { page, file }, "ann", today)
}

pub fn lose(edit volume: Volume, page: PageName, note: Note = "torn") {
  volume.note_loss(PageNote { page, note }, "ann", today)
}

pub fn order(edit volume: Volume, page: PageName) {
  volume.order_rescan(PageNote { page, note: "look again" }, "ann", today)
}

pub fn clear_doubts(edit volume: Volume) {
  doubts = volume.doubts()
  if not doubts.is_empty() {
    volume.clear(Clearing { doubts, note: "looked" }, "ann", today)
  }
}

pub fn corrected(take volume: Volume, layout: Layout) -> Volume {
  volume.correct(Description { ..volume.description, layout }, "ann", today)
  volume
}
