// The record of what was done to a volume, by whom and when.
//
// old_data.stet says what's assumed of a field that's missing in old data.
import json { Json }
import server/store
import ./collation { FileName }
import ./layout { Note, PageName }

pub data Entry is Json { by: Text, at: Moment, event: Event }

pub type Event =
  | scan(Scan)
  | choice(Choice)
  | loss(Loss)
  | rescan_order(Order)
  | correction
  | closing
  | clearing(Clearing)
  | rejection(Order)

pub Event is Json { tag = :member("type") }

// How many images the reports in this history brought.
pub spec fn image_count(history: [Entry]) -> Int {
  history.sum(entry => if entry.event is :scan(scan) { scan.images } else { 0 })
}

pub spec fn is_ever_chosen(history: [Entry], file: Str) -> Bool {
  any entry in history { entry.event is :choice(choice) and choice.file == file }
}

// A clerk's report, which added `images` images to the end of the volume's. A rescan has its job's
// number, and the pages that it lay between, of which it has none at an end of the volume.
pub data Scan {
  job: Int?,
  after: PageName?,
  before: PageName?,
  images: Size,
  remark: Note?,
  landmarks: Landmarks? = none,  // none for a first scan, and in old data

  // The images of `after` and `before`, if they had any. Old data has neither.
  after_image: Size? = none,
  before_image: Size? = none,
}

pub Scan is Json {
  skip landmarks
  skip after_image
  skip before_image
}

pub Scan is store.Row

// A rescan job's pages, and the nearest numbered page on each side of them. Unlike an
// insert, a numbered page can't be moved within its run, so these outlast most corrections.
pub data Landmarks {
  after: PageName?,
  pages: List<PageName>,
  before: PageName?,
  are_inserted: List<Bool>? = none,  // one for each page, or none in old data
}

pub data Choice {
  page: PageName,
  file: FileName,

  // The images that were on the page, with the chosen one if it was there already. It's none in old
  // data.
  among: List<Size>? = none,
}

pub Choice is Json { skip among }
pub Choice is store.Row

// Where a page is looked for. An insert's page is after a numbered page, or with none, at the
// front.
pub type Spot = in_run | after(PageName?)

pub data Loss {
  page: PageName,
  note: Note,
  spot: Spot? = none,  // none in old data
}

pub Loss is Json { skip spot }
pub Loss is store.Row

// An order for a rescan sets aside the images that are on its page. It doesn't list again those
// that are still set aside, so ordering a page many times takes little room.
// A rejection is an order that the volume's clerk gives.
pub data Order {
  page: PageName,
  note: Note,

  // These are none in old data.
  set_aside: List<Size>? = none,
  spot: Spot? = none,
}

pub Order is Json {
  skip set_aside
  skip spot
}

pub Order is store.Row

// Something that an archivist has to look at before the volume closes.
pub type Doubt =
  | number(NumberDoubt)
  | unplaced(UnplacedDoubt)
  | not_found(NotFoundDoubt)
  | repeated(RepeatedDoubt)

pub Doubt is Json { tag = :member("kind") }

pub data NumberDoubt { page: PageName, file: FileName }
pub data RepeatedDoubt { page: PageName, file: FileName }
pub data UnplacedDoubt { file: FileName }
pub data NotFoundDoubt { page: PageName, remark: Note? = none }

pub fn Doubt.without_remark(self) -> Doubt {
  if self is :not_found(it) { :not_found(NotFoundDoubt { page: it.page }) } else { self }
}

// Whether it's about the image that this page has.
pub fn Doubt.is_about_image_of(self, page: PageName) -> Bool {
  (self is :number(number) and number.page == page) or (self is :repeated(it) and it.page == page)
}

type Doubts = List<Doubt> where 1 <= it.size <= 1_000

// An archivist has looked at these doubts, and wants nothing changed.
pub data Clearing is Json { doubts: Doubts, note: Note }

// ## Requests
//
// A decision's entry has more than its request does, which the volume fills in.

// Asks for a choice.
pub data PageFile is Json { page: PageName, file: FileName }

// Asks for a note of loss, an order or a rejection.
pub data PageNote is Json { page: PageName, note: Note }
