// The record of what was done to a volume, by whom and when.
import json { Json }
import ./collation { FileName }
import ./layout { Note, PageName }

pub data Entry is Json { by: Text, at: Moment, event: Event }

pub type Event =
  | scan(Scan)
  | choice(Choice)
  | loss(PageNote)
  | rescan_order(PageNote)
  | correction
  | closing

pub Event is Json { tag = :member("type") }

// A clerk's report, which added `images` images to the end of the volume's. A rescan has its job's
// number, and the pages that it lay between, of which it has none at an end of the volume.
pub data Scan { job: Int?, after: PageName?, before: PageName?, images: Size, remark: Note? }

pub data Choice is Json { page: PageName, file: FileName }
pub data PageNote is Json { page: PageName, note: Note }
