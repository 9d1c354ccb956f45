// Finds the stretch of pages that a scan was of, among pages that have been corrected since.
//
// It's the pages between the scan's neighbors. But a correction may drop a neighbor, or move one
// that's an insert, and the scan is no less right for that. So a rescan also has landmarks.
import ./collation { Image }
import ./history { Landmarks, Scan }
import ./layout { Page, PageName, PartName }

// The landmarks of a rescan of the pages `first..end`.
pub fn landmarks(pages: [Page], first: Size, end: Size) -> Landmarks {
  Landmarks {
    after: pages[..first].last_where(page => not page.is_inserted)?.name,
    pages: pages[first..end].map(page => page.name),
    before: pages[end..].first_where(page => not page.is_inserted)?.name,
  }
}

// Where a volume's pages are.
pub type PageIndex {
  pub readonly pages: List<Page>,
  by_name: Map<PageName, Size>,
  by_part: Map<PartName, List<Size>>,
}

pub fn PageIndex.new(pages: List<Page>) -> PageIndex {
  positions = List.filled_by(pages.size, at => Size(at))
  PageIndex {
    by_name: Map.of_pairs(positions.map(at => (pages[at].name, at))),
    by_part: positions.group_by(at => pages[at].name.part),
    pages,
  }
}

pub fn PageIndex.find(self, name: PageName) -> Size? { try @by_name.get(name) }

// Returns the scan's pages as `first..end`, or none if they can't be found.
//
// If nothing is left to mark a side, the job's own pages have to. Other pages may have come beyond
// them, so that's only good enough if the scan's image at that end shows a number.
pub fn PageIndex.stretch(self, scan: Scan, images: [Image]) -> (Size, Size)? {
  marks = scan.landmarks else Landmarks { after: scan.after, pages: [], before: scan.before }
  numbered = marks.pages.filter_map(name => @find(name)).filter(at => not @pages[at].is_inserted)
  if not numbered.is_sorted() { return none }

  (marked_first, marked_end) = @marked_ends(scan, marks)
  if marked_first is none and images.first()?.number is none { return none }
  if marked_end is none and images.last()?.number is none { return none }
  first = marked_first else try numbered.first()
  end = marked_end else (try numbered.last()) + 1
  if first <= end { (first, Size(end)) } else { none }
}

// Each side is marked by the neighbor or the landmark, whichever is nearer, but never by one that
// would cut off a page of the job.
fn PageIndex.marked_ends(self, scan: Scan, marks: Landmarks) -> (Size?, Size?) {
  (outer_first, outer_end) = (@just_after(marks.after), @just_before(marks.before))
  (low, high) = (outer_first else 0, outer_end else @pages.size)

  // An insert that's now beyond the landmarks has been moved, and isn't where the clerk looked. If
  // a numbered page is, then runs have changed places, and the neighbors are no guide.
  found = marks.pages.filter_map(name => @find(name))
  if low > high or found.any(at => not (@pages[at].is_inserted or low <= at < high)) {
    return (none, none)
  }

  own = found.filter(at => low <= at < high)
  firsts = [@just_after(scan.after), outer_first].filter_map(it => it)
  ends = [@just_before(scan.before), outer_end].filter_map(it => it)
  (
    firsts.filter(first => own.all(at => first <= at)).max(),
    ends.filter(end => own.all(at => at < end)).min(),
  )
}

// Where the pages after this one begin. If it's no longer expected, its number says where it would
// be in its part, and any insert that's beside that spot may have come after it.
fn PageIndex.just_after(self, neighbor: PageName?) -> Size? {
  name = neighbor else return 0
  if @find(name) is some(at) { return at + 1 }

  part = try @by_part.get(name.part)
  next =
    part.first_where(at => @pages[at].name.number > name.number) else return part[part.size - 1] + 1
  (@pages[..next].find_last_where(page => not page.is_inserted) else -1) + 1
}

// Where the pages before this one end, in the same way.
fn PageIndex.just_before(self, neighbor: PageName?) -> Size? {
  name = neighbor else return @pages.size
  if @find(name) is some(at) { return at }

  part = try @by_part.get(name.part)
  previous = part.last_where(at => @pages[at].name.number < name.number) else return part[0]
  rest = @pages[previous + 1..]
  previous + 1 + (rest.find_where(page => not page.is_inserted) else rest.size)
}
