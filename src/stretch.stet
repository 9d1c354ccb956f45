// Finds the stretch of pages that a scan was of, among pages that have been corrected since.
//
// It's the pages between the scan's neighbors. But a correction may drop a neighbor, or move one
// that's an insert, and the scan is no less right for that. So a rescan also has landmarks.
import ./collation { Image }
import ./history { Landmarks, Scan }
import ./layout { Page, PageName, PartName }
import ./placements { are_inserted, begins_at, ends_at, is_just_after, is_just_before }

// The landmarks of a rescan of the pages `first..end`.
pub fn landmarks(pages: [Page], first: Size, end: Size) -> Landmarks {
  require first <= end <= pages.size
  claim are_landmarks(result, pages, first, end)

  Landmarks {
    after: pages[..first].last_where(page => not page.is_inserted)?.name,
    pages: pages[first..end].map(page => page.name),
    before: pages[end..].first_where(page => not page.is_inserted)?.name,
    are_inserted: pages[first..end].map(page => page.is_inserted),
  }
}

pub spec fn are_landmarks(marks: Landmarks, pages: [Page], first: Int, end: Int) -> Bool {
  opaque
  if not (0 <= first <= end <= pages.size) { return false }

  is_nearest_after = match marks.after {
    none => are_inserted(pages, 0, first)
    some(name) => any at in 0..first {
      pages[at].name == name and not pages[at].is_inserted and are_inserted(pages, at + 1, first)
    }
  }

  is_nearest_before = match marks.before {
    none => are_inserted(pages, end, pages.size)
    some(name) => any at in end..pages.size {
      pages[at].name == name and not pages[at].is_inserted and are_inserted(pages, end, at)
    }
  }

  is_nearest_after and is_nearest_before and marks.pages == pages[first..end].map(page => page.name)
}

// Where a volume's pages are.
pub type PageIndex {
  pub readonly pages: List<Page>,
  by_name: Map<PageName, Size>,
  by_part: Map<PartName, List<Size>>,
}
  claim every name, at in @by_name { at < @pages.size and @pages[at].name == name }
  claim every page in @pages { @by_name.has(page.name) }
  claim every part, positions in @by_part { lists_part(positions, @pages, part) }

spec fn lists_part(positions: [Size], pages: [Page], part: PartName) -> Bool {
  positions.size > 0
    and (every at in positions { at < pages.size and pages[at].name.part == part })
    and (every at in 0..pages.size { pages[at].name.part != part or positions.has(at) })
    and every j in 0..positions.size {
      every i in 0..j { positions[i] < positions[j] }
    }
}

pub fn PageIndex.new(pages: List<Page>) -> PageIndex {
  claim result.pages == pages

  var by_name = Map<PageName, Size>(), by_part = Map<PartName, List<Size>>()
  for at, page in pages {
    invariant every name, found in by_name { found < at and pages[found].name == name }
    invariant every done in 0..at {
      by_name.has(pages[done].name) and by_part.has(pages[done].name.part)
    }

    invariant every part, positions in by_part { lists_part(positions, pages[..at], part) }

    by_name[page.name] = at
    by_part.get_or_insert(page.name.part, []).push(at)
  }

  PageIndex { pages, by_name, by_part }
}

pub fn PageIndex.find(self, name: PageName) -> Size? {
  claim if result is some(at) { at < @pages.size and @pages[at].name == name }
  claim (result is not none) == @pages.any(page => page.name == name)

  try @by_name.get(name)
}

// Returns the scan's pages as `first..end`, or none if they can't be found.
//
// If nothing is left to mark a side, the job's own pages have to. Other pages may have come beyond
// them, so that's only good enough if the scan's image at that end shows a number.
pub fn PageIndex.stretch(self, scan: Scan, images: [Image]) -> (Size, Size)? {
  // An unnumbered image at either end is never measured from anything but a neighbor or a landmark.
  claim if result is some((first, end)) {
    (images.first()?.number is not none or begins_at(@pages, scan, first))
      and (images.last()?.number is not none or ends_at(@pages, scan, end))
  }

  // No numbered page of the job is cut off, whatever has become of its neighbors.
  claim if result is some((first, end)) and scan.landmarks is some(marks) {
    every name in marks.pages {
      if @find(name) is some(at) and not @pages[at].is_inserted { first <= at < end }
    }
  }

  // A first scan has only its neighbors to go by, and so may a rescan (see old_data.stet).
  marks = scan.landmarks else Landmarks { after: scan.after, pages: [], before: scan.before }
  numbered = marks.pages.filter_map(name => @find(name)).filter(at => not @pages[at].is_inserted)
  if not numbered.is_sorted() { return none }

  (marked_first, marked_end) = @marked_ends(scan, marks)
  if marked_first is none and images.first()?.number is none { return none }
  if marked_end is none and images.last()?.number is none { return none }
  first = marked_first else try numbered.first()
  end = marked_end else (try numbered.last()) + 1
  if first <= end { (first, Size(end)) } else { none }
}

// Each side is marked by the neighbor or the landmark, whichever is nearer, but never by one that
// would cut off a page of the job.
fn PageIndex.marked_ends(self, scan: Scan, marks: Landmarks) -> (Size?, Size?) {
  claim if result.0 is some(first) {
    is_just_after(@pages, scan.after, first) or is_just_after(@pages, marks.after, first)
  }

  claim if result.1 is some(end) {
    is_just_before(@pages, scan.before, end) or is_just_before(@pages, marks.before, end)
  }

  claim every name in marks.pages {
    if @find(name) is some(at) and not @pages[at].is_inserted {
      (result.0 else 0) <= at < (result.1 else @pages.size)
    }
  }

  (outer_first, outer_end) = (@just_after(marks.after), @just_before(marks.before))
  (low, high) = (outer_first else 0, outer_end else @pages.size)

  // An insert that's now beyond the landmarks has been moved, and isn't where the clerk looked. If
  // a numbered page is, then runs have changed places, and the neighbors are no guide.
  found = marks.pages.filter_map(name => @find(name))
  if low > high or found.any(at => not (@pages[at].is_inserted or low <= at < high)) {
    return (none, none)
  }

  own = found.filter(at => low <= at < high)
  firsts = [@just_after(scan.after), outer_first].filter_map(it => it)
  ends = [@just_before(scan.before), outer_end].filter_map(it => it)
  (
    firsts.filter(first => own.all(at => first <= at)).max(),
    ends.filter(end => own.all(at => at < end)).min(),
  )
}

// Where the pages after this one begin. If it's no longer expected, its number says where it would
// be in its part, and any insert that's beside that spot may have come after it.
fn PageIndex.just_after(self, neighbor: PageName?) -> Size? {
  claim if result is some(first) { is_just_after(@pages, neighbor, first) }

  name = neighbor else return 0
  if @find(name) is some(at) { return at + 1 }

  part = try @by_part.get(name.part)
  next =
    part.first_where(at => @pages[at].name.number > name.number) else return part[part.size - 1] + 1
  (@pages[..next].find_last_where(page => not page.is_inserted) else -1) + 1
}

// Where the pages before this one end, in the same way.
fn PageIndex.just_before(self, neighbor: PageName?) -> Size? {
  claim if result is some(end) { is_just_before(@pages, neighbor, end) }

  name = neighbor else return @pages.size
  if @find(name) is some(at) { return at }

  part = try @by_part.get(name.part)
  previous = part.last_where(at => @pages[at].name.number < name.number) else return part[0]
  rest = @pages[previous + 1..]
  previous + 1 + (rest.find_where(page => not page.is_inserted) else rest.size)
}
