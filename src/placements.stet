// The two rules on where the service may place an image, stated of a whole volume and its history.
// `has_no_guesses` is the one on unnumbered images, and `lies_between` is the one on rescans.
import ./collation { Collation, Image, Place }
import ./history { Entry, Scan }
import ./layout { Page, PageName }

// Every image came with a report, and every report keeps both rules.
pub spec fn placements_are_sure(collation: Collation, history: [Entry]) -> Bool {
  reports_are_sure(
    collation.pages, collation.images, collation.places, history, collation.images.size,
  )
}

// The reports in `history` brought the images before `end`.
spec fn reports_are_sure(
  pages: [Page],
  images: [Image],
  places: [Place?],
  history: [Entry],
  end: Int,
) -> Bool {
  last = history.last() else return end == 0
  earlier = history[..history.size - 1]
  :scan(scan) = last.event else return reports_are_sure(pages, images, places, earlier, end)
  has_no_guesses(pages, images, places, scan, end - scan.images, end)
    and lies_between(pages, places, scan, end - scan.images, end)
    and reports_are_sure(pages, images, places, earlier, end - scan.images)
}

// An unnumbered image that the service placed has one possible position. On each side of it, the
// report's next image is on the next page, or else the report and its stretch of pages both end.
spec fn has_no_guesses(
  pages: [Page],
  images: [Image],
  places: [Place?],
  scan: Scan,
  start: Int,
  end: Int,
) -> Bool {
  0 <= start and end <= images.size and end <= places.size and every image in start..end {
    if images[image].number is none and places[image] is some(place) and not place.by_archivist {
      (if image == start {
        begins_at(pages, scan, place.page)
      } else {
        is_on(places[image - 1], place.page - 1)
      })
        and if image == end - 1 {
          ends_at(pages, scan, place.page + 1)
        } else {
          is_on(places[image + 1], place.page + 1)
        }
    }
  }
}

// An archivist who chooses an image may move it, which leaves its neighbors where they were.
spec fn is_on(place: Place?, page: Int) -> Bool {
  place is some(it) and (it.page == page or it.by_archivist)
}

// If either image that a job lay between is now on another page, its rescan is between them.
// This leaves out any image that an archivist placed, since that moves no other.
pub spec fn lies_between(
  pages: [Page],
  places: [Place?],
  scan: Scan,
  start: Int,
  end: Int,
) -> Bool {
  after = aligned_page(places, scan.after_image, start)
  before = aligned_page(places, scan.before_image, start)
  is_moved = (after is some(page) and pages.get(page)?.name != scan.after)
    or (before is some(other) and pages.get(other)?.name != scan.before)
  not is_moved or every image in start..end {
    if aligned_page(places, image, end) is some(page) {
      (after else -1) < page and (before is none or before is some(next) and page < next)
    }
  }
}

// The page on which the service put an image, if that's one of those before `end`.
spec fn aligned_page(places: [Place?], image: Int?, end: Int) -> Int? {
  at = try image
  place = try try places.get(at)
  if at < end and not place.by_archivist { place.page } else { none }
}

pub spec fn begins_at(pages: [Page], scan: Scan, first: Int) -> Bool {
  is_just_after(pages, scan.after, first)
    or (scan.landmarks is some(marks) and is_just_after(pages, marks.after, first))
}

pub spec fn ends_at(pages: [Page], scan: Scan, end: Int) -> Bool {
  is_just_before(pages, scan.before, end)
    or (scan.landmarks is some(marks) and is_just_before(pages, marks.before, end))
}

// If the neighbor is no longer expected, no later page of its part comes before `first`. And
// `first` either follows a page of that part, or has only inserts between it and a later one.
pub spec fn is_just_after(pages: [Page], neighbor: PageName?, first: Int) -> Bool {
  name = neighbor else return first == 0
  if not (0 <= first <= pages.size) { return false }
  if pages.any(page => page.name == name) { return first > 0 and pages[first - 1].name == name }

  (every at in 0..first { not is_later(pages[at].name, name) })
    and ((first > 0 and pages[first - 1].name.part == name.part)
      or ((first == 0 or not pages[first - 1].is_inserted) and any next in first..pages.size {
        is_later(pages[next].name, name) and are_inserted(pages, first, next)
      }))
}

pub spec fn is_just_before(pages: [Page], neighbor: PageName?, end: Int) -> Bool {
  name = neighbor else return end == pages.size
  if not (0 <= end <= pages.size) { return false }
  if pages.any(page => page.name == name) { return end < pages.size and pages[end].name == name }

  (every at in end..pages.size { not is_later(name, pages[at].name) })
    and ((end < pages.size and pages[end].name.part == name.part)
      or ((end == pages.size or not pages[end].is_inserted) and any previous in 0..end {
        is_later(name, pages[previous].name) and are_inserted(pages, previous + 1, end)
      }))
}

spec fn is_later(name: PageName, other: PageName) -> Bool {
  name.part == other.part and name.number > other.number
}

pub spec fn are_inserted(pages: [Page], first: Int, end: Int) -> Bool {
  every at in max(first, 0)..min(end, pages.size) { pages[at].is_inserted }
}

spec fn only_adds_to(was: Collation, now: Collation) -> Bool {
  now.pages == was.pages
    and now.images.size >= was.images.size
    and every image in 0..was.images.size {
      now.images[image] == was.images[image]
        and (now.places[image] == was.places[image] or now.places[image]?.by_archivist == true)
    }
}

// Adding images, or an archivist's moving some, leaves the earlier reports as sure as they were.
pub proof fn stays_sure(was: Collation, now: Collation, history: [Entry], end: Int) {
  require only_adds_to(was, now)

  claim if reports_are_sure(was.pages, was.images, was.places, history, end) {
    reports_are_sure(now.pages, now.images, now.places, history, end)
  }

  if history.last() is some(last) {
    stays_sure(
      was,
      now,
      history[..history.size - 1],
      if last.event is :scan(scan) { end - scan.images } else { end },
    )
  }
}
