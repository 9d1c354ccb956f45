// Works out which page each image shows, from what the clerk saw on it.
//
// `printed` has the number on each expected page, in bound order, and `seen` has the number that
// the clerk saw on each image, in the order of scanning. Either is none where there's no number.

// A number and its run, which a clerk needn't give.
pub data Label { number: Int, run: Str? }

// Whether the two could be the same page's.
fn agree(one: Label?, other: Label?) -> Bool {
  (some(a), some(b)) = (one, other) else return false
  a.number == b.number and (a.run is none or b.run is none or a.run == b.run)
}

// Returns each image's page, as an index into `printed`, or none if that can't be told.
pub fn align(printed: [Label?], seen: [Label?]) -> List<Size?> {
  claim result.size == seen.size
  claim every image in 0..seen.size {
    if result[image] is some(page) {
      page < printed.size and (seen[image] is none or agree(printed[page], seen[image]))
    }
  }

  // An unnumbered image is placed exactly when its neighbors leave it one position.
  claim every image in 0..seen.size {
    if seen[image] is none { result[image] == only_position(printed, seen, image) }
  }

  // So it's never a guess: the images on both sides of it are on the pages on both sides of its
  // own, or else it's at that end of both the scan and the pages.
  claim every image in 0..seen.size {
    if seen[image] is none and result[image] is some(page) {
      (if image == 0 { page == 0 } else { result[image - 1] is some(left) and left == page - 1 })
        and if image == seen.size - 1 {
          page == printed.size - 1
        } else {
          result[image + 1] is some(right) and right == page + 1
        }
    }
  }

  numbered = place_numbered(printed, seen)
  earliest = count_forward(seen, numbered)
  latest = count_backward(seen, numbered, printed.size)

  var places = List<Size?>()
  for image in 0..seen.size {
    places.push(
      if earliest[image] is some(page) and latest[image] == page { Size(page) } else { none }
    )
  }

  places
}

// ## Unnumbered images
//
// The unnumbered images between two numbered ones show different pages between those two, in order.
// So each has an earliest and a latest position, unless one of the two couldn't be placed.

spec fn only_position(printed: [Label?], seen: [Label?], image: Int) -> Int? {
  numbered = place_numbered(printed, seen)
  first = earliest_position(seen, numbered, image)
  if first == latest_position(seen, numbered, printed.size, image) { first } else { none }
}

spec fn earliest_position(seen: [Label?], numbered: [Size?], image: Int) -> Int? {
  claim if result is some(page) {
    page >= if image < 0 { -1 } else { 0 }
  }

  if image < 0 { return -1 }
  if image >= seen.size or image >= numbered.size { return none }
  if seen[image] is not none { return try numbered[image] }
  (try earliest_position(seen, numbered, image - 1)) + 1
}

spec fn latest_position(seen: [Label?], numbered: [Size?], pages: Int, image: Int) -> Int? {
  decreases seen.size - image

  if image >= seen.size { return pages }
  if image < 0 or image >= numbered.size { return none }
  if seen[image] is not none { return try numbered[image] }
  (try latest_position(seen, numbered, pages, image + 1)) - 1
}

fn count_forward(seen: [Label?], numbered: [Size?]) -> List<Int?> {
  require numbered.size == seen.size
  claim result.size == seen.size
  claim every image in 0..seen.size { result[image] == earliest_position(seen, numbered, image) }

  var positions = List<Int?>(), position: Int? = -1
  for image, number in seen {
    invariant positions.size == image and position == earliest_position(seen, numbered, image - 1)
    invariant every done in 0..image { positions[done] == earliest_position(seen, numbered, done) }

    position = if number is none { position.map(page => page + 1) } else { numbered[image] }
    positions.push(position)
  }

  positions
}

fn count_backward(seen: [Label?], numbered: [Size?], pages: Size) -> List<Int?> {
  require numbered.size == seen.size
  claim result.size == seen.size
  claim every image in 0..seen.size {
    result[image] == latest_position(seen, numbered, pages, image)
  }

  var positions: List<Int?> = List.filled(seen.size, none), position: Int? = pages
  for image, number in reverse seen {
    invariant positions.size == seen.size
      and position == latest_position(seen, numbered, pages, image)
    invariant every done in image..seen.size {
      positions[done] == latest_position(seen, numbered, pages, done)
    }

    position = if number is none { position.map(page => page - 1) } else { numbered[image] }
    positions[image] = position
  }

  positions
}

// ## Numbered images

// A numbered image is placed if just one page has its number, from the anchor before it through
// the anchor after it. That allows for pages that were missed, repeated or swapped, and leaves out
// a number that was misread, or that could belong to either of two runs. If an image names its run,
// the other runs' pages don't count as having its number.
fn place_numbered(printed: [Label?], seen: [Label?]) -> List<Size?> {
  claim result.size == seen.size
  claim every image in 0..seen.size { shows_its_number(printed, seen[image], result[image]) }

  pages_by_number = index_pages(printed)
  candidates = seen.map(label => pages_with(label, printed, pages_by_number))
  anchors = find_anchors(without_retakes(printed, seen, candidates))

  var highest = List.filled(seen.size, 0), high = printed.size - 1
  for image in reverse 0..seen.size {
    high = anchors[image] else high
    highest[image] = high
  }

  var places = List<Size?>(), low = 0
  for image, pages in candidates {
    invariant places.size == image

    low = anchors[image] else low
    places.push(only_page(pages, low, highest[image]))
  }

  places
}

spec fn shows_its_number(printed: [Label?], label: Label?, place: Size?) -> Bool {
  if place is some(page) { page < printed.size and agree(printed[page], label) } else { true }
}

// The pages that have each number, in order. A number comes at most once in each run.
type PagesByNumber = Map<Int, List<Size>>

fn index_pages(printed: [Label?]) -> PagesByNumber {
  var index = PagesByNumber()
  for page, shown in printed {
    if shown is some(label) { index.get_or_insert(label.number, []).push(page) }
  }

  index
}

// The pages that an image with this label could show, in order.
fn pages_with(label: Label?, printed: [Label?], pages_by_number: PagesByNumber) -> List<Size> {
  claim every page in result { shows_its_number(printed, label, page) }

  pages = pages_by_number.get(label?.number else return []) else return []
  pages.filter(page => agree(printed[page], label))
}

fn only_page(pages: [Size], low: Int, high: Int) -> Size? {
  fitting = pages.filter(page => low <= page <= high)
  if fitting.size == 1 { fitting[0] } else { none }
}

// Takes away the candidates of each image that only repeats the last number seen. Otherwise a
// reading would gain by taking a retake for the same number in a later run. They stay if two pages
// fit the two images at just that distance, as when one run begins with the number on which another
// ends.
fn without_retakes(
  printed: [Label?],
  seen: [Label?],
  candidates: [List<Size>],
) -> List<List<Size>> {
  var kept = copy candidates, previous: Size? = none
  for image, shown in seen {
    if shown is none { continue }
    if previous is some(earlier) and agree(seen[earlier], shown) {
      fits = candidates[earlier].any(page => {
        printed.get(page + image - earlier) is some(later) and agree(later, shown)
      })

      if not fits { kept[image].clear() }
    }

    previous = image
  }

  kept
}

data Match { image: Size, page: Size }

// A chain is a series of matches in which both the images and the pages go forward. The longest
// chains are the best readings of the scan, and an anchor is a match that all of them share.
// Returns the page for each image that is an anchor.
fn find_anchors(candidates: [List<Size>]) -> List<Size?> {
  // One image's pages are listed backward, so that a rising series can't use the image twice.
  var matches = List<Match>()
  for image, pages in candidates {
    for page in reverse pages { matches.push(Match { image, page }) }
  }

  ending_here = rising_lengths(matches.map(it => Int(it.page)))
  starting_here = rising_lengths(matches.reversed().map(it => -Int(it.page))).reversed()
  longest = ending_here.max() else 0

  // Every longest chain has a first match, a second and so on. List the choices for each of those.
  var choices = List.filled(longest, List<Match>())
  for at, found in matches {
    if ending_here[at] + starting_here[at] - 1 == longest {
      choices[ending_here[at] - 1].push(found)
    }
  }

  var anchors: List<Size?> = List.filled(candidates.size, none)
  for choice in choices {
    if choice is [only] { anchors[only.image] = only.page }
  }

  anchors
}

// For each value, returns the length of the longest strictly rising subsequence that ends with it.
fn rising_lengths(values: [Int]) -> List<Int> {
  var lengths = List<Int>(), lowest_ends = List<Int>()
  for value in values {
    shorter = lowest_ends.partition_point(end => end < value)
    if shorter == lowest_ends.size { lowest_ends.push(value) } else { lowest_ends[shorter] = value }
    lengths.push(shorter + 1)
  }

  lengths
}
