// Works out which page each image shows, from the numbers alone.
//
// `printed` has the number on each expected page, in bound order, and `seen` has the number that
// the clerk saw on each image, in the order of scanning. Either is none where there's no number.

// Returns each image's page, as an index into `printed`, or none if that can't be told.
//
// A numbered image is placed if just one page has its number, from the anchor before it through
// the anchor after it. That allows for pages that were missed, repeated or swapped, and leaves out
// a number that was misread, or that could belong to either of two runs.
pub fn place_numbered(printed: [Int?], seen: [Int?]) -> List<Size?> {
  claim result.size == seen.size
  claim every image in 0..seen.size { shows_its_number(printed, seen[image], result[image]) }

  pages_by_number = index_pages(printed)
  anchors = find_anchors(pages_by_number, seen)

  var highest = List.filled(seen.size, 0), high = printed.size - 1
  for image in reverse 0..seen.size {
    high = anchors[image] else high
    highest[image] = high
  }

  var places = List<Size?>(), low = 0
  for image, number in seen {
    invariant places.size == image
    invariant every done in 0..image { shows_its_number(printed, seen[done], places[done]) }

    low = anchors[image] else low
    places.push(only_page(pages_by_number, number, low, highest[image]))
  }

  places
}

spec fn shows_its_number(printed: [Int?], number: Int?, place: Size?) -> Bool {
  if place is some(page) {
    page < printed.size and number is not none and printed[page] == number
  } else {
    true
  }
}

// The pages that have each number, in order. A number comes at most once in each run.
type PagesByNumber = Map<Int, List<Size>>

spec fn is_true_index(index: PagesByNumber, printed: [Int?]) -> Bool {
  every number, pages in index {
    every page in pages { page < printed.size and printed[page] == number }
  }
}

fn index_pages(printed: [Int?]) -> PagesByNumber {
  claim is_true_index(result, printed)

  var index = PagesByNumber()
  for page, shown in printed {
    invariant is_true_index(index, printed)

    if shown is some(number) { index.get_or_insert(number, []).push(page) }
  }

  index
}

fn only_page(pages_by_number: PagesByNumber, number: Int?, low: Int, high: Int) -> Size? {
  pages = try pages_by_number.get(try number)
  fitting = pages.filter(page => low <= page <= high)
  if fitting.size == 1 { fitting[0] } else { none }
}

data Match { image: Size, page: Size }

// A chain is a series of matches in which both the images and the pages go forward. The longest
// chains are the best readings of the scan, and an anchor is a match that all of them share.
// Returns the page for each image that is an anchor.
fn find_anchors(pages_by_number: PagesByNumber, seen: [Int?]) -> List<Size?> {
  // One image's pages are listed backward, so that a rising series can't use the image twice.
  var matches = List<Match>()
  for image, number in seen {
    pages = pages_by_number.get(number else continue) else continue
    for page in reverse pages { matches.push(Match { image, page }) }
  }

  ending_here = rising_lengths(matches.map(it => Int(it.page)))
  starting_here = rising_lengths(matches.reversed().map(it => -Int(it.page))).reversed()
  longest = ending_here.max() else 0

  // Every longest chain has a first match, a second and so on. List the choices for each of those.
  var choices = List.filled(longest, List<Match>())
  for at, found in matches {
    if ending_here[at] + starting_here[at] - 1 == longest {
      choices[ending_here[at] - 1].push(found)
    }
  }

  var anchors: List<Size?> = List.filled(seen.size, none)
  for choice in choices {
    if choice is [only] { anchors[only.image] = only.page }
  }

  anchors
}

// For each value, returns the length of the longest strictly rising subsequence that ends with it.
fn rising_lengths(values: [Int]) -> List<Int> {
  var lengths = List<Int>(), lowest_ends = List<Int>()
  for value in values {
    shorter = lowest_ends.partition_point(end => end < value)
    if shorter == lowest_ends.size { lowest_ends.push(value) } else { lowest_ends[shorter] = value }
    lengths.push(shorter + 1)
  }

  lengths
}
