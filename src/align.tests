// Reads a list such as "1 2 - a:4", where a dash is none and "a" is a run.
fn numbers(text: Str) -> List<Label?> {
  text.words().map(word => match word.cut(':') {
    (run, some(number)) => Label { number: try number.to_int(), run }
    (number, none) => Label { number: try number.to_int(), run: none }
  })
}

// Shows each image's page, counting the pages from 1.
fn placed(printed: Str, seen: Str) -> Text {
  places = align(numbers(printed), numbers(seen))
  places.map(place => if place is some(page) { "{page + 1}" } else { "-" }).join(" ")
}

test "missed, repeated and swapped pages are placed by their numbers" {
  expect placed("1 2 3 4 5", "1 2 5") == "1 2 5"
  expect placed("1 2 3 4 5", "1 2 2 2 3") == "1 2 2 2 3"
  expect placed("1 2 3 4 5", "1 2 3 4 2 3 4 5") == "1 2 3 4 2 3 4 5"
  expect placed("1 2 3 4 5", "1 3 2 4 5") == "1 3 2 4 5"
}

test "a number that doesn't fit where it was seen isn't believed" {
  expect placed("1 2 3 4 5 6 7", "1 7 3 4 5 6 7") == "1 - 3 4 5 6 7"
  expect placed("1 2 3 4 5 6 7", "1 2 3 4 5 1 7") == "1 2 3 4 5 - 7"
  expect placed("1 2 5", "1 2 3 5") == "1 2 - 3"
}

test "runs that use the same numbers are told apart by their order" {
  expect placed("1 2 3 1 2 3", "1 3 1 2 2 3") == "1 3 4 5 5 6"
  expect placed("1 2 2 3", "1 2 2 3") == "1 2 3 4"
}

test "a number that could be in either run isn't placed" {
  expect placed("1 2 3 1 2 3", "1 2 3") == "- - -"
  expect placed("1 2 2 3", "1 2 3") == "1 - 4"
}

// The clerk skips the first run, and takes page 3 of the second twice.
test "a retake isn't read as a jump to the same number in another run" {
  expect placed("1 2 3 4 1 2 3 4 5 6", "1 2 3 3 4 5 6") == "- - - - - 9 10"
  expect placed("1 2 1 2 1 2", "2 2 1") == "- - -"
  expect placed("1 2 3 1 2 3 1 2 3", "1 1 1") == "- - -"
}

test "a retake doesn't keep a page from being placed when runs share their numbers" {
  expect placed("1 2 1 2", "1 1 2 2 1 1 2 2") == "1 1 2 2 3 3 4 4"
}

test "a number that comes again is a new page if the pages fit it exactly" {
  expect placed("1 2 - 2 3", "1 2 - 2 3") == "1 2 3 4 5"
  expect placed("1 2 1 2 3", "1 - 1 2 3") == "1 2 3 4 5"
}

test "an empty scan or an empty stretch of pages places nothing" {
  expect placed("1 2", "") == "" and placed("", "1 2") == "- -"
}

test "unnumbered images are placed when they exactly fill the space between their neighbors" {
  expect placed("1 2 3", "1 - 3") == "1 2 3"
  expect placed("1 - - 2", "1 - - 2") == "1 2 3 4"
  expect placed("- 1 2 3", "- 1 - -") == "1 2 3 4"
  expect placed("1 2 3", "1 1 - 3 3") == "1 1 2 3 3"
  expect placed("7", "-") == "1"
}

test "an unnumbered image with two positions, or with none, isn't placed" {
  expect placed("1 2 3 4", "1 - 4") == "1 - 4"
  expect placed("1 - 2 3", "1 - 3") == "1 - 4"
  expect placed("1 2 3", "1 - - 3") == "1 - - 3"
  expect placed("1 2 3", "1 - 2 3") == "1 - 2 3"
  expect placed("1 2 3", "3 - 1") == "3 - 1"
  expect placed("1 2 3", "- 3") == "- 3"
  expect placed("", "-") == "-"
}

test "an unnumbered image isn't placed by a neighbor that couldn't be placed" {
  expect placed("1 2 3 4", "1 - 9 4") == "1 - - 4"
}

// ## Images that name their run

const two_runs = "a:1 a:2 a:3 b:1 b:2 b:3"

test "an image that names its run is aligned as if no other run had its number" {
  expect placed(two_runs, "b:1 b:2 b:1 b:2 b:3") == "4 5 4 5 6"
  expect placed(two_runs, "a:2 b:2") == "2 5"
  expect placed(two_runs, "a:1 b:2 a:2 a:3") == "1 - 2 3"
  expect placed("a:1 a:2 b:3", "a:1 a:2 a:3") == "1 2 -"
}

test "a run speaks for its own image, which is a neighbor like any other" {
  expect placed(two_runs, "a:1 2 3") == "1 - -"
  expect placed(two_runs, "b:1 2 -") == "4 5 6"
}

test "a number that comes again is a retake unless the runs that were given allow a new page" {
  expect placed("a:1 a:2 b:2 b:3", "1 a:2 a:2 3") == "1 2 2 4"
  expect placed("a:1 a:2 b:2 b:3", "1 b:2 2 3") == "1 3 3 4"
  expect placed("a:1 a:2 b:2 b:3", "1 a:2 2 3") == "1 2 3 4"
  expect placed(two_runs, "3 b:3") == "- 6"
}

type RunIndex = Int where 0 <= it <= 2

const run_names: [Str; 3] = ["a", "b", "c"]

test "a scan that names every run is placed as if the runs shared no numbers" (
  runs: [RunLength; 3],
  shots: List<(RunIndex, Digit)?>,
) {
  var pages = List<(RunIndex, Digit)?>()
  for run, last in runs {
    for number in 1..=last { pages.push((RunIndex(run), Digit(number))) }
  }

  expect align(named(pages), named(shots)) == align(renumbered(pages), renumbered(shots))
}

fn named(list: [(RunIndex, Digit)?]) -> List<Label?> {
  list.map(shown => shown.map(((run, number)) => Label { number, run: run_names[run] }))
}

fn renumbered(list: [(RunIndex, Digit)?]) -> List<Label?> {
  list.map(shown => shown.map(((run, number)) => Label { number: 10 * run + number, run: none }))
}

// ## A clerk who goes forward and is honest about the numbers

// With a run of two pages, the retakes "1 - 1" would be the same report as a faultless scan.
type RunLength = Int where 3 <= it <= 4
type Shot = bare | numbered | with_run
type Shots = List<Shot> where it.size <= 3  // what's reported of each image of a page

test "whatever is missed or retaken, no numbered image is put on another page" (
  runs: [RunLength; 3],
  shots: [Shots; 12],
) {
  var printed = List<Label?>(), seen = List<Label?>(), true_pages = List<Int>()
  for run, last in runs {
    for number in 1..=last {
      label = Label { number, run: run_names[run] }
      for shot in shots[printed.size] {
        seen.push(match shot {
          :bare => none
          :numbered => Label { number, run: none }
          :with_run => label
        })

        true_pages.push(printed.size)
      }

      printed.push(label)
    }
  }

  for image, place in align(printed, seen) {
    if seen[image] is not none and place is some(page) { expect page == true_pages[image] }
  }
}

// ## Slow models

type Digit = Int where 1 <= it <= 4
type Few = List<(RunIndex?, Digit)?> where it.size <= 7

fn widened(few: [(RunIndex?, Digit)?]) -> List<Label?> {
  few.map(shown => shown.map(((run, number)) => Label {
    number,
    run: run.map(at => run_names[at]),
  }))
}

// Whether both have the same number, and aren't said to be of two different runs.
fn may_match(one: Label?, other: Label?) -> Bool {
  runs = [one?.run, other?.run].filter_map(it => it)
  one is not none and one?.number == other?.number and runs.all(run => run == runs[0])
}

// Whether the last number before this image is its own, and no two pages that far apart fit them.
fn is_retake(printed: [Label?], seen: [Label?], image: Int) -> Bool {
  earlier = seen[..image].find_last_where(number => number is not none) else return false
  for page in image - earlier..printed.size {
    is_first = may_match(printed[page - (image - earlier)], seen[earlier])
    if is_first and may_match(printed[page], seen[image]) { return false }
  }

  may_match(seen[earlier], seen[image])
}

// Every way to match some of the images from `image` on, in order, with pages from `page` on.
fn readings(printed: [Label?], seen: [Label?], image: Int, page: Int) -> List<List<(Int, Int)>> {
  if image == seen.size { return [[]] }

  var found = readings(printed, seen, image + 1, page)
  if is_retake(printed, seen, image) { return found }
  for at in page..printed.size {
    if not may_match(printed[at], seen[image]) { continue }
    for rest in readings(printed, seen, image + 1, at + 1) { found.push(rest + [(image, at)]) }
  }

  found
}

test "numbered images are placed as trying every reading would place them" (
  pages: Few,
  images: Few,
) {
  (printed, seen) = (widened(pages), widened(images))
  all = readings(printed, seen, 0, 0)
  longest = all.map(reading => reading.size).max() else panic("the empty reading is always there")
  best = all.filter(reading => reading.size == longest)
  agreed = best[0].filter(pair => best.all(reading => reading.has(pair)))

  for image, place in place_numbered(printed, seen) {
    var possible = List<Int>()
    for page, number in printed {
      is_in_order = agreed.all(((i, p)) => (i > image or p <= page) and (i < image or p >= page))
      if may_match(number, seen[image]) and is_in_order { possible.push(page) }
    }

    expect place == if possible is [only] { Size.of(only) } else { none }
  }
}

// Every way to give `count` images different pages, in order, from `first` up to `end`.
fn seatings(count: Int, first: Int, end: Int) -> List<List<Int>> {
  if count == 0 { return [[]] }

  var found = List<List<Int>>()
  for page in first..end {
    for rest in seatings(count - 1, page + 1, end) { found.push([page] + rest) }
  }

  found
}

test "an unnumbered image is placed just when every seating agrees" (pages: Few, images: Few) {
  (printed, seen) = (widened(pages), widened(images))
  places = align(printed, seen)
  for image, number in seen {
    if number is not none { continue }

    var start = image, end = image
    while start > 0 and seen[start - 1] is none { start -= 1 }
    while end < seen.size and seen[end] is none { end += 1 }
    first: Int? = if start == 0 { 0 } else { places[start - 1].map(page => page + 1) }
    limit: Int? = if end == seen.size { printed.size } else { places[end] }

    var possible = Set<Int>()
    if (first, limit) is (some(low), some(high)) {
      for seating in seatings(end - start, low, high) { possible.add(seating[image - start]) }
    }

    expect places[image] == if possible.keys() is [only] { Size.of(only) } else { none }
  }
}

test "a faultless scan places every image on its own page" (pages: List<(RunIndex?, Digit)?>) {
  printed = widened(pages)
  for image, place in align(printed, printed) { expect place == image }
}
