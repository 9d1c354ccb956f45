import server/saved_state
import ./access { Role }
import ./actions {
  choose, claimed, clear_doubts, corrected, description, lose, order, reject, scanned, today,
}
import ./collation { Image }
import ./layout { Gap, Insert, Page, PageNumber, Run }
import ./samples { Sketch, a, plain_layout, scan }
import ./state { State }

// ## A careless clerk, who is honest about the numbers

type Slip = fine | missed | repeated | blurred | number_hidden

// Fourteen pages. With `restarts`, the second run uses the first one's numbers.
fn book(restarts: Bool) -> Layout {
  first: PageNumber = if restarts { 1 } else { 9 }
  Layout {
    runs: [Run { name: "a", first: 1, last: 8 }, Run { name: "b", first, last: first + 4 }],
    gaps: [Gap { run: "a", first: 6, last: 6, note: none }],
    inserts: [Insert { name: "x", after: PageName { part: "a", number: 3 }, pages: 2 }],
  }
}

// The file's name begins with the page that it really shows.
fn image_of(page: Page, attempt: Str) -> Image {
  number: PageNumber? = if page.is_inserted { none } else { page.name.number }
  Image { file: "{page.name.part}{page.name.number}/{attempt}", number, legible: true }
}

// Leaves out the repeat of an unnumbered page, which looks just like the next if that was missed.
fn careless_scan(pages: [Page], slips: [Slip]) -> List<Image> {
  var images = List<Image>()
  for at, page in pages {
    image = image_of(page, "first")
    match slips[at] {
      :fine => images.push(image)
      :missed => {}
      :repeated => {
        images.push(image)
        if not page.is_inserted { images.push(image_of(page, "again")) }
      }
      :blurred => images.push(Image { ..image, file: "blur {at}", legible: false })
      :number_hidden => images.push(Image { ..image, number: none })
    }
  }

  images
}

test "after one round of good rescans, every page has a legible image that really shows it" (
  slips: [Slip; 14],
  restarts: Bool,
) {
  var volume = claimed(book(restarts))
  pages = copy volume.collation.pages
  volume.report_scan(Report { images: careless_scan(pages, slips) }, "bo", today)
  for job in copy volume.rescans.open {
    images = pages[job.first..job.end].map(page => image_of(page, "rescan"))
    volume.report_rescan(job.number, Report { images }, "bo", today)
  }

  clear_doubts(edit volume)
  volume.close("ann", today)
  for at, page in pages {
    file = volume.collation.chosen_file(at) else panic("nothing was noted as lost")
    expect file.starts_with("{page.name.part}{page.name.number}/")
  }
}

// ## Any series of steps

type Number = Int where 1 <= it <= 5
type Shots = List<(Number?, Bool)> where it.size <= 6

// Up to five numbered pages, and perhaps an insert, which is at the front if its spot is 0.
type BookletSpot = Int where 0 <= it <= 5
data Booklet { last: Number, spot: BookletSpot? = none }

fn Booklet.layout(self) -> Layout {
  spot = @spot else return plain_layout(@last)
  after: PageName? = if spot == 0 { none } else { a(min(spot, @last)) }
  Layout { ..plain_layout(@last), inserts: [Insert { name: "x", after }] }
}

// A step picks its page by position, so it has one under any layout.
type Step =
  | report(Shots)
  | choose(page: u8, image: u8)
  | lose(page: u8)
  | order(page: u8)
  | reject(page: u8)
  | correct(Booklet)

fn Volume.picked(self, page: u8) -> Size { page % @collation.pages.size }
fn Volume.picked_name(self, page: u8) -> PageName { @collation.pages[@picked(page)].name }

fn Volume.take_step(edit self, step: Step) {
  match step {
    :report(shots) => {
      images = List.filled_by(shots.size, at => Image {
        file: "{@collation.images.size + at}",
        number: shots[at].0,
        legible: shots[at].1,
      })

      if @rescans.open.last() is some(job) {
        @report_rescan(job.number, Report { images }, "bo", today)
      } else {
        @report_scan(Report { images }, "bo", today)
      }
    }
    :choose(page, image) => choose(edit self, @picked_name(page), "{image % 8}")
    :lose(page) => lose(edit self, @picked_name(page), Note("note {@history.size}"))
    :order(page) => order(edit self, @picked_name(page))
    :reject(page) => reject(edit self, @picked_name(page))
    :correct(booklet) => @correct(description(booklet.layout()), "ann", today)
  }
}

fn after_steps(take volume: Volume, steps: [Step]) -> Volume {
  // Many steps are refused.
  for step in steps {
    volume.take_step(step) catch _ {}
  }

  volume
}

// A booklet whose first scan was 1, an image with no number, and 3.
fn begun(booklet: Booklet) -> Volume {
  var volume = claimed(booklet.layout())
  volume.take_step(:report([(1, true), (none, true), (3, true)]))
  volume
}

fn expect_taken_back(volume: Volume, wrong: Layout) {
  mistaken = corrected(volume, wrong)
  expect mistaken.collation.pages == wrong.pages()
  expect corrected(mistaken, volume.description.layout).collation == volume.collation
}

test "a mistaken correction of a run's length can be taken back" (
  steps: List<Step>,
  wrong: Number,
) {
  expect_taken_back(after_steps(claimed(plain_layout(5)), steps), plain_layout(wrong))
}

test "a mistaken correction of the runs, gaps and inserts can be taken back" (
  right: Sketch,
  wrong: Sketch,
  steps: List<Step>,
) {
  expect_taken_back(after_steps(claimed(right.layout()), steps), wrong.layout())
}

test "after any decisions and corrections, one more correction can be taken back" (
  booklet: Booklet,
  steps: List<Step>,
  wrong: Booklet,
) {
  expect_taken_back(after_steps(begun(booklet), steps), wrong.layout())
}

test "an order or a rejection sets aside just its page's images, until one is chosen again" (
  booklet: Booklet,
  steps: List<Step>,
) {
  var volume = begun(booklet), set_aside = Set<Int>()
  for step in steps {
    volume.take_step(step) catch _ { continue }
    collation = volume.collation
    for image, place in collation.places {
      page = place?.page else continue
      is_chosen = collation.outcomes[page] == :chosen(image)
      if step is :order(which) | :reject(which) and volume.picked(which) == page {
        set_aside.add(image)
      }

      if step is :choose(which, _) and volume.picked(which) == page and is_chosen {
        _ = set_aside.swap_remove(image)
      }

      if set_aside.has(image) {
        expect not is_chosen
      } else if collation.images[image].legible {
        expect collation.outcomes[page] is :chosen(_)
      }
    }
  }
}

test "under any layout, a rejection spares other images' pages, and those an archivist settled" (
  booklet: Booklet,
  steps: List<Step>,
  other: Booklet,
) {
  var volume = begun(booklet)
  for step in steps {
    volume.take_step(step) catch _ { continue }
    :reject(which) = step else continue
    (history, images) = (volume.history, volume.collation.images)
    before = replay(other.layout().pages(), history[..history.size - 1], images)
    after = replay(other.layout().pages(), history, images)
    rejected = volume.collation.images_on(volume.picked(which))
    for at, page in before.pages {
      has_image = before.chosen_image(at) is some(image) and rejected.has(image)
      if (page.name != volume.picked_name(which) and not has_image) or before.is_decided(at) {
        expect after.outcomes[at] == before.outcomes[at]
      }
    }
  }
}

// ## File names

fn report_of(files: [Str]) -> Report {
  Report { images: files.map(file => Image { file, number: none, legible: true }) }
}

test "file names that differ only in case are refused, in other alphabets too" {
  (one, other) = each(("a.tif", "a.TIF"), ("é", "É"), ("ж", "Ж"), ("ς", "Σ"), ("账ａ", "账Ａ"))
  var volume = claimed(plain_layout(5))
  expect volume.report_scan(report_of([one, other]), "bo", today) fails error.Error {
    status: 409,
    ..,
  }

  volume.report_scan(report_of([other]), "bo", today)
  expect volume.report_rescan(1, report_of([one]), "bo", today) fails error.Error {
    status: 409,
    ..,
  }
}

test "file names that differ by more than case are accepted" {
  files: List<Str> = ["a", "./a", "a ", "a.", "ａ", "á", "a\u{301}", "ss", "ß"]
  var volume = claimed(plain_layout(5))
  volume.report_scan(report_of(files), "bo", today)
  expect volume.collation.images == report_of(files).images
}

test "a volume that was saved with clashing names can be finished" {
  var volume = claimed(plain_layout(3))
  volume.report_scan(report_of(["a", "b"]), "bo", today)
  volume.collation = replay(volume.collation.pages, volume.history, report_of(["a", "A"]).images)

  choose(edit volume, a(1), "A")
  choose(edit volume, a(2), "a")
  volume.take_step(:report([(3, true)]))
  volume = corrected(volume, plain_layout(2))
  clear_doubts(edit volume)
  volume.close("ann", today)
  expect volume.collation.chosen_file(0) == "A" and volume.collation.chosen_file(1) == "a"
}

// ## Old data

test "a volume that closed before there were doubts has none" {
  var volume = scanned(plain_layout(1), scan("s", "1 9"))
  volume.stage = :closed
  expect volume.doubts() == [] and volume.status() is :closed
}

// Takes out what the releases before saved/0011 didn't record.
fn as_saved_earlier(take volume: Volume) -> Volume {
  var listed = Set<(PageName, Size)>()
  for edit entry in volume.history {
    match edit entry.event {
      :choice(choice) => choice.among = none
      :rescan_order(order) | :rejection(order) => if edit order.set_aside is some(images) {
        page = copy order.page
        images.retain(image => not listed.has((page, image)))
        for image in images { listed.add((page, image)) }
      }
      else => {}
    }
  }

  volume
}

fn reopened(volume: Volume) -> Volume { upgraded(as_saved_earlier(volume)) }

fn renamed(take volume: Volume, last: PageNumber) -> Volume {
  corrected(volume, Layout { runs: [Run { name: "b", first: 1, last }] })
}

test "a choice that was saved without its page's images outlasts a rename" {
  var volume = scanned(plain_layout(2), scan("s", "1 1 1 2"))
  if each(false, true) { choose(edit volume, a(1), "s2") }

  choose(edit volume, a(1), "s1")
  expect renamed(reopened(volume), 2).collation.chosen_file(0) == "s1"
}

test "a saved order that didn't list an image for the second time outlasts a rename" {
  var volume = scanned(plain_layout(1), scan("s", "1"))
  order(edit volume, a(1))
  choose(edit volume, a(1), "s1")
  order(edit volume, a(1))
  expect renamed(reopened(volume), 1).collation.outcomes == [:wanted(:ordered)]
}

test "an image that an old correction brought back is set aside again, unless it has closed" {
  var volume = scanned(plain_layout(2), scan("s", "1 2"))
  spoiled = renamed(volume, 2).collation
  reject(edit volume, a(2))
  volume = renamed(volume, 2)
  volume.collation = spoiled
  volume.rescans.withdraw_all()

  now = reopened(volume)
  expect now.collation.outcomes == [:chosen(0), :wanted(:ordered)] and now.rescans.open.size == 1
  expect upgraded(now) == now

  // The store doesn't take that for the clerk's doing.
  var before = State()
  before.save("v", volume)
  var after = copy before, tx = saved_state.fake_tx("bo", today, Role.clerk.rank)
  report = Report { images: scan("r", "2") }
  _ = after.change("v", it => it.report_rescan(now.rescans.open[0].number, report, "bo", today))
  saved_state.run_rules(before, after, edit tx)
  expect tx.broken_rule is none and after.volume("v").collation.chosen_file(1) == "r1"

  volume.close("ann", today)
  expect upgraded(volume) == volume
}

test "filling in a saved history changes no page, even when it's worked through again" (
  booklet: Booklet,
  steps: List<Step>,
) {
  volume = after_steps(begun(booklet), steps.filter(step => step is not :correct(_)))
  now = reopened(volume)
  expect now.collation == volume.collation
  expect replay(booklet.layout().pages(), now.history, now.collation.images) == volume.collation
}

// ## Limits

test "a volume whose history is full can still be settled, cleared and closed" {
  var volume = scanned(plain_layout(2), scan("s", "1 9"))
  while volume.history.size < 10_000 { volume.take_step(:report([])) }

  for step in [Step.report([]), :order(0), :reject(0), :correct(Booklet { last: 3 })] {
    expect volume.take_step(step) fails error.Error { status: 409, .. }
  }

  lose(edit volume, a(2))
  expect volume.status() is :needs_archivist
  clear_doubts(edit volume)
  volume.close("ann", today)
}

test "a volume holds 20,000 images" {
  var volume = scanned(plain_layout(1), scan("s", "1? ".repeat(10_000)))
  volume.report_rescan(1, Report { images: scan("r", "1? ".repeat(10_000)) }, "bo", today)
  one_more = Report { images: scan("t", "1") }
  expect volume.report_rescan(2, one_more, "bo", today) fails error.Error { status: 409, .. }
}
