import server/saved_state
import ./access { Role }
import ./layout { Gap, Insert, Page, PageNumber, Run }
import ./samples { Sketch, plain_layout, scan }
import ./state { State }

const today = Moment.epoch()

fn claimed(layout: Layout) -> Volume {
  var volume = Volume(Description { shelf_mark: "1", title: "Ledger", layout }, today)
  volume.lend("bo", today)
  volume
}

fn Volume.clear_doubts(edit self) {
  doubts = @doubts()
  if not doubts.is_empty() { @clear(Clearing { doubts, note: "looked" }, "ann", today) }
}

// ## A careless clerk, who is honest about the numbers

type Slip = fine | missed | repeated | blurred | number_hidden

// Fourteen pages. With `restarts`, the second run uses the first one's numbers.
fn book(restarts: Bool) -> Layout {
  first: PageNumber = if restarts { 1 } else { 9 }
  Layout {
    runs: [Run { name: "a", first: 1, last: 8 }, Run { name: "b", first, last: first + 4 }],
    gaps: [Gap { run: "a", first: 6, last: 6, note: none }],
    inserts: [Insert { name: "x", after: PageName { part: "a", number: 3 }, pages: 2 }],
  }
}

// The file's name begins with the page that it really shows.
fn picture(page: Page, attempt: Str) -> Image {
  number: PageNumber? = if page.is_inserted { none } else { page.name.number }
  Image { file: "{page.name.part}{page.name.number}/{attempt}", number, legible: true }
}

// Leaves out the repeat of an unnumbered page, which looks just like the next if that was missed.
fn careless_scan(pages: [Page], slips: [Slip]) -> List<Image> {
  var images = List<Image>()
  for at, page in pages {
    image = picture(page, "first")
    match slips[at] {
      :fine => images.push(image)
      :missed => {}
      :repeated => {
        images.push(image)
        if not page.is_inserted { images.push(picture(page, "again")) }
      }
      :blurred => images.push(Image { ..image, file: "blur {at}", legible: false })
      :number_hidden => images.push(Image { ..image, number: none })
    }
  }

  images
}

test "after one round of good rescans, every page has a legible image that really shows it" (
  slips: [Slip; 14],
  restarts: Bool,
) {
  var volume = claimed(book(restarts))
  pages = copy volume.collation.pages
  volume.report_scan(Report { images: careless_scan(pages, slips) }, "bo", today)
  for job in copy volume.rescans.open {
    images = pages[job.first..job.end].map(page => picture(page, "rescan"))
    volume.report_rescan(job.number, Report { images }, "bo", today)
  }

  volume.clear_doubts()
  volume.close("ann", today)
  for at, page in pages {
    file = volume.collation.chosen_file(at) else panic("nothing was noted as lost")
    expect file.starts_with("{page.name.part}{page.name.number}/")
  }
}

// ## Any series of steps

type Number = Int where 1 <= it <= 5
type Shots = List<(Number?, Bool)> where it.size <= 6

type Step =
  | report(Shots)
  | choose(Number, u8)
  | lose(Number)
  | order(Number)
  | reject(Number)
  | resize(Number)

fn Volume.take_step(edit self, step: Step) {
  match step {
    :report(shots) => {
      images = List.filled_by(shots.size, at => Image {
        file: "{@collation.images.size + at}",
        number: shots[at].0,
        legible: shots[at].1,
      })

      if @rescans.open.last() is some(job) {
        @report_rescan(job.number, Report { images }, "bo", today)
      } else {
        @report_scan(Report { images }, "bo", today)
      }
    }
    :choose(number, image) =>
      @choose(Choice { page: name(number), file: "{image % 8}" }, "ann", today)
    :lose(number) => @note_loss(note_on(number), "ann", today)
    :order(number) => @order_rescan(note_on(number), "ann", today)
    :reject(number) => @reject(note_on(number), "bo", today)
    :resize(last) =>
      @correct(Description { ..@description, layout: plain_layout(last) }, "ann", today)
  }
}

fn name(number: PageNumber) -> PageName { PageName { part: "a", number } }
fn note_on(number: PageNumber) -> PageNote { PageNote { page: name(number), note: "torn" } }

test "a mistaken correction can always be taken back" (steps: List<Step>, wrong: Number) {
  var volume = claimed(plain_layout(5))

  // Many steps are refused.
  for step in steps {
    volume.take_step(step) catch _ {}
  }

  before = copy volume
  volume.take_step(:resize(wrong))
  volume.correct(before.description, "ann", today)
  expect volume.collation == before.collation
}

test "so can one that changes the runs, gaps and inserts" (
  right: Sketch,
  wrong: Sketch,
  steps: List<Step>,
) {
  var volume = claimed(right.layout())
  for step in steps {
    volume.take_step(step) catch _ {}
  }

  before = copy volume
  volume.correct(Description { ..before.description, layout: wrong.layout() }, "ann", today)
  expect volume.collation.pages == wrong.layout().pages()
  volume.correct(before.description, "ann", today)
  expect volume.collation == before.collation
}

// ## Decisions among corrections

// Up to three numbered pages, and perhaps an insert, which is at the front if its spot is 0.
type Few = Int where 0 <= it <= 3
data Booklet { last: Few, spot: Few? }

fn Booklet.layout(self) -> Layout {
  last = max(@last, 1)
  spot = @spot else return plain_layout(last)
  after: PageName? = if spot == 0 { none } else { name(min(spot, last)) }
  Layout { ..plain_layout(last), inserts: [Insert { name: "x", after }] }
}

type Act = report(Shots) | choose(Few, u8) | lose(Few) | order(Few) | reject(Few) | correct(Booklet)

// Page 0 is the insert's.
fn booklet_page(number: Few) -> PageName {
  if number == 0 { PageName { part: "x", number: 1 } } else { name(number) }
}

fn Volume.act(edit self, act: Act) {
  note = Note("note {@history.size}")
  match act {
    :report(shots) => @take_step(:report(shots))
    :choose(page, image) =>
      @choose(Choice { page: booklet_page(page), file: "{image % 8}" }, "ann", today)
    :lose(page) => @note_loss(PageNote { page: booklet_page(page), note }, "ann", today)
    :order(page) => @order_rescan(PageNote { page: booklet_page(page), note }, "ann", today)
    :reject(page) => @reject(PageNote { page: booklet_page(page), note }, "bo", today)
    :correct(booklet) =>
      @correct(Description { ..@description, layout: booklet.layout() }, "ann", today)
  }
}

fn begun(booklet: Booklet) -> Volume {
  var volume = claimed(booklet.layout())
  volume.take_step(:report([(1, true), (none, true), (3, true)]))
  volume
}

test "an order or a rejection sets aside just its page's images, until one is chosen again" (
  booklet: Booklet,
  acts: List<Act>,
) {
  var volume = begun(booklet), set_aside = Set<Int>()
  for act in acts {
    volume.act(act) catch _ { continue }
    collation = volume.collation
    for image, place in collation.places {
      page = place?.page else continue
      on = collation.pages[page].name
      is_chosen = collation.outcomes[page] == :chosen(image)
      if act is :order(number) | :reject(number) and booklet_page(number) == on {
        set_aside.add(image)
      }

      if act is :choose(number, _) and booklet_page(number) == on and is_chosen {
        _ = set_aside.swap_remove(image)
      }

      if set_aside.has(image) {
        expect not is_chosen
      } else if collation.images[image].legible {
        expect collation.outcomes[page] is :chosen(_)
      }
    }
  }
}

test "after any decisions and corrections, one more correction can be taken back" (
  booklet: Booklet,
  acts: List<Act>,
  wrong: Booklet,
) {
  var volume = begun(booklet)
  for act in acts {
    volume.act(act) catch _ {}
  }

  before = copy volume
  volume.act(:correct(wrong))
  volume.correct(before.description, "ann", today)
  expect volume.collation == before.collation
}

test "under any layout, a rejection spares other pictures' pages, and those an archivist settled" (
  booklet: Booklet,
  acts: List<Act>,
  other: Booklet,
) {
  var volume = begun(booklet)
  for act in acts {
    volume.act(act) catch _ { continue }
    :reject(number) = act else continue
    (history, images) = (volume.history, volume.collation.images)
    before = replay(other.layout().pages(), history[..history.size - 1], images)
    after = replay(other.layout().pages(), history, images)
    rejected = volume.collation.images_on(
      volume.collation.find_page(booklet_page(number)) else panic("it was rejected")
    )
    for at, page in before.pages {
      has_picture = before.chosen_image(at) is some(image) and rejected.has(image)
      if (page.name != booklet_page(number) and not has_picture) or before.is_decided(at) {
        expect after.outcomes[at] == before.outcomes[at]
      }
    }
  }
}

// ## File names

fn report_of(files: [Str]) -> Report {
  Report { images: files.map(file => Image { file, number: none, legible: true }) }
}

test "names that differ only in case are refused, in any alphabet" {
  (one, other) = each(("a.tif", "a.TIF"), ("é", "É"), ("ж", "Ж"), ("ς", "Σ"), ("账ａ", "账Ａ"))
  var volume = claimed(plain_layout(5))
  expect volume.report_scan(report_of([one, other]), "bo", today) fails error.Error {
    status: 409,
    ..,
  }

  volume.report_scan(report_of([other]), "bo", today)
  expect volume.report_rescan(1, report_of([one]), "bo", today) fails error.Error {
    status: 409,
    ..,
  }
}

test "nothing else makes two names the same" {
  files: List<Str> = ["a", "./a", "a ", "a.", "ａ", "á", "a\u{301}", "ss", "ß"]
  var volume = claimed(plain_layout(5))
  volume.report_scan(report_of(files), "bo", today)
  expect volume.collation.images == report_of(files).images
}

test "a volume that was saved with clashing names can be finished" {
  var volume = claimed(plain_layout(3))
  volume.report_scan(report_of(["a", "b"]), "bo", today)
  volume.collation = replay(volume.collation.pages, volume.history, report_of(["a", "A"]).images)

  volume.choose(Choice { page: name(1), file: "A" }, "ann", today)
  volume.choose(Choice { page: name(2), file: "a" }, "ann", today)
  volume.take_step(:report([(3, true)]))
  volume.take_step(:resize(2))
  volume.clear_doubts()
  volume.close("ann", today)
  expect volume.collation.chosen_file(0) == "A" and volume.collation.chosen_file(1) == "a"
}

// ## Old volumes

test "a volume that closed before there were doubts has none" {
  var volume = claimed(plain_layout(1))
  volume.report_scan(Report { images: scan("s", "1 9") }, "bo", today)
  volume.stage = :closed
  expect volume.doubts() == [] and volume.status() is :closed
}

// Takes out what an earlier release didn't record.
fn as_saved_earlier(take volume: Volume) -> Volume {
  var listed = Set<(PageName, Size)>()
  for edit entry in volume.history {
    match edit entry.event {
      :choice(choice) => choice.among = none
      :rescan_order(order) | :rejection(order) => if edit order.set_aside is some(images) {
        page = copy order.page
        images.retain(image => not listed.has((page, image)))
        for image in images { listed.add((page, image)) }
      }
      else => {}
    }
  }

  volume
}

fn reopened(volume: Volume) -> Volume {
  saved = as_saved_earlier(volume)
  caught_up(saved) else saved
}

fn renamed(take volume: Volume, last: PageNumber) -> Volume {
  layout = Layout { runs: [Run { name: "b", first: 1, last }] }
  volume.correct(Description { ..volume.description, layout }, "ann", today)
  volume
}

fn scanned(last: PageNumber, text: Str) -> Volume {
  var volume = claimed(plain_layout(last))
  volume.report_scan(Report { images: scan("s", text) }, "bo", today)
  volume
}

test "a choice that was saved without its page's images outlasts a rename" {
  var volume = scanned(2, "1 1 1 2")
  if each(false, true) {
    volume.choose(Choice { page: name(1), file: "s2" }, "ann", today)
  }

  volume.choose(Choice { page: name(1), file: "s1" }, "ann", today)
  expect renamed(reopened(volume), 2).collation.chosen_file(0) == "s1"
}

test "so does a saved order that didn't list a picture for the second time" {
  var volume = scanned(1, "1")
  volume.take_step(:order(1))
  volume.choose(Choice { page: name(1), file: "s1" }, "ann", today)
  volume.take_step(:order(1))
  expect renamed(reopened(volume), 1).collation.outcomes == [:wanted(:ordered)]
}

test "a picture that an earlier release brought back is set aside again, unless it has closed" {
  var volume = scanned(2, "1 2")
  spoiled = renamed(volume, 2).collation
  volume.take_step(:reject(2))
  volume = renamed(volume, 2)
  volume.collation = spoiled
  volume.rescans.withdraw_all()

  now = reopened(volume)
  expect now.collation.outcomes == [:chosen(0), :wanted(:ordered)] and now.rescans.open.size == 1
  expect caught_up(now) is none

  // The store doesn't take that for the clerk's doing.
  var before = State()
  before.save("v", volume)
  var after = copy before, tx = saved_state.fake_tx("bo", today, Role.clerk.rank)
  report = Report { images: scan("r", "2") }
  _ = after.change("v", it => it.report_rescan(now.rescans.open[0].number, report, "bo", today))
  saved_state.run_rules(before, after, edit tx)
  expect tx.broken_rule is none and after.volume("v").collation.chosen_file(1) == "r1"

  volume.close("ann", today)
  expect caught_up(volume) is none
}

test "filling in a saved history changes no page, even when it's worked through again" (
  booklet: Booklet,
  acts: List<Act>,
) {
  var volume = begun(booklet)
  for act in acts {
    if act is not :correct(_) {
      volume.act(act) catch _ {}
    }
  }

  now = reopened(volume)
  expect now.collation == volume.collation
  expect replay(booklet.layout().pages(), now.history, now.collation.images) == volume.collation
}

// ## Limits

test "a volume whose history is full can still be settled, cleared and closed" {
  var volume = claimed(plain_layout(2))
  volume.report_scan(Report { images: scan("s", "1 9") }, "bo", today)
  while volume.history.size < 10_000 { volume.take_step(:report([])) }

  for step in [Step.report([]), :order(1), :reject(1), :resize(3)] {
    expect volume.take_step(step) fails error.Error { status: 409, .. }
  }

  volume.take_step(:lose(2))
  expect volume.status() is :needs_archivist
  volume.clear_doubts()
  volume.close("ann", today)
}

test "a volume holds 20,000 images" {
  var volume = claimed(plain_layout(1))
  volume.report_scan(Report { images: scan("s", "1? ".repeat(10_000)) }, "bo", today)
  volume.report_rescan(1, Report { images: scan("r", "1? ".repeat(10_000)) }, "bo", today)
  one_more = Report { images: scan("t", "1") }
  expect volume.report_rescan(2, one_more, "bo", today) fails error.Error { status: 409, .. }
}
