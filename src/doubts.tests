// Doubts are raised through a volume, so that its history is the real one.
import error
import ./actions {
  choose, claimed, clear_doubts, corrected, find_nothing, lose, order, reject, rescan, scanned,
  today,
}
import ./collation { Image }
import ./findings
import ./layout { Insert, Note, Page, Run }
import ./reports { Report }
import ./rescans { Job }
import ./samples { Sketch, a, plain_layout, scan, with_gap, with_insert, x1 }
import ./volume { Description, Status, Volume }

// A volume's doubts, as in "a2=s3 a3~s5 s7 a4?torn".
fn shown(volume: Volume) -> Text {
  words = volume.doubts().map(doubt => match doubt {
    :number(it) => "{it.page.part}{it.page.number}={it.file}"
    :repeated(it) => "{it.page.part}{it.page.number}~{it.file}"
    :unplaced(it) => "{it.file}"
    :not_found(it) => "{it.page.part}{it.page.number}?{it.remark else ""}"
  })

  words.join(" ")
}

// ## Numbers

test "an illegible or unnumbered neighbor bears an image out, but not across an insert" {
  five = plain_layout(5)
  expect shown(scanned(five, scan("s", "2? 3"))) == ""
  expect shown(scanned(five, scan("s", "2 - 4"))) == ""
  expect shown(scanned(with_insert(five, 2), scan("s", "2 3"))) == "a2=s1 a3=s2"
}

test "the end of the pages only bears out the image at that end of the report" {
  expect shown(scanned(plain_layout(3), scan("s", "1 1 3 3"))) == "a1=s2"
  expect shown(scanned(plain_layout(3), scan("s", "3 1"))) == "a1=s2 a3=s1"
}

test "an image in another report is no neighbor" {
  var volume = scanned(plain_layout(5), scan("s", "5 2"))
  volume.report_rescan(2, Report { images: scan("r", "3") }, "bo", today)
  expect shown(volume) == "a2=s2 a5=s1"
}

test "a choice that moves a neighbor may raise a doubt, or end one" {
  var volume = scanned(plain_layout(6), scan("s", "2? 3 9 6 6?"))
  expect shown(volume) == "a6=s4 s3"
  choose(edit volume, a(1), "s1")
  expect shown(volume) == "a3=s2 a6=s4 s3"
  choose(edit volume, a(5), "s3")
  expect shown(volume) == "a3=s2"
}

test "a rescan's ends are where its job's neighbors are now" {
  var volume = scanned(with_gap(plain_layout(6), 2, 2), scan("s", "1 5 6"))
  rescan(edit volume, scan("r", "3"))
  expect shown(volume) == ""
  expect shown(corrected(volume, plain_layout(6))) == "a3=r1"
  expect shown(corrected(volume, with_gap(plain_layout(6), 4, 4))) == ""
}

type Page6 = Int where 1 <= it <= 6

test "wherever an archivist moves images, no unnumbered one goes unseen beside them" (
  is_hidden: [Bool; 6],
  moves: List<(Page6, Page6)>,
) {
  words = List.filled_by(6, at => if is_hidden[at] { "-" } else { "{at + 1}" })
  var volume = scanned(plain_layout(6), scan("s", words.join(" ")))
  for (from, to) in moves.first_items(4) {
    order(edit volume, a(from)) catch _ {}
    choose(edit volume, a(to), "s{from}") catch _ {}
  }

  // The service vouches for such an image only if it would still place it there.
  places = volume.collation.places
  for image, place in places {
    is_vouched_for = is_hidden[image]
      and place?.by_archivist == false
      and volume.collation.page_that_chose(image) is not none
      and not shown(volume).contains("=s{image + 1}")
    if is_vouched_for {
      expect every at in max(image - 1, 0)..min(image + 2, 6) { places[at]?.page == at }
    }
  }
}

// ## Pages that a clerk came back to

test "an image on no page doesn't part a retake from its first try, and an illegible one does" {
  expect shown(scanned(plain_layout(3), scan("s", "1 2 9 2 3"))) == "s3"
  expect shown(scanned(plain_layout(3), scan("s", "1 2 3? 2 3"))) == "a2~s4"
  expect shown(scanned(plain_layout(3), scan("s", "1 2 1 1? 1 2 3"))) == "a1~s5 a2~s6"
}

test "repeats come after numbers, and are found within one report" {
  var volume = scanned(plain_layout(5), scan("s", "4 5 4 9 5"))
  expect shown(volume) == "a4=s3 a4~s3 a5~s5 s4"
  rescan(edit volume, scan("r", "1 2 1 2 3"))
  expect shown(volume) == "a4=s3 a1~r3 a2~r4 a4~s3 a5~s5 s4"

  order(edit volume, a(4))
  rescan(edit volume, scan("t", "4"))
  expect shown(volume) == "a1~r3 a2~r4 a5~s5 s4"
}

type Month = Int where 2 <= it <= 6

test "a book is never complete while a month that wasn't registered hides another" (
  lengths: [Month; 3],
  has_third: Bool,
  is_retaken: [Bool; 6],
) {
  months = lengths[..if has_third { 3 } else { 2 }]
  var text = ""
  for length in months {
    for at in 0..length {
      text.add("{at + 1} ".repeat(if is_retaken[at] { 2 } else { 1 }))
    }
  }

  expect scanned(plain_layout(months.max() else 0), scan("s", text)).status() is :needs_archivist
}

// ## Pages that weren't found

test "the kinds come in order, and only an empty rescan leaves a page not found" {
  expect shown(scanned(plain_layout(2), [])) == ""

  var volume = scanned(plain_layout(5), scan("s", "9 3 8"))
  find_nothing(edit volume, "torn")
  expect shown(volume) == "a3=s2 s1 s3 a1?torn a2?torn"
  rescan(edit volume, scan("r", "7"))
  expect shown(volume) == "a3=s2 s1 s3 r1"
}

test "a page that a correction adds to a job's stretch hasn't been looked for" {
  var volume = scanned(with_gap(plain_layout(5), 3, 3), scan("s", "1 5"))
  find_nothing(edit volume, "torn")
  expect shown(corrected(volume, plain_layout(5))) == "a2?torn a4?torn"
}

test "a page is only not found while it's wanted" {
  var volume = scanned(with_insert(plain_layout(3), 1), scan("s", "1 - 3"))
  find_nothing(edit volume, "torn")
  expect shown(volume) == "s2 x1?torn a2?torn"
  expect shown(corrected(volume, plain_layout(3))) == ""
}

test "a rejected page hasn't been looked for, whatever came before its image" {
  var volume = scanned(with_insert(plain_layout(3), 1), scan("s", "1 - 3"))
  find_nothing(edit volume, "torn")
  volume = corrected(volume, plain_layout(3))
  reject(edit volume, a(2))
  expect shown(volume) == "" and volume.status() is :needs_rescans
}

test "an insert is not found only after the page that it followed, even within one job" {
  four = plain_layout(4)
  var volume = scanned(with_insert(with_insert(four, 2, name: "w"), 2), scan("s", "1 4"))
  find_nothing(edit volume, "torn")
  expect shown(corrected(volume, with_insert(four, 2))) == "a2?torn x1?torn a3?torn"
  expect shown(corrected(volume, with_insert(four, each(1, 3)))) == "a2?torn a3?torn"
  expect shown(corrected(volume, with_insert(with_gap(four, 2, 2), 1))) == "a3?torn"
}

test "an insert that's moved from a run that's dropped has to be looked for again" {
  run_b = Run { name: "b", first: 1, last: 1 }
  var volume = scanned(with_insert(plain_layout(1), 1), [])
  find_nothing(edit volume, "torn")
  front = Layout { runs: [run_b], inserts: [Insert { name: "x", after: none }] }
  expect shown(corrected(volume, front)) == ""
}

test "a rescan that was saved without saying which pages are inserts still has its spot" {
  four = plain_layout(4)
  var volume = scanned(with_insert(with_insert(four, 2, name: "w"), 2), scan("s", "1 4"))
  find_nothing(edit volume, "torn")
  after = each(1, 2, 3)
  volume = corrected(volume, with_insert(four, after))
  var history = copy volume.history
  for edit entry in history {
    if edit entry.event is :scan(saved) {
      if edit saved.landmarks is some(marks) { marks.are_inserted = none }
    }
  }

  doubts = open_doubts(volume.description.layout, volume.collation, history)
  expect doubts == volume.doubts() and doubts.size == if after == 2 { 3 } else { 2 }
}

test "an insert that's moved back is not found again, unless something was decided meanwhile" {
  (here, there) = (with_insert(plain_layout(2), 1), with_insert(plain_layout(2), 2))
  var volume = scanned(here, scan("s", "1 2"))
  find_nothing(edit volume, "here")
  volume = corrected(volume, there)
  find_nothing(edit volume, "there")
  expect shown(volume) == "x1?there" and shown(corrected(volume, here)) == "x1?here"

  lose(edit volume, x1)
  expect shown(corrected(volume, here)) == ""
}

test "a rescan that was saved without its job's pages counts for those between its neighbors" {
  var volume = scanned(plain_layout(4), scan("s", "1 4"))
  find_nothing(edit volume, "torn")
  is_rescanned = each(false, true)
  if is_rescanned { rescan(edit volume, scan("r", "2")) }
  var history = copy volume.history
  for edit entry in history {
    if edit entry.event is :scan(saved) { saved.landmarks = none }
  }

  doubts = open_doubts(volume.description.layout, volume.collation, history)
  expect doubts == volume.doubts() and doubts.size == if is_rescanned { 0 } else { 2 }
}

// ## Clearing

test "a number stays cleared for its file on its page, and on no other" {
  var volume = scanned(plain_layout(3), scan("s", "2"))
  clear_doubts(edit volume)
  renamed = corrected(volume, Layout { runs: [Run { name: "b", first: 1, last: 3 }] })
  expect shown(renamed) == "b2=s1" and shown(corrected(renamed, plain_layout(3))) == ""
}

test "an unplaced file stays cleared, but counts as usual while a correction places it" {
  var volume = scanned(plain_layout(1), scan("s", "1 3"))
  clear_doubts(edit volume)
  longer = corrected(volume, plain_layout(4))
  expect shown(longer) == "a3=s2" and shown(corrected(longer, plain_layout(1))) == ""
}

test "a doubt is named with its own remark or with none" {
  var volume = scanned(plain_layout(1), [])
  find_nothing(edit volume, "torn")
  remark: Note? = each(none, some("torn"), some("burnt"))
  doubt = Doubt.not_found(NotFoundDoubt { page: a(1), remark })
  clearing = Clearing { doubts: [doubt, doubt], note: "look again" }
  if remark == "burnt" {
    expect volume.clear(clearing, "ann", today) fails error.Error { status: 409, .. }
  } else {
    volume.clear(clearing, "ann", today)
    expect shown(volume) == ""
  }
}

// ## Against a slow model, which takes its own notes as the work is done

type Number = Int where 1 <= it <= 5
type Shots = List<(Number?, Bool)> where it.size <= 5

type Step =
  | rescan(u8, Shots)
  | find_nothing(u8)
  | choose(u8, u8)
  | lose(u8)
  | order(u8)
  | reject(u8)
  | clear(u8)
  | switch_layout

// A report's images are `start..end`, and were of `first_page..end_page` among `pages`.
data Batch { start: Int, end: Int, pages: List<Page>, first_page: Int, end_page: Int, scan: Scan }
data Search { page: PageName, after: PageName?, remark: Note }

type Model {
  volume: Volume,
  other_layout: Layout,
  batches: List<Batch> = [],
  searches: List<Search> = [],
  cleared: List<Doubt> = [],
}

fn pick<T: Copy>(items: [T], which: u8) -> T? {
  if items.is_empty() { none } else { items[which % items.size] }
}

fn Model.after_of(self, page: PageName) -> PageName? {
  @volume.description.layout.inserts.first_where(insert => insert.name == page.part)?.after
}

fn Model.report(edit self, job: Job?, shots: Shots) {
  start = @volume.collation.images.size
  images = List.filled_by(shots.size, at => Image {
    file: "{start + at}",
    number: shots[at].0,
    legible: shots[at].1,
  })

  pages = copy @volume.collation.pages
  remark = Note("remark {@volume.history.size}")
  if job is some(it) {
    @volume.report_rescan(it.number, Report { images, remark }, "bo", today)
    for page in pages[it.first..it.end] {
      if shots.is_empty() {
        @searches.push(Search { page: page.name, after: @after_of(page.name), remark })
      } else {
        @forget(page.name)
      }
    }
  } else {
    @volume.report_scan(Report { images, remark }, "bo", today)
  }

  some(:scan(saved)) = @volume.history.last()?.event else panic("a report is recorded")
  (first_page, end_page) = (job?.first else 0, job?.end else pages.size)
  @batches.push(Batch { start, end: start + shots.size, pages, first_page, end_page, scan: saved })
}

fn Model.forget(edit self, page: PageName) { @searches.retain(search => search.page != page) }

fn Model.take_step(edit self, step: Step) {
  names = @volume.collation.pages.map(page => page.name)
  match step {
    :rescan(job, shots) => @report(pick(@volume.rescans.open, job) else return, shots)
    :find_nothing(job) => @report(pick(@volume.rescans.open, job) else return, [])
    :choose(which, image) => {
      page = pick(names, which) else return
      file = pick(@volume.collation.images, image)?.file else return
      choose(edit @volume, page, file)
      @forget(page)
    }
    :lose(which) => {
      page = pick(names, which) else return
      lose(edit @volume, page)
      @forget(page)
    }
    :order(which) => {
      page = pick(names, which) else return
      order(edit @volume, page)
      @forget(page)
    }
    :reject(which) => {
      page = pick(names, which) else return
      of_images = @doubts().filter(doubt => doubt is not :not_found(_))
      reject(edit @volume, page)
      @forget(page)
      expect of_images.all(doubt => @doubts().has(doubt))
    }
    :clear(which) => {
      doubt = pick(@doubts(), which) else return
      @volume.clear(Clearing { doubts: [doubt], note: "looked" }, "ann", today) catch _ {
        panic("an open doubt can be cleared")
      }

      if doubt is :not_found(it) { @forget(it.page) } else { @cleared.push(doubt) }
    }
    :switch_layout => {
      layout = replace(edit @other_layout, copy @volume.description.layout)
      @volume.correct(Description { ..@volume.description, layout }, "ann", today)
    }
  }
}

// The pages of an image's report are put around its images, as if they'd been scanned too.
fn Model.is_borne_out(self, image: Int, page: Int) -> Bool {
  collation = @volume.collation
  batch = @batches.first_where(it => it.start <= image < it.end) else panic("it was reported")
  ends: (Int, Int)? = if batch.pages == collation.pages {
    (batch.first_page, batch.end_page)
  } else {
    stretch =
      PageIndex(collation.pages).stretch(batch.scan, collation.images[batch.start..batch.end])
    stretch.map(((first, end)) => (Int(first), Int(end)))
  }

  var row: List<Int?> = [ends.map(it => it.0 - 1)]
  for place in collation.places[batch.start..batch.end] { row.push(place.map(it => Int(it.page))) }
  row.push(ends.map(it => it.1))
  (follows, precedes) =
    (row[image - batch.start] == page - 1, row[image - batch.start + 2] == page + 1)
  if collation.images[image].number is not none { return follows or precedes }
  (follows or image == batch.start) and (precedes or image == batch.end - 1)
}

fn Model.is_repeated(self, image: Int, page: Int) -> Bool {
  collation = @volume.collation
  batch = @batches.first_where(it => it.start <= image < it.end) else panic("it was reported")
  any earlier in batch.start..image {
    collation.images[earlier].legible
      and collation.places[earlier]?.page == page
      and collation.places[earlier..image].any(place => place is some(it) and it.page != page)
  }
}

fn Model.doubts(self) -> List<Doubt> {
  collation = @volume.collation
  var doubts = List<Doubt>()
  for at, page in collation.pages {
    :chosen(image) = collation.outcomes[at] else continue
    file = collation.images[image].file
    is_ours = collation.places[image]?.by_archivist == false
    if is_ours and not @is_borne_out(image, at) {
      doubts.push(:number(NumberDoubt { page: page.name, file }))
    }
  }

  for at, page in collation.pages {
    :chosen(image) = collation.outcomes[at] else continue
    if collation.places[image]?.by_archivist == false and @is_repeated(image, at) {
      doubts.push(:repeated(RepeatedDoubt { page: page.name, file: collation.images[image].file }))
    }
  }

  for file in findings.unplaced(collation) { doubts.push(:unplaced(UnplacedDoubt { file })) }
  doubts.retain(doubt => not @cleared.has(doubt))
  for at, page in collation.pages {
    if collation.outcomes[at] is not :wanted(_) { continue }
    search = @searches.last_where(it => it.page == page.name and it.after == @after_of(page.name))
    if search is some(it) {
      doubts.push(:not_found(NotFoundDoubt { page: page.name, remark: it.remark }))
    }
  }

  doubts
}

fn Model.status(self) -> Status {
  doubts = @doubts()
  for at, page in @volume.collation.pages {
    is_not_found = doubts.any(doubt => doubt is :not_found(it) and it.page == page.name)
    if @volume.collation.outcomes[at] is :wanted(_) and not is_not_found { return :needs_rescans }
  }

  if doubts.is_empty() { :complete } else { :needs_archivist }
}

test "the doubts and the status are the model's, after every step" (
  one: Sketch,
  other: Sketch,
  first_scan: Shots,
  steps: List<Step>,
) {
  var model = Model { volume: claimed(one.layout()), other_layout: other.layout() }
  model.report(none, first_scan)
  for step in steps {
    model.take_step(step) catch _ {}  // Some decisions are refused.
    expect model.volume.doubts() == model.doubts()
    expect model.volume.status() == model.status()
  }
}
