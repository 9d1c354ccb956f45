// A bound volume, from its registration until it's closed.
part upgrade

import error
import json { Json }
import server/store
import ./choices { choices_record_images, has_standing_choice }
import ./collation { Collation, keeps_images }
import ./decisions { changes_only, decisions_are_recorded, outcome_of, settles_only, spot_of }
import ./doubts {
  after_clearing, after_rejection, after_report, are_all_open, ends_just, is_cleared,
  keeps_image_doubts, open_doubts,
}
import ./history {
  Choice, Clearing, Doubt, Entry, Event, Loss, PageFile, PageNote, Scan, UnplacedDoubt, image_count,
  is_ever_chosen,
}
import ./layout { Layout, Note, PageName, max_pages }
import ./orders {
  SetAside, follows_orders, lies_aside, order_for, revives_no_image, sets_aside_just,
}
import ./placements { placements_are_sure, stays_sure }
import ./replay { replay }
import ./reports { Report, overwrites_nothing }
import ./rescans { Rescans, is_plan }
import ./stretch { are_landmarks, landmarks }

// A volume is saved as one row, so its size is limited.
const max_images = 4 * max_pages
const max_history = 2 * max_pages

pub type ShelfMark = Text where not it.is_blank() and it.char_count() <= 60
pub type Title = Text where not it.is_blank() and it.char_count() <= 200

// What an archivist registers.
pub data Description is Json { shelf_mark: ShelfMark, title: Title, layout: Layout }

pub type Stage = registered | scanned | closed

pub type Volume {
  pub readonly description: Description,
  pub readonly collation: Collation,
  pub readonly rescans: Rescans = Rescans(),
  pub readonly history: List<Entry> = [],
  pub readonly stage: Stage = :registered,

  // A volume is one physical book, so one claim covers its first scan and its rescans.
  pub readonly holder: Text? = none,
  pub readonly moved_at: Moment,  // when it was last registered, claimed or returned
}
  claim if @stage is :closed { @is_accounted_for() }

  // A closed volume never changes.
  claim every pub method {
    if old @stage is :closed { identical(self, old self) }
  }

  // No volume closes while it has a doubt. This isn't claimed of every closed volume, since some
  // closed before there were doubts (see old_data.stet).
  claim every pub method {
    if @stage is :closed { (old self).doubts().is_empty() }
  }

  // No image is ever deleted or altered.
  claim every method { keeps_images((old self).collation, @collation) }

  // No page is forgotten, or given out twice.
  claim every pub method {
    if (old self).has_right_jobs() { @has_right_jobs() }
  }

  // Its pages are always those of the layout that it shows.
  claim every pub method {
    if (old self).has_registered_pages() { @has_registered_pages() }
  }

  // It has no image until its first scan.
  claim every pub method {
    if (old self).has_right_stage() { @has_right_stage() }
  }

  // No file name is used twice.
  claim every pub method {
    if (old self).has_distinct_files() { @has_distinct_files() }
  }

  // No new file could overwrite another, even if the earlier ones clash (see old_data.stet).
  claim every pub method {
    overwrites_nothing(@collation.images, (old self).collation.images.size)
  }

  // No unnumbered image is on a page that was guessed, whatever has been rescanned or corrected.
  // Nor has a rescan been left behind by the images that its job lay between.
  claim every pub method {
    if placements_are_sure((old self).collation, (old self).history) {
      placements_are_sure(@collation, @history)
    }
  }

  // Each note of loss, and each image that an archivist placed, has its entry in the history.
  claim every pub method {
    if decisions_are_recorded((old self).collation, (old self).history) {
      decisions_are_recorded(@collation, @history)
    }
  }

  // No page goes without its legible image, unless an order set that image aside. And one that's
  // set aside is no page's image, until an archivist chooses it.
  claim every pub method {
    if follows_orders((old self).collation, (old self).history)
        and (old self).has_distinct_files() {
      follows_orders(@collation, @history)
    }
  }

  // No page is called missed or illegible unless its images say so.
  claim every pub method {
    if (old self).collation.has_true_lacks() { @collation.has_true_lacks() }
  }

  // Each choice records the images that it was made among.
  claim every pub method {
    if choices_record_images((old self).history) { choices_record_images(@history) }
  }

pub Volume is store.Row

// Every expected page has its one chosen image, or a note of loss.
spec fn Volume.is_accounted_for(self) -> Bool {
  every outcome in @collation.outcomes { outcome is :chosen(_) | :lost(_) }
}

spec fn Volume.has_right_stage(self) -> Bool {
  @stage is not :registered or @collation.images.is_empty()
}

spec fn Volume.has_right_jobs(self) -> Bool {
  if @stage is :registered {
    @rescans.open.is_empty()
  } else {
    is_plan(@rescans.open, @collation.outcomes)
  }
}

pub spec fn Volume.has_registered_pages(self) -> Bool {
  @collation.pages == @description.layout.expected_pages()
    and @description.layout.leaves_out_nothing(@collation.pages)
    and @collation.pages.all_distinct(page => page.name)
}

pub spec fn Volume.has_distinct_files(self) -> Bool {
  @collation.images.all_distinct(image => image.file)
}

// All that a new volume has and every method keeps. `State.rules` claims it of each stored volume.
pub spec fn Volume.is_sound(self) -> Bool {
  @has_registered_pages()
    and @has_distinct_files()
    and overwrites_nothing(@collation.images, 0)
    and @has_right_stage()
    and @has_right_jobs()
    and placements_are_sure(@collation, @history)
    and decisions_are_recorded(@collation, @history)
    and follows_orders(@collation, @history)
    and @collation.has_true_lacks()
    and choices_record_images(@history)
}

pub fn Volume.new(description: Description, now: Moment) -> Volume {
  claim if succeeds { result.description == description and result.is_sound() }

  Volume { description, collation: Collation(description.layout.pages()), moved_at: now }
}

// A volume that closed before there were doubts has none either (see old_data.stet).
pub fn Volume.doubts(self) -> List<Doubt> {
  if @stage is :closed { [] } else { open_doubts(@description.layout, @collation, @history) }
}

// Going from `was` to `now` ends no doubt about a number, a repeat or an unplaced image.
spec fn ends_no_image_doubt(was: Volume, now: Volume) -> Bool {
  if was.doubts() returns before and now.doubts() returns after {
    keeps_image_doubts(before, after)
  }
}

pub type Status = needs_scan | needs_rescans | complete | closed | needs_archivist

pub fn Status.needs_clerk(self) -> Bool { self is :needs_scan | :needs_rescans }

pub fn Volume.status(self) -> Status {
  claim (result is :complete)
    == (@stage is :scanned and @is_accounted_for() and @doubts().is_empty())

  match @stage {
    :registered => :needs_scan
    :scanned => {
      doubts = @doubts()
      if @collation.wanted_count() > doubts.count(doubt => doubt is :not_found(_)) {
        :needs_rescans
      } else if doubts.is_empty() {
        :complete
      } else {
        :needs_archivist
      }
    }
    :closed => :closed
  }
}

// ## Claiming

pub fn Volume.lend(edit self, clerk: Str, now: Moment) {
  claim if succeeds { @holder == clerk }
  claim if old @holder is some(holder) { @holder == holder }
  claim @doubts() == (old self).doubts()

  @check_open()
  if @holder == clerk { return }
  if @holder is not none {
    fail error.conflict("another clerk has this volume", code: "claimed")
  }

  if not @status().needs_clerk() {
    fail error.conflict("this volume has nothing left to scan", code: "nothing_to_scan")
  }

  @holder = clerk
  @moved_at = now
}

pub fn Volume.shelve(edit self, now: Moment) {
  claim @doubts() == (old self).doubts()

  @check_open()
  if @holder is none { return }
  @holder = none
  @moved_at = now
}

pub fn Volume.check_holder(self, clerk: Str) {
  if @holder != clerk {
    fail error.forbidden("you haven't claimed this volume", code: "not_yours")
  }
}

// ## Scanning

pub fn Volume.report_scan(edit self, report: Report, clerk: Str, now: Moment) {
  claim if succeeds {
    old @holder == clerk and @collation.images == old @collation.images + report.images
  }

  claim if (old self).is_sound() { ends_no_image_doubt(old self, self) }

  @check_report(report, clerk)
  if @stage is not :registered {
    fail error.conflict("this volume has had its first scan", code: "already_scanned")
  }

  @splice(report, none, 0, @collation.pages.size, clerk, now)
}

// Any of the job's pages that still want an image afterward get a new job.
pub fn Volume.report_rescan(edit self, number: Int, report: Report, clerk: Str, now: Moment) {
  claim if succeeds {
    old @holder == clerk and @collation.images == old @collation.images + report.images
  }

  // A rescan affects no page outside its own job.
  claim @collation.pages == old @collation.pages
  claim every page in 0..@collation.pages.size {
    @collation.outcomes[page] == (old @collation.outcomes)[page]
      or (old @rescans.open).any(job => job.number == number and job.first <= page < job.end)
  }

  // So it replaces no chosen image and no note of loss.
  claim if (old self).has_right_jobs() {
    every page in 0..@collation.pages.size {
      @collation.outcomes[page] == (old @collation.outcomes)[page]
        or (old @collation.outcomes)[page] is :wanted(_)
    }
  }

  claim if (old self).is_sound() { ends_no_image_doubt(old self, self) }

  @check_report(report, clerk)
  job = @rescans.finish(number)
    else fail error.conflict("this volume has no open job with that number", code: "job_not_open")
  @splice(report, number, job.first, job.end, clerk, now)
}

fn Volume.splice(
  edit self,
  report: Report,
  job: Int?,
  first: Size,
  end: Size,
  clerk: Str,
  now: Moment,
) {
  claim if placements_are_sure((old self).collation, (old self).history) {
    placements_are_sure(@collation, @history)
  }

  claim if decisions_are_recorded((old self).collation, (old self).history) {
    decisions_are_recorded(@collation, @history)
  }

  claim if follows_orders((old self).collation, (old self).history) {
    follows_orders(@collation, @history)
  }

  claim if (old self).collation.has_true_lacks() { @collation.has_true_lacks() }

  claim if image_count(old @history) == (old @collation.images).size
      and every page in first..min(end, (old @collation.outcomes).size) {
        (old @collation.outcomes)[page] is not :chosen(_)
      } {
    ends_no_image_doubt(old self, self)
  }

  // The history has the neighbors and the landmarks by which a correction finds these pages again.
  claim @history.last()?.event is some(:scan(saved))
    and saved.after == @collation.pages.get(first - 1)?.name
    and saved.before == @collation.pages.get(end)?.name
    and saved.after_image == (old @collation).image_to_go_by(first - 1)
    and saved.before_image == (old @collation).image_to_go_by(end)
    and (job is none
      or (saved.landmarks is some(marks) and are_landmarks(marks, @collation.pages, first, end)))

  scan = Scan {
    job,
    after: @collation.name_at(first - 1),
    before: @collation.name_at(end),
    images: report.images.size,
    remark: report.remark,
    landmarks: if job is none { none } else { landmarks(@collation.pages, first, end) },
    after_image: @collation.image_to_go_by(first - 1),
    before_image: @collation.image_to_go_by(end),
  }

  spec was = @collation
  @collation.splice(report.images, first, end)
  proof stays_sure(was, @collation, @history, was.images.size)
  @stage = :scanned
  @record(:scan(scan), clerk, now)
  proof after_report(@description.layout, was, @collation, old @history, @history)
}

fn Volume.check_report(self, report: Report, clerk: Str) {
  claim if succeeds { @stage is not :closed and @holder == clerk }
  claim if succeeds {
    overwrites_nothing(@collation.images + report.images, @collation.images.size)
  }

  claim if succeeds and @has_distinct_files() {
    (@collation.images + report.images).all_distinct(image => image.file)
  }

  @check_open()
  @check_holder(clerk)
  if @collation.images.size + report.images.size > max_images or @is_full() { fail volume_full() }
  report.check_runs(@description.layout)
  report.check_files(@collation.images)
}

// The volume's clerk may order a rescan too, unless an archivist has settled the page.
pub fn Volume.reject(edit self, rejection: PageNote, clerk: Str, now: Moment) {
  claim if fails { identical(self, old self) }
  claim if succeeds {
    old @holder == clerk
      and outcome_of(old @collation, rejection.page) is some(:chosen(image))
      and (old @collation.places)[image]?.by_archivist == false
  }

  // It deletes and moves no image, and changes no other page.
  claim @collation.images == old @collation.images and @collation.places == old @collation.places
  claim if succeeds {
    changes_only(old @collation, @collation, rejection.page)
      and outcome_of(@collation, rejection.page) == :wanted(:ordered)
  }

  claim if succeeds and (old self).is_sound() {
    sets_aside_just(rejection.page, @collation, old @history, @history)
  }

  // Nor does it set aside an image that an archivist chose earlier, for any page.
  claim every image, seen in @collation.images {
    if is_ever_chosen(old @history, seen.file) and lies_aside(@collation, @history, image) {
      lies_aside(@collation, old @history, image)
    }
  }

  claim if (old self).is_sound() { ends_no_image_doubt(old self, self) }

  @check_open()
  @check_holder(clerk)
  page = @page_to_rescan(rejection.page)

  // A correction can leave an image here that an archivist chose, perhaps under another name.
  if has_standing_choice(@collation, page, @history) or @collation.is_decided(page) {
    fail error.conflict("an archivist has settled that page", code: "archivist_decided")
  }

  // Setting an image aside would end a doubt about it, which is for an archivist to do.
  if @doubts().any(doubt => doubt.is_about_image_of(rejection.page)) {
    fail error.conflict("an archivist has yet to check that picture's number", code: "doubts_open")
  }

  order = order_for(@collation, page, rejection.note, @history)
  @collation.order_rescan(page)
  @record(:rejection(order), clerk, now)
  proof after_rejection(
    @description.layout,
    old @collation,
    @collation,
    old @history,
    @history,
    page,
  )
}

// ## An archivist's decisions

// Any of the volume's images may be chosen, even an illegible one that's the best there can be.
pub fn Volume.choose(edit self, choice: PageFile, archivist: Str, now: Moment) {
  claim if succeeds {
    settles_only(old @collation, @collation, choice.page)
      and outcome_of(@collation, choice.page) is some(:chosen(chosen))
      and @collation.images[chosen].file == choice.file
  }

  page = @page_to_decide(choice.page)
  image = @collation.find_image(choice.file)
    else fail error.bad_request("this volume has no such image", code: "unknown_image")
  if @collation.page_that_chose(image) is some(other) and other != page {
    fail error.conflict("that image is the chosen one for another page", code: "image_in_use")
  }

  among = choices.to_record(@collation.images_on(page), image)
  spec was = @collation
  @collation.choose(page, image)
  proof stays_sure(was, @collation, @history, was.images.size)
  @record(:choice(Choice { page: choice.page, file: choice.file, among }), archivist, now)
}

pub fn Volume.note_loss(edit self, loss: PageNote, archivist: Str, now: Moment) {
  claim if succeeds {
    changes_only(old @collation, @collation, loss.page)
      and outcome_of(@collation, loss.page) == :lost(loss.note)
  }

  // No new note is one that `old_data.holds_anywhere`.
  claim if succeeds {
    @history.last()?.event is some(:loss(saved)) and saved.spot is not none
  }

  page = @page_to_decide(loss.page)
  if @collation.outcomes[page] is :chosen(_) {
    fail error.conflict("that page has a chosen image", code: "page_has_image")
  }

  @collation.note_loss(page, loss.note)
  spot = spot_of(@collation.pages, page)
  @record(:loss(Loss { page: loss.page, note: loss.note, spot }), archivist, now)
}

// Sets aside a page's chosen image or its note of loss, so that it gets a rescan job.
pub fn Volume.order_rescan(edit self, request: PageNote, archivist: Str, now: Moment) {
  claim if succeeds {
    changes_only(old @collation, @collation, request.page)
      and outcome_of(@collation, request.page) == :wanted(:ordered)
  }

  claim if succeeds and (old self).is_sound() {
    sets_aside_just(request.page, @collation, old @history, @history)
  }

  page = @page_to_rescan(request.page)
  order = order_for(@collation, page, request.note, @history)
  @collation.order_rescan(page)
  @record(:rescan_order(order), archivist, now)
}

fn Volume.page_to_rescan(self, name: PageName) -> Size {
  page = @page_to_decide(name)
  if @collation.outcomes[page] is :wanted(_) {
    fail error.conflict("that page already has a rescan job", code: "already_wanted")
  }

  page
}

fn Volume.page_to_decide(self, name: PageName) -> Size {
  @check_open()
  if @stage is :registered {
    fail error.conflict("this volume hasn't been scanned", code: "not_scanned")
  }

  page = @collation.find_page(name)
    else fail error.bad_request("this volume has no such page", code: "unknown_page")

  // A page that wants an image can always be settled, so that a full volume can still be closed.
  if @is_full() and @collation.outcomes[page] is not :wanted(_) { fail volume_full() }
  page
}

// This is allowed even when the history is full, so that a full volume can still be closed.
pub fn Volume.clear(edit self, clearing: Clearing, archivist: Str, now: Moment) {
  claim succeeds
    == (old @stage is not :closed and are_all_open(clearing.doubts, (old self).doubts()))

  // It ends just the doubts that it names, and raises none.
  claim if succeeds and @doubts() returns after {
    ends_just(clearing.doubts, (old self).doubts(), after)
  }

  // It changes no page, image or job.
  claim identical(self, Volume { ..old self, history: @history })
  claim if succeeds {
    @history == old @history + [Entry { by: archivist, at: now, event: :clearing(clearing) }]
  } else {
    @history == old @history
  }

  @check_open()
  doubts = @doubts()
  open = Set.of(doubts + doubts.map(doubt => doubt.without_remark()))
  if clearing.doubts.find_where(doubt => not open.has(doubt)) is some(at) {
    fail error.conflict("doubts[{at}] isn't an open doubt of this volume", code: "no_such_doubt")
  }

  @history.push(Entry { by: archivist, at: now, event: :clearing(clearing) })
  proof after_clearing(@description.layout, @collation, old @history, @history, clearing)
}

// Scanning often shows that the layout was wrong, as when a clerk finds an insert that nobody knew
// of. The scans are then aligned again, so that none has to be repeated.
pub fn Volume.correct(edit self, description: Description, archivist: Str, now: Moment) {
  claim if succeeds { @description == description and @has_registered_pages() }

  @check_open()
  if @is_full() { fail volume_full() }

  pages = description.layout.pages()
  if pages != @collation.pages {
    @collation = replay(pages, @history, @collation.images)
    @rescans.withdraw_all()
  }

  @description = description
  @record(:correction, archivist, now)
}

// ## Closing

pub fn Volume.close(edit self, archivist: Str, now: Moment) {
  claim succeeds
    == (old @stage is not :closed
      and (old self).is_accounted_for()
      and (old self).doubts().is_empty())
  claim if succeeds { @stage is :closed and @collation == old @collation }

  // No image is left off every page unless a clearing names it.
  claim if succeeds {
    every at, image in @collation.images {
      @collation.places[at] is not none
        or is_cleared(@history, :unplaced(UnplacedDoubt { file: image.file }))
    }
  }

  @check_open()
  wanted = @collation.wanted_count()
  if wanted > 0 {
    fail error.conflict(
      "pages with neither an image nor a note of loss: {wanted}",
      code: "pages_wanted",
    )
  }

  doubts = @doubts().size
  if doubts > 0 {
    fail error.conflict("doubts that an archivist has yet to settle: {doubts}", code: "doubts_open")
  }

  @shelve(now)
  @record(:closing, archivist, now)
  @stage = :closed
}

fn Volume.check_open(self) {
  if @stage is :closed { fail error.conflict("this volume is closed", code: "closed") }
}

// ## Keeping the record

// Call this after changing the collation.
fn Volume.record(edit self, take event: Event, by: Str, at: Moment) {
  @history.push(Entry { by, at, event })
  if @stage is not :registered { @rescans.update(@collation.outcomes) }
}

fn Volume.is_full(self) -> Bool { @history.size >= max_history }

fn volume_full() -> error.Error {
  error.conflict("this volume's record has no room for that", code: "volume_full")
}
