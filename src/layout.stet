// What an archivist says about a volume's numbering, and the pages that follow from it.
import error
import json { Json }

// These are well above any bound ledger, and keep one volume's work and storage bounded.
pub const max_pages = 5_000
const max_runs = 50
const max_exceptions = 500

pub type PageNumber = Int where 0 <= it <= 1_000_000
pub type PartName = Text where not it.is_blank() and it.char_count() <= 40
pub type Note = Text where not it.is_blank() and it.char_count() <= 200
type PageCount = Int where 1 <= it <= max_pages

// A part is a run or an insert. An insert's pages are counted from 1, but don't show that number.
pub data PageName is Json { part: PartName, number: PageNumber }

// Pages that are numbered one after another. A later run may use the same numbers again.
pub data Run is Json { name: PartName, first: PageNumber, last: PageNumber }

// Numbers in a run that are known to have no page.
pub data Gap is Json { run: PartName, first: PageNumber, last: PageNumber, note: Note? }

// Unnumbered pages that follow a numbered one, or with no `after`, come at the front.
pub data Insert is Json { name: PartName, after: PageName?, pages: PageCount = 1 }

type Runs = List<Run> where it.size <= max_runs
type Gaps = List<Gap> where it.size <= max_exceptions
type Inserts = List<Insert> where it.size <= max_exceptions

pub data Layout is Json { runs: Runs, gaps: Gaps = [], inserts: Inserts = [] }

pub data Page { name: PageName, is_inserted: Bool }

// The number that a clerk should see on the page.
pub fn Page.printed_number(self) -> Int? {
  if @is_inserted { none } else { @name.number }
}

// Returns the expected pages in the order that they're bound, or fails with 400.
pub fn Layout.pages(self) -> List<Page> {
  @check_names()
  var numbered = List<Page>(), pages = List<Page>()
  for run in @runs {
    add_run(edit numbered, run, @gaps.filter(gap => gap.run == run.name))
  }

  inserts = @inserts.group_by(insert => insert.after)
  for insert in @inserts {
    if insert.after is some(name) and not numbered.any(page => page.name == name) {
      fail invalid("an insert has to follow an expected page of a run")
    }
  }

  if inserts.get(none) is some(leading) { add_inserts(edit pages, leading) }
  for page in numbered {
    add_page(edit pages, page)
    if inserts.get(page.name) is some(following) { add_inserts(edit pages, following) }
  }

  if pages.is_empty() { fail invalid("a volume needs at least one page") }
  pages
}

fn Layout.check_names(self) {
  names = @runs.map(run => run.name) + @inserts.map(insert => insert.name)
  if Set.of(names).size < names.size { fail invalid("each run and insert needs its own name") }
  if not @gaps.all(gap => @runs.any(run => run.name == gap.run)) {
    fail invalid("a gap has to name one of the runs")
  }
}

fn add_run(edit pages: List<Page>, run: Run, gaps: [Gap]) {
  if run.first > run.last { fail invalid("a run can't end before it begins") }

  var next: Int = run.first
  for gap in gaps.sorted_by(gap => gap.first) {
    if not (next <= gap.first <= gap.last <= run.last) {
      fail invalid("a gap has to be inside its run, and apart from the other gaps")
    }

    for number in next..gap.first { add_page(edit pages, numbered_page(run, number)) }
    next = gap.last + 1
  }

  for number in next..=run.last { add_page(edit pages, numbered_page(run, number)) }
}

fn numbered_page(run: Run, number: PageNumber) -> Page {
  Page { name: PageName { part: run.name, number }, is_inserted: false }
}

fn add_inserts(edit pages: List<Page>, inserts: [Insert]) {
  for insert in inserts {
    for number in 1..=insert.pages {
      add_page(edit pages, Page { name: PageName { part: insert.name, number }, is_inserted: true })
    }
  }
}

fn add_page(edit pages: List<Page>, page: Page) {
  if pages.size >= max_pages { fail invalid("a volume has at most {max_pages} pages") }
  pages.push(page)
}

fn invalid(take reason: error.Sentence) -> error.Error {
  error.bad_request(reason, code: "bad_layout")
}
