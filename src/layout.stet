// What an archivist says about a volume's numbering, and the pages that follow from it.
part proofs/layout

import error
import json { Json }

// These are well above any bound ledger, and keep one volume's work and storage bounded.
pub const max_pages = 5_000
const max_runs = 50
const max_exceptions = 500

pub type PageNumber = Int where 0 <= it <= 1_000_000
pub type PartName = Text where not it.is_blank() and it.char_count() <= 40
pub type Note = Text where not it.is_blank() and it.char_count() <= 200
type PageCount = Int where 1 <= it <= max_pages

// A part is a run or an insert. An insert's pages are counted from 1, but don't show that number.
pub data PageName is Json { part: PartName, number: PageNumber }

// Pages that are numbered one after another. A later run may use the same numbers again.
pub data Run is Json { name: PartName, first: PageNumber, last: PageNumber }

// Numbers in a run that are known to have no page.
pub data Gap is Json { run: PartName, first: PageNumber, last: PageNumber, note: Note? }

// Unnumbered pages that follow a numbered one, or with no `after`, come at the front.
pub data Insert is Json { name: PartName, after: PageName?, pages: PageCount = 1 }

type Runs = List<Run> where it.size <= max_runs
type Gaps = List<Gap> where it.size <= max_exceptions
type Inserts = List<Insert> where it.size <= max_exceptions

pub data Layout is Json { runs: Runs, gaps: Gaps = [], inserts: Inserts = [] }

pub data Page { name: PageName, is_inserted: Bool }

// The number that a clerk should see on the page.
pub fn Page.printed_number(self) -> Int? {
  if @is_inserted { none } else { @name.number }
}

// Returns the expected pages in the order that they're bound, or fails with 400.
pub fn Layout.pages(self) -> List<Page> {
  claim if succeeds { result == @expected_pages() }

  // No page is forgotten, so no volume can close without it.
  claim if succeeds { @leaves_out_nothing(result) }

  // Decisions and rescans find their pages by name.
  claim if succeeds { result.all_distinct(page => page.name) }

  @check_names()
  var numbered = List<Page>(), pages = List<Page>()
  for at, run in @runs {
    invariant numbered == numbered_pages(@runs[..at], @gaps)

    add_run(edit numbered, run, @gaps)
  }

  inserts = @inserts.group_by(insert => insert.after)
  for insert in @inserts {
    if insert.after is some(name) and not numbered.any(page => page.name == name) {
      fail invalid("an insert has to follow an expected page of a run")
    }
  }

  if inserts.get(none) is some(leading) { add_inserts(edit pages, leading) }
  for at, page in numbered {
    invariant pages == inserted_after(none, @inserts) + with_inserts(numbered[..at], @inserts)

    add_page(edit pages, page)
    if inserts.get(page.name) is some(following) { add_inserts(edit pages, following) }
  }

  if pages.is_empty() { fail invalid("a volume needs at least one page") }
  proof nothing_is_left_out(self)
  proof names_differ(self)
  pages
}

fn Layout.check_names(self) {
  claim if succeeds { parts_differ(@runs, @inserts) }

  names = @runs.map(run => run.name) + @inserts.map(insert => insert.name)
  if Set.of(names).size < names.size { fail invalid("each run and insert needs its own name") }
  if not @gaps.all(gap => @runs.any(run => run.name == gap.run)) {
    fail invalid("a gap has to name one of the runs")
  }
}

fn add_run(edit pages: List<Page>, run: Run, gaps: [Gap]) {
  claim if succeeds { pages == old pages + run_pages(run, gaps, run.last + 1) }

  if run.first > run.last { fail invalid("a run can't end before it begins") }

  own = gaps.filter(gap => gap.run == run.name).sorted_by(gap => gap.first)
  var next: Int = run.first
  for at, gap in own {
    invariant run.first <= next <= run.last + 1 and pages == old pages + run_pages(run, gaps, next)
    invariant every done in 0..at { own[done].last < next }

    if not (next <= gap.first <= gap.last <= run.last) {
      fail invalid("a gap has to be inside its run, and apart from the other gaps")
    }

    add_numbers(edit pages, run, next, gap.first)
    proof without_gap(run, gaps, next, gap.first)
    proof across_gap(run, gaps, gap, gap.last + 1)
    next = gap.last + 1
  }

  add_numbers(edit pages, run, next, run.last + 1)
  proof without_gap(run, gaps, next, run.last + 1)
}

fn add_numbers(edit pages: List<Page>, run: Run, first: Int, end: Int) {
  require 0 <= first and end <= 1_000_001
  claim if succeeds { pages == old pages + counted(run.name, false, first, end) }

  for number in first..end {
    add_page(edit pages, Page { name: PageName { part: run.name, number }, is_inserted: false })
  }
}

fn add_inserts(edit pages: List<Page>, inserts: [Insert]) {
  claim if succeeds { pages == old pages + inserted_pages(inserts) }

  for insert in inserts {
    spec before = pages
    for number in 1..insert.pages + 1 {
      invariant pages == before + counted(insert.name, true, 1, number)

      add_page(edit pages, Page { name: PageName { part: insert.name, number }, is_inserted: true })
    }
  }
}

fn add_page(edit pages: List<Page>, page: Page) {
  if pages.size >= max_pages { fail invalid("a volume has at most {max_pages} pages") }
  pages.push(page)
}

fn invalid(take reason: error.Sentence) -> error.Error {
  error.bad_request(reason, code: "bad_layout")
}

// ## What the pages have to be

// The front inserts come first. Then each run has its numbers in order, apart from those in a gap,
// and each of those pages is followed by its inserts, in the order that they're listed.
pub spec fn Layout.expected_pages(self) -> [Page] {
  inserted_after(none, @inserts) + with_inserts(numbered_pages(@runs, @gaps), @inserts)
}

spec fn numbered_pages(runs: [Run], gaps: [Gap]) -> [Page] {
  runs.flat_map(run => run_pages(run, gaps, run.last + 1))
}

// A run's pages that have a number below `end`.
spec fn run_pages(run: Run, gaps: [Gap], end: Int) -> [Page] {
  if not (run.first < end <= run.last + 1) { return [] }
  last = if is_in_gap(gaps, run, end - 1) { [] } else { counted(run.name, false, end - 1, end) }
  run_pages(run, gaps, end - 1) + last
}

spec fn is_in_gap(gaps: [Gap], run: Run, number: Int) -> Bool {
  any gap in gaps { gap.run == run.name and gap.first <= number <= gap.last }
}

spec fn with_inserts(numbered: [Page], inserts: [Insert]) -> [Page] {
  numbered.flat_map(page => [page] + inserted_after(page.name, inserts))
}

spec fn inserted_after(spot: PageName?, inserts: [Insert]) -> [Page] {
  inserted_pages(inserts.filter(insert => insert.after == spot))
}

spec fn inserted_pages(inserts: [Insert]) -> [Page] {
  inserts.flat_map(insert => counted(insert.name, true, 1, insert.pages + 1))
}

// A part's pages with the numbers `first..end`.
spec fn counted(part: PartName, is_inserted: Bool, first: Int, end: Int) -> [Page] {
  claim result.size == if 0 <= first < end <= 1_000_001 { end - first } else { 0 }
  claim every at, page in result {
    page.name.part == part and page.name.number == first + at and page.is_inserted == is_inserted
  }

  if not (0 <= first < end <= 1_000_001) { return [] }
  counted(part, is_inserted, first, end - 1)
    + [Page { name: PageName { part, number: end - 1 }, is_inserted }]
}

// Every number of every run has a page unless it's in a gap, and so has every page of every insert.
pub spec fn Layout.leaves_out_nothing(self, pages: [Page]) -> Bool {
  (every run in @runs {
    every number in run.first..=run.last {
      is_in_gap(@gaps, run, number) or has_page(pages, run.name, number)
    }
  })
    and every insert in @inserts {
      every number in 1..=insert.pages { has_page(pages, insert.name, number) }
    }
}

spec fn has_page(pages: [Page], part: PartName, number: Int) -> Bool {
  any page in pages { page.name.part == part and page.name.number == number }
}
