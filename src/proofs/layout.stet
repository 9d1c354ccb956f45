// Lemmas for the claims on `Layout.pages`.
part of layout

// ## A run, a stretch at a time

proof fn without_gap(run: Run, gaps: [Gap], first: Int, end: Int) {
  require run.first <= first <= end <= run.last + 1
  require every number in first..end { not is_in_gap(gaps, run, number) }
  claim run_pages(run, gaps, end)
    == run_pages(run, gaps, first) + counted(run.name, false, first, end)

  if first < end { without_gap(run, gaps, first, end - 1) }
}

proof fn across_gap(run: Run, gaps: [Gap], gap: Gap, end: Int) {
  require gaps.has(gap) and gap.run == run.name
  require run.first <= gap.first <= end <= gap.last + 1 <= run.last + 1
  claim run_pages(run, gaps, end) == run_pages(run, gaps, gap.first)

  if gap.first < end { across_gap(run, gaps, gap, end - 1) }
}

// ## No page is left out

proof fn nothing_is_left_out(layout: Layout) {
  require every insert in layout.inserts {
    if insert.after is some(name) {
      numbered_pages(layout.runs, layout.gaps).any(page => page.name == name)
    }
  }

  claim layout.leaves_out_nothing(layout.expected_pages())

  (runs, gaps, inserts) = (layout.runs, layout.gaps, layout.inserts)
  prove every run in runs {
    every number in run.first..=run.last {
      is_in_gap(gaps, run, number) or has_page(layout.expected_pages(), run.name, number)
    }
  } by {
    if not is_in_gap(gaps, run, number) { has_numbered_page(layout, run, number) }
  }

  prove every insert in inserts {
    every number in 1..=insert.pages { has_page(layout.expected_pages(), insert.name, number) }
  } by {
    has_inserted_page(layout, insert, number)
  }
}

proof fn has_numbered_page(layout: Layout, run: Run, number: PageNumber) {
  require layout.runs.has(run) and run.first <= number <= run.last
  require not is_in_gap(layout.gaps, run, number)
  claim has_page(layout.expected_pages(), run.name, number)

  (runs, gaps, inserts) = (layout.runs, layout.gaps, layout.inserts)
  wanted = Page { name: PageName { part: run.name, number }, is_inserted: false }
  run_has(run, gaps, run.last + 1, number)
  piece_is_kept(
    numbered_pages(runs, gaps),
    page => [page] + inserted_after(page.name, inserts),
    wanted,
    wanted,
  )
}

proof fn has_inserted_page(layout: Layout, insert: Insert, number: PageNumber) {
  require layout.inserts.has(insert) and 1 <= number <= insert.pages
  require if insert.after is some(name) {
    numbered_pages(layout.runs, layout.gaps).any(page => page.name == name)
  }

  claim has_page(layout.expected_pages(), insert.name, number)

  (numbered, inserts) = (numbered_pages(layout.runs, layout.gaps), layout.inserts)
  wanted = Page { name: PageName { part: insert.name, number }, is_inserted: true }
  prove counted(insert.name, true, 1, insert.pages + 1)[number - 1] == wanted
  piece_is_kept(
    inserts.filter(it => it.after == insert.after),
    it => counted(it.name, true, 1, it.pages + 1),
    insert,
    wanted,
  )
  if numbered.first_where(page => page.name == insert.after) is some(anchor) {
    piece_is_kept(numbered, page => [page] + inserted_after(page.name, inserts), anchor, wanted)
  }
}

proof fn run_has(run: Run, gaps: [Gap], end: Int, number: PageNumber) {
  require run.first <= number < end <= run.last + 1 and not is_in_gap(gaps, run, number)
  claim run_pages(run, gaps, end)
    .has(Page { name: PageName { part: run.name, number }, is_inserted: false })

  if number < end - 1 { run_has(run, gaps, end - 1, number) }
}

proof fn piece_is_kept<T: Exact>(items: [T], piece: fn(T) -> [Page], item: T, page: Page) {
  require (any other in items { identical(other, item) }) and piece(item).has(page)
  claim items.flat_map(piece).has(page)

  if not identical(items[items.size - 1], item) {
    piece_is_kept(items[..items.size - 1], piece, item, page)
  }
}

// ## No two pages have the same name

spec fn parts_differ(runs: [Run], inserts: [Insert]) -> Bool {
  runs.all_distinct(run => run.name)
    and inserts.all_distinct(insert => insert.name)
    and every run in runs {
      every insert in inserts { run.name != insert.name }
    }
}

spec fn are_apart(some_pages: [Page], others: [Page]) -> Bool {
  every page in some_pages {
    every other in others { page.name != other.name }
  }
}

proof fn names_differ(layout: Layout) {
  require parts_differ(layout.runs, layout.inserts)
  claim layout.expected_pages().all_distinct(page => page.name)

  (numbered, inserts) = (numbered_pages(layout.runs, layout.gaps), layout.inserts)
  numbered_differ(layout.runs, layout.gaps)
  all_differ(numbered, inserts)
}

// For the induction, it also says that each page is one of `numbered`, or belongs to an insert
// that's at the front or follows one.
proof fn all_differ(numbered: [Page], inserts: [Insert]) {
  require numbered.all_distinct(page => page.name) and inserts.all_distinct(insert => insert.name)
  require every page in numbered {
    every insert in inserts { page.name.part != insert.name }
  }

  claim (inserted_after(none, inserts) + with_inserts(numbered, inserts)).all_distinct(
    page => page.name
  )
  claim every page in inserted_after(none, inserts) + with_inserts(numbered, inserts) {
    numbered.has(page) or any insert in inserts {
      insert.name == page.name.part
        and (insert.after is none or numbered.any(it => it.name == insert.after))
    }
  }

  if numbered.last() is some(last) {
    earlier = numbered[..numbered.size - 1]
    all_differ(earlier, inserts)
    inserted_differ(last.name, inserts)
    done = inserted_after(none, inserts) + with_inserts(earlier, inserts)
    following = inserted_after(last.name, inserts)
    prove are_apart(done, following)
  } else {
    inserted_differ(none, inserts)
  }
}

proof fn numbered_differ(runs: [Run], gaps: [Gap]) {
  require runs.all_distinct(run => run.name)
  claim numbered_pages(runs, gaps).all_distinct(page => page.name)
  claim every page in numbered_pages(runs, gaps) {
    any run in runs { run.name == page.name.part }
  }

  if runs.last() is some(last) {
    earlier = runs[..runs.size - 1]
    numbered_differ(earlier, gaps)
    run_differs(last, gaps, last.last + 1)
  }
}

proof fn run_differs(run: Run, gaps: [Gap], end: Int) {
  claim run_pages(run, gaps, end).all_distinct(page => page.name)
  claim every page in run_pages(run, gaps, end) {
    page.name.part == run.name and page.name.number < end
  }

  if run.first < end <= run.last + 1 { run_differs(run, gaps, end - 1) }
}

proof fn inserted_differ(spot: PageName?, inserts: [Insert]) {
  require inserts.all_distinct(insert => insert.name)
  claim inserted_after(spot, inserts).all_distinct(page => page.name)
  claim every page in inserted_after(spot, inserts) {
    any insert in inserts { insert.name == page.name.part and insert.after == spot }
  }

  if inserts.last() is some(last) {
    earlier = inserts[..inserts.size - 1]
    inserted_differ(spot, earlier)
  }
}
