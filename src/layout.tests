import ./samples { Sketch }

fn run(name: PartName, first: PageNumber, last: PageNumber) -> Run { Run { name, first, last } }

fn gap(name: PartName, first: PageNumber, last: PageNumber) -> Gap {
  Gap { run: name, first, last, note: none }
}

fn insert_after(name: PartName, part: PartName, number: PageNumber) -> Insert {
  Insert { name, after: PageName { part, number } }
}

fn names(layout: Layout) -> Text {
  layout.pages().map(page => "{page.name.part}{page.name.number}").join(" ")
}

test "runs follow each other, without their gaps and with their inserts" {
  layout = Layout {
    runs: [run("a", 1, 7), run("b", 1, 2)],
    gaps: [gap("a", 5, 6), gap("a", 2, 2)],
    inserts: [
      insert_after("x", "b", 1),
      Insert { name: "cover", after: none, pages: 2 },
      insert_after("y", "b", 1),
      insert_after("z", "a", 7),
    ],
  }

  expect names(layout) == "cover1 cover2 a1 a3 a4 a7 z1 b1 x1 y1 b2"
  expect layout.pages()[1].printed_number() is none
  expect layout.pages()[3].printed_number() == 3
}

test "several inserts may come at the front, in the order that they're listed" {
  inserts: List<Insert> = [Insert { name: "y", after: none }, Insert { name: "x", after: none }]
  expect names(Layout { runs: [run("a", 1, 2)], inserts }) == "y1 x1 a1 a2"
}

test "a gap may be far longer than a volume" {
  layout = Layout { runs: [run("a", 0, 1_000_000)], gaps: [gap("a", 1, 999_999)] }
  expect names(layout) == "a0 a1000000"
}

test "a volume may have no numbers at all" {
  layout = Layout { runs: [], inserts: [Insert { name: "x", after: none, pages: 2 }] }
  expect names(layout) == "x1 x2"
}

test "a layout that contradicts itself is refused" {
  runs: List<Run> = [run("a", 1, 9)]
  layout = each(
    Layout { runs: [] },
    Layout { runs: [run("a", 1, 9), run("b", 2, 1)] },
    Layout { runs: [run("a", 1, 2), run("a", 3, 4)] },
    Layout { runs, gaps: [gap("b", 2, 3)] },
    Layout { runs, gaps: [gap("a", 3, 2)] },
    Layout { runs, gaps: [gap("a", 0, 2)] },
    Layout { runs, gaps: [gap("a", 8, 10)] },
    Layout { runs, gaps: [gap("a", 2, 4), gap("a", 4, 5)] },
    Layout { runs, gaps: [gap("a", 1, 9)] },
    Layout { runs, inserts: [insert_after("a", "a", 1)] },
    Layout { runs, inserts: [insert_after("x", "a", 10)] },
    Layout { runs, inserts: [insert_after("x", "a", 1), insert_after("y", "x", 1)] },
    Layout { runs, gaps: [gap("a", 2, 2)], inserts: [insert_after("x", "a", 2)] },
  )

  expect layout.pages() fails error.Error { status: 400, .. }
}

test "inserts count toward the limit on pages" {
  runs: List<Run> = [run("a", 1, 5_000)]
  expect Layout { runs }.pages().size == 5_000
  expect Layout { runs, inserts: [insert_after("x", "a", 1)] }.pages() fails error.Error { .. }
  expect Layout { runs: [run("a", 0, 1_000_000)] }.pages() fails error.Error { .. }
}

// ## A slow model

// Tries each number of each run against every gap and every insert. Returns none if the layout
// contradicts itself.
fn plain_pages(layout: Layout) -> List<Page>? {
  parts = layout.runs.map(it => it.name) + layout.inserts.map(it => it.name)
  if parts.any(part => parts.count(other => other == part) > 1) { return none }
  if layout.runs.any(it => it.first > it.last) { return none }
  for it in layout.gaps {
    if not layout.runs.any(r => r.name == it.run and r.first <= it.first <= it.last <= r.last) {
      return none
    }
  }

  var spots: List<PageName?> = [none]
  for it in layout.runs {
    for number in it.first..=it.last {
      gaps = layout.gaps.count(g => g.run == it.name and g.first <= number <= g.last)
      if gaps > 1 { return none }
      if gaps == 0 { spots.push(PageName { part: it.name, number }) }
    }
  }

  if not layout.inserts.all(it => spots.has(it.after)) { return none }

  var pages = List<Page>()
  for spot in spots {
    if spot is some(name) { pages.push(Page { name, is_inserted: false }) }
    for it in layout.inserts.filter(it => it.after == spot) {
      for number in 1..=it.pages {
        pages.push(Page { name: PageName { part: it.name, number }, is_inserted: true })
      }
    }
  }

  if pages.is_empty() { none } else { pages }
}

test "a valid layout is accepted, and has the model's pages" (sketch: Sketch) {
  expect plain_pages(sketch.layout()) == sketch.layout().pages()
}

type Part = a | b | x0 | z
type Number = Int where 0 <= it <= 6
type Addition = run(Part, Number, Number) | gap(Part, Number, Number) | insert(Part, Part, Number)

test "with one more run, gap or insert, a layout is refused just when the model refuses it" (
  sketch: Sketch,
  additions: [Addition; 10],
) {
  for addition in additions {
    var layout = sketch.layout()
    match addition {
      :run(part, first, last) => layout.runs.push(run(part.name, first, last))
      :gap(part, first, last) => layout.gaps.push(gap(part.name, first, last))
      :insert(name, part, number) => layout.inserts.push(insert_after(name.name, part.name, number))
    }

    if plain_pages(layout) is some(pages) {
      expect layout.pages() == pages
    } else {
      expect layout.pages() fails error.Error { status: 400, .. }
    }
  }
}
