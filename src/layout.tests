fn run(name: PartName, first: PageNumber, last: PageNumber) -> Run { Run { name, first, last } }

fn gap(name: PartName, first: PageNumber, last: PageNumber) -> Gap {
  Gap { run: name, first, last, note: none }
}

fn insert_after(name: PartName, part: PartName, number: PageNumber) -> Insert {
  Insert { name, after: PageName { part, number } }
}

fn names(layout: Layout) -> Text {
  layout.pages().map(page => "{page.name.part}{page.name.number}").join(" ")
}

test "runs follow each other, without their gaps and with their inserts" {
  layout = Layout {
    runs: [run("a", 1, 7), run("b", 1, 2)],
    gaps: [gap("a", 5, 6), gap("a", 2, 2)],
    inserts: [
      insert_after("x", "b", 1),
      Insert { name: "cover", after: none, pages: 2 },
      insert_after("y", "b", 1),
      insert_after("z", "a", 7),
    ],
  }

  expect names(layout) == "cover1 cover2 a1 a3 a4 a7 z1 b1 x1 y1 b2"
  expect layout.pages()[1].printed_number() is none
  expect layout.pages()[3].printed_number() == 3
}

test "a gap may be far longer than a volume" {
  layout = Layout { runs: [run("a", 0, 1_000_000)], gaps: [gap("a", 1, 999_999)] }
  expect names(layout) == "a0 a1000000"
}

test "a volume may have no numbers at all" {
  layout = Layout { runs: [], inserts: [Insert { name: "x", after: none, pages: 2 }] }
  expect names(layout) == "x1 x2"
}

test "a layout that contradicts itself is refused" {
  runs: List<Run> = [run("a", 1, 9)]
  layout = each(
    Layout { runs: [] },
    Layout { runs: [run("a", 1, 9), run("b", 2, 1)] },
    Layout { runs: [run("a", 1, 2), run("a", 3, 4)] },
    Layout { runs, gaps: [gap("b", 2, 3)] },
    Layout { runs, gaps: [gap("a", 3, 2)] },
    Layout { runs, gaps: [gap("a", 0, 2)] },
    Layout { runs, gaps: [gap("a", 8, 10)] },
    Layout { runs, gaps: [gap("a", 2, 4), gap("a", 4, 5)] },
    Layout { runs, gaps: [gap("a", 1, 9)] },
    Layout { runs, inserts: [insert_after("a", "a", 1)] },
    Layout { runs, inserts: [insert_after("x", "a", 10)] },
    Layout { runs, inserts: [insert_after("x", "a", 1), insert_after("y", "x", 1)] },
    Layout { runs, gaps: [gap("a", 2, 2)], inserts: [insert_after("x", "a", 2)] },
  )

  expect layout.pages() fails error.Error { status: 400, .. }
}

test "inserts count toward the limit on pages" {
  runs: List<Run> = [run("a", 1, 5_000)]
  expect Layout { runs }.pages().size == 5_000
  expect Layout { runs, inserts: [insert_after("x", "a", 1)] }.pages() fails error.Error { .. }
  expect Layout { runs: [run("a", 0, 1_000_000)] }.pages() fails error.Error { .. }
}
