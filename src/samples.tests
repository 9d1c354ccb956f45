// Short ways to write pages and images in tests.
import ./collation { Image }
import ./layout { Gap, Insert, Layout, PageName, PageNumber, PartName, Run }

// One run, called "a", with the pages from 1 through `last`.
pub fn plain_layout(last: PageNumber) -> Layout {
  Layout { runs: [Run { name: "a", first: 1, last }] }
}

// A page of the run "a".
pub fn a(number: PageNumber) -> PageName { PageName { part: "a", number } }

// The first page of the insert "x".
pub const x1 = PageName { part: "x", number: 1 }

// Adds a gap to the run "a".
pub fn with_gap(layout: Layout, first: PageNumber, last: PageNumber) -> Layout {
  Layout { ..layout, gaps: layout.gaps + [Gap { run: "a", first, last, note: none }] }
}

// Adds an insert after a page of the run "a".
pub fn with_insert(
  layout: Layout,
  after: PageNumber,
  pages: PageNumber = 1,
  name: Str = "x",
) -> Layout {
  Layout { ..layout, inserts: layout.inserts + [Insert { name, after: a(after), pages }] }
}

// Reads a scan such as "1 2? - jan:4", where a dash has no number, a question mark is illegible and
// "jan" is the run that the clerk gave. The files are called "{batch}1", "{batch}2" and so on.
pub fn scan(batch: Str, text: Str) -> List<Image> {
  var images = List<Image>()
  for word in text.words() {
    (before, after) = word.trim_suffix("?").cut(':')
    number = (after else before).to_int().map(seen => PageNumber(seen))
    images.push(Image {
      file: "{batch}{images.size + 1}",
      number,
      run: if after is none { none } else { PartName(before) },
      legible: not word.ends_with("?"),
    })
  }

  images
}

// ## Generated layouts

type Spot = Int where 0 <= it <= 10
type Sheets = Int where 1 <= it <= 2

// Any sketch gives a valid layout, and any two have many pages in common. The runs "a" and "b" both
// go from 1 to 5, and the inserts are "x0", "x1" and "x2".
pub data Sketch { is_gap: [[Bool; 5]; 2], is_b_first: Bool, inserts: [(Spot, Sheets)?; 3] }

pub fn Sketch.layout(self) -> Layout {
  var layout = Layout { runs: [] }, spots: List<PageName?> = [none]
  for at, is_gap in @is_gap {
    // Leave out a run that has no pages.
    if is_gap.all(it => it) { continue }

    name = if at == 0 { "a" } else { "b" }
    layout.runs.push(Run { name, first: 1, last: 5 })
    for number in reverse 1..6 {
      if is_gap[number - 1] {
        layout.gaps.push(Gap { run: name, first: number, last: number, note: none })
      } else {
        spots.push(PageName { part: name, number })
      }
    }
  }

  if layout.runs.is_empty() { return plain_layout(5) }
  if @is_b_first { layout.runs.reverse() }
  for at, insert in @inserts {
    (spot, pages) = insert else continue
    layout.inserts.push(Insert { name: "x{at}", after: spots[spot % spots.size], pages })
  }

  layout
}
