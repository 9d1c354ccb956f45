// The ordered list of a volume's images, which is what all the scanning is for.
import error
import json { Json }
import ./collation { Collation, Lack }
import ./findings
import ./layout { PageName }
import ./volume { Volume }

// A page has just one of its chosen image's file, its note of loss, and why it wants an image.
pub data Line { page: PageName, file: Text? = none, lost: Text? = none, wanted: Lack? = none }

pub data PageList is Json { shelf_mark: Text, pages: List<Line>, unplaced: List<Text> }

pub fn final(volume: Volume) -> PageList {
  claim succeeds == (volume.stage is :closed)
  claim if succeeds { lists_every_page(result.pages, volume.collation) }
  claim if succeeds {
    every line in result.pages { (line.file is none) != (line.lost is none) }
  }

  // It has the pages of the registered layout, in order.
  claim if succeeds and volume.has_registered_pages() {
    result.pages.map(line => line.page)
      == volume.description.layout.expected_pages().map(page => page.name)
  }

  // No file stands for two pages.
  claim if succeeds and volume.has_distinct_files() {
    every at, line in result.pages {
      every earlier in 0..at { line.file is none or line.file != result.pages[earlier].file }
    }
  }

  claim if succeeds { result.unplaced == findings.unplaced_files(volume.collation) }

  if volume.stage is not :closed {
    fail error.conflict("this volume isn't closed", code: "not_closed")
  }

  so_far(volume)
}

// The list as it stands, for an archivist to look over before closing.
pub fn so_far(volume: Volume) -> PageList {
  collation = volume.collation
  PageList {
    shelf_mark: volume.description.shelf_mark,
    pages: List.filled_by(collation.pages.size, at => line(collation, at)),
    unplaced: findings.unplaced(collation),
  }
}

fn line(collation: Collation, at: Size) -> Line {
  page = collation.pages[at].name
  match collation.outcomes[at] {
    :chosen(image) => Line { page, file: collation.images[image].file }
    :lost(note) => Line { page, lost: note }
    :wanted(lack) => Line { page, wanted: lack }
  }
}

// There's a line for each expected page, in order, and a line's file is an image of that page.
spec fn lists_every_page(lines: [Line], collation: Collation) -> Bool {
  lines.size == collation.pages.size and every at in 0..lines.size {
    lines[at].page == collation.pages[at].name and match collation.outcomes[at] {
      :chosen(image) =>
        lines[at].file == collation.images[image].file and collation.places[image]?.page == at
      :lost(note) => lines[at].lost == note
      :wanted(_) => false
    }
  }
}
