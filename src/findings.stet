// What clients are shown of a volume's pages and images.
import json { Json }
import ./collation { Collation, Lack }
import ./layout { PageName }
import ./volume { Status, Volume }

// What the scans so far have shown to be wrong.
pub data Findings is Json {
  status: Status,
  missed: List<PageName>,
  illegible: List<PageName>,
  repeated: List<PageName>,  // the pages that have more than one legible image
  unplaced: List<Text>,      // the files that aren't on any page
}

pub fn findings(volume: Volume) -> Findings {
  collation = volume.collation
  Findings {
    status: volume.status(),
    missed: lacking(collation, :missed),
    illegible: lacking(collation, :illegible),
    repeated: repeated(collation),
    unplaced: unplaced(collation),
  }
}

fn lacking(collation: Collation, lack: Lack) -> List<PageName> {
  var names = List<PageName>()
  for page, outcome in collation.outcomes {
    if outcome == :wanted(lack) { names.push(collation.pages[page].name) }
  }

  names
}

fn repeated(collation: Collation) -> List<PageName> {
  var counts = List.filled(collation.pages.size, 0), names = List<PageName>()
  for at, image in collation.images {
    if image.legible and collation.places[at] is some(place) { counts[place.page] += 1 }
  }

  for page, count in counts {
    if count > 1 { names.push(collation.pages[page].name) }
  }

  names
}

fn unplaced(collation: Collation) -> List<Text> {
  var files = List<Text>()
  for at, image in collation.images {
    if collation.places[at] is none { files.push(image.file) }
  }

  files
}

type PlacedBy = number | neighbors

pub data ImageView is Json {
  file: Text,
  number: Int?,
  legible: Bool,
  page: PageName? = none,
  placed_by: PlacedBy? = none,
  chosen: Bool = false,
}

// Every image that was ever reported, in the order that they came.
pub fn images(collation: Collation) -> List<ImageView> {
  var views = List<ImageView>()
  for at, image in collation.images {
    var view = ImageView { file: image.file, number: image.number, legible: image.legible }
    if collation.places[at] is some(place) {
      view.page = collation.pages[place.page].name
      view.placed_by = if image.number is none { :neighbors } else { :number }
      view.chosen = collation.outcomes[place.page] == :chosen(at)
    }

    views.push(view)
  }

  views
}
