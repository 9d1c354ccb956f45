// What clients are shown of a volume's pages and images.
import json { Json }
import ./collation { Collation, Image, Lack }
import ./history { Doubt }
import ./layout { PageName }
import ./rescans { Job }
import ./volume { Status, Volume }

// What the scans so far have shown to be wrong.
pub data Findings is Json {
  status: Status,
  missed: List<PageName>,
  illegible: List<PageName>,
  repeated: List<PageName>,  // the pages that have more than one legible image
  unplaced: List<Text>,      // the files that aren't on any page
  rescans: List<JobView>,
  doubts: List<Doubt>,
}

pub fn findings(volume: Volume) -> Findings {
  claim result.missed == names_lacking(volume.collation, :missed)
  claim result.illegible == names_lacking(volume.collation, :illegible)
  claim result.unplaced == unplaced_files(volume.collation)
  claim result.doubts == volume.doubts() and result.status == volume.status()

  // Each open job is shown, with its own pages and the pages on either side of them.
  claim result.rescans.size == volume.rescans.open.size
  claim every at, job in volume.rescans.open {
    describes(result.rescans[at], job, volume.collation)
  }

  collation = volume.collation
  Findings {
    status: volume.status(),
    missed: lacking(collation, :missed),
    illegible: lacking(collation, :illegible),
    repeated: repeated(collation),
    unplaced: unplaced(collation),
    rescans: volume.rescans.open.map(job => job_view(collation, job)),
    doubts: volume.doubts(),
  }
}

fn lacking(collation: Collation, lack: Lack) -> List<PageName> {
  claim result == names_lacking(collation, lack)

  var names = List<PageName>()
  for page, outcome in collation.outcomes {
    if outcome == :wanted(lack) { names.push(collation.pages[page].name) }
  }

  names
}

spec fn names_lacking(collation: Collation, lack: Lack) -> [PageName] {
  range_list(0, collation.pages.size)
    .filter(at => collation.outcomes[at] == :wanted(lack))
    .map(at => collation.pages[at].name)
}

fn repeated(collation: Collation) -> List<PageName> {
  var counts = List.filled(collation.pages.size, 0), names = List<PageName>()
  for at, image in collation.images {
    if image.legible and collation.places[at] is some(place) { counts[place.page] += 1 }
  }

  for page, count in counts {
    if count > 1 { names.push(collation.pages[page].name) }
  }

  names
}

pub fn unplaced(collation: Collation) -> List<Text> {
  claim result == unplaced_files(collation)

  var files = List<Text>()
  for at, image in collation.images {
    if collation.places[at] is none { files.push(image.file) }
  }

  files
}

pub spec fn unplaced_files(collation: Collation) -> [Text] {
  range_list(0, collation.images.size)
    .filter(at => collation.places[at] is none)
    .map(at => collation.images[at].file)
}

// A clerk finds the place by the neighbors, and can compare it with their images, if they have any.
data Neighbor { page: PageName, file: Text? }
data PageToScan { page: PageName, inserted: Bool, reason: Lack }
data JobView { job: Int, after: Neighbor?, pages: List<PageToScan>, before: Neighbor? }

fn job_view(collation: Collation, job: Job) -> JobView {
  claim describes(result, job, collation)

  var pages = List<PageToScan>()
  for at in job.first..job.end {
    :wanted(reason) = collation.outcomes[at] else panic("a job has only wanted pages")
    page = collation.pages[at]
    pages.push(PageToScan { page: page.name, inserted: page.is_inserted, reason })
  }

  JobView {
    job: job.number,
    after: neighbor(collation, job.first - 1),
    pages,
    before: neighbor(collation, job.end),
  }
}

fn neighbor(collation: Collation, at: Int) -> Neighbor? {
  Neighbor { page: try collation.name_at(at), file: collation.chosen_file(at) }
}

spec fn describes(view: JobView, job: Job, collation: Collation) -> Bool {
  view.job == job.number
    and is_neighbor(view.after, collation, job.first - 1)
    and is_neighbor(view.before, collation, job.end)
    and view.pages.size == max(job.end - job.first, 0)
    and every at, shown in view.pages {
      collation.pages.get(job.first + at) is some(page)
        and shown.page == page.name
        and shown.inserted == page.is_inserted
        and collation.outcomes[job.first + at] == :wanted(shown.reason)
    }
}

// It's none just past an end of the volume, and has a file just if that page has a chosen image.
spec fn is_neighbor(shown: Neighbor?, collation: Collation, at: Int) -> Bool {
  if not (0 <= at < collation.pages.size) { return shown is none }
  shown is some(it) and it.page == collation.pages[at].name and match collation.outcomes[at] {
    :chosen(image) =>
      it.file == collation.images[image].file and collation.places[image]?.page == at
    :wanted(_) | :lost(_) => it.file is none
  }
}

type PlacedBy = number | neighbors | archivist

pub data ImageView is Json {
  file: Text,
  number: Int?,
  run: Text?,
  legible: Bool,
  page: PageName? = none,
  placed_by: PlacedBy? = none,
  chosen: Bool = false,
}

// Every image that was ever reported, in the order that they came.
pub fn images(collation: Collation) -> List<ImageView> {
  var views = List<ImageView>()
  for at, image in collation.images {
    Image { file, number, run, legible } = image
    var view = ImageView { file, number, run, legible }
    if collation.places[at] is some(place) {
      view.page = collation.pages[place.page].name
      view.placed_by = if place.by_archivist {
        :archivist
      } else if image.number is none {
        :neighbors
      } else {
        :number
      }

      view.chosen = collation.outcomes[place.page] == :chosen(at)
    }

    views.push(view)
  }

  views
}
