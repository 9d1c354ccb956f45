// What an archivist has to look at before a volume closes.
//
// Doubts aren't stored. They're worked out from the pages and the history, so they follow every
// decision and correction, and a volume that an early release saved has them too.
import ./collation { Collation }
import ./history { Doubt, Entry, NumberDoubt, Scan, UnplacedDoubt }
import ./stretch { PageIndex }

pub fn open_doubts(collation: Collation, history: [Entry]) -> List<Doubt> {
  index = PageIndex(collation.pages)
  number_doubts(index, collation, history) + unplaced_doubts(collation)
}

// ## Numbers that nothing bears out

fn number_doubts(index: PageIndex, collation: Collation, history: [Entry]) -> List<Doubt> {
  is_doubted = doubted_images(index, collation, history)
  var doubts = List<Doubt>()
  for at, outcome in collation.outcomes {
    if outcome is :chosen(image) and is_doubted[image] {
      (page, file) = (collation.pages[at].name, collation.images[image].file)
      doubts.push(:number(NumberDoubt { page, file }))
    }
  }

  doubts
}

// For each image, whether the service chose it by a number that nothing bears out.
fn doubted_images(index: PageIndex, collation: Collation, history: [Entry]) -> List<Bool> {
  var is_doubted = List<Bool>()
  for entry in history {
    :scan(scan) = entry.event else continue
    start = is_doubted.size
    for image in start..start + scan.images {
      is_doubted.push(
        chosen_by_number(collation, image) is some(page)
          and not is_borne_out(index, collation, scan, start, image, page)
      )
    }
  }

  is_doubted
}

// The page for which the service chose this image, if it shows a number.
fn chosen_by_number(collation: Collation, image: Size) -> Size? {
  if collation.images[image].number is none or collation.places[image]?.by_archivist == true {
    return none
  }

  collation.page_that_chose(image)
}

// The image is on `page`, and came with `scan`, whose images begin at `start`.
fn is_borne_out(
  index: PageIndex,
  collation: Collation,
  scan: Scan,
  start: Size,
  image: Size,
  page: Size,
) -> Bool {
  end = start + scan.images
  (is_first, is_last) = (image == start, image == end - 1)
  if not is_first and collation.places[image - 1]?.page == page - 1 { return true }
  if not is_last and collation.places[image + 1]?.page == page + 1 { return true }
  if not (is_first or is_last) { return false }

  (first_page, end_page) = index.stretch(scan, collation.images[start..end]) else return false
  (is_first and page == first_page) or (is_last and page == end_page - 1)
}

// ## Images that are on no page

fn unplaced_doubts(collation: Collation) -> List<Doubt> {
  var doubts = List<Doubt>()
  for at, image in collation.images {
    if collation.places[at] is none { doubts.push(:unplaced(UnplacedDoubt { file: image.file })) }
  }

  doubts
}
