// What an archivist has to look at before a volume closes.
//
// Doubts aren't stored. They're worked out from the pages and the history, so they follow every
// decision and correction, and a volume that an early release saved has them too.
import ./collation { Collation }
import ./history { Doubt, Entry, NotFoundDoubt, NumberDoubt, Scan, Spot, UnplacedDoubt }
import ./layout { Layout, PageName, PartName }
import ./stretch { PageIndex }

pub fn open_doubts(layout: Layout, collation: Collation, history: [Entry]) -> List<Doubt> {
  index = PageIndex(collation.pages)
  cleared = cleared_doubts(history)
  of_images = number_doubts(index, collation, history) + unplaced_doubts(collation)
  of_images.filter(doubt => not cleared.has(doubt))
    + not_found_doubts(layout, index, collation, history)
}

// A doubt about an image stays cleared for good, but a page may fail to be found again.
fn cleared_doubts(history: [Entry]) -> Set<Doubt> {
  var cleared = Set<Doubt>()
  for entry in history {
    if entry.event is :clearing(clearing) { cleared.extend(clearing.doubts) }
  }

  cleared
}

// ## Numbers that nothing bears out

fn number_doubts(index: PageIndex, collation: Collation, history: [Entry]) -> List<Doubt> {
  is_doubted = doubted_images(index, collation, history)
  var doubts = List<Doubt>()
  for at, outcome in collation.outcomes {
    if outcome is :chosen(image) and is_doubted[image] {
      (page, file) = (collation.pages[at].name, collation.images[image].file)
      doubts.push(:number(NumberDoubt { page, file }))
    }
  }

  doubts
}

// For each image, whether the service chose it by a number that nothing bears out.
fn doubted_images(index: PageIndex, collation: Collation, history: [Entry]) -> List<Bool> {
  var is_doubted = List<Bool>()
  for entry in history {
    :scan(scan) = entry.event else continue
    start = is_doubted.size
    for image in start..start + scan.images {
      is_doubted.push(
        chosen_by_number(collation, image) is some(page)
          and not is_borne_out(index, collation, scan, start, image, page)
      )
    }
  }

  is_doubted
}

// The page for which the service chose this image, if it shows a number.
fn chosen_by_number(collation: Collation, image: Size) -> Size? {
  if collation.images[image].number is none or collation.places[image]?.by_archivist == true {
    return none
  }

  collation.page_that_chose(image)
}

// The image is on `page`, and came with `scan`, whose images begin at `start`.
fn is_borne_out(
  index: PageIndex,
  collation: Collation,
  scan: Scan,
  start: Size,
  image: Size,
  page: Size,
) -> Bool {
  end = start + scan.images
  (is_first, is_last) = (image == start, image == end - 1)
  if not is_first and collation.places[image - 1]?.page == page - 1 { return true }
  if not is_last and collation.places[image + 1]?.page == page + 1 { return true }
  if not (is_first or is_last) { return false }

  (first_page, end_page) = index.stretch(scan, collation.images[start..end]) else return false
  (is_first and page == first_page) or (is_last and page == end_page - 1)
}

// ## Images that are on no page

fn unplaced_doubts(collation: Collation) -> List<Doubt> {
  var doubts = List<Doubt>()
  for at, image in collation.images {
    if collation.places[at] is none { doubts.push(:unplaced(UnplacedDoubt { file: image.file })) }
  }

  doubts
}

// ## Pages that a clerk couldn't find

fn not_found_doubts(
  layout: Layout,
  index: PageIndex,
  collation: Collation,
  history: [Entry],
) -> List<Doubt> {
  searches = vain_searches(layout, index, history)
  var doubts = List<Doubt>()
  for at, page in collation.pages {
    if collation.outcomes[at] is :wanted(_) and searches.get(page.name) is some(search) {
      doubts.push(:not_found(search))
    }
  }

  doubts
}

// The pages that a clerk has looked for where they are now, with nothing reported, decided or
// cleared for them since.
fn vain_searches(
  layout: Layout,
  index: PageIndex,
  history: [Entry],
) -> Map<PageName, NotFoundDoubt> {
  parts = Parts(layout)
  var searches = Map<PageName, NotFoundDoubt>()
  for entry in history {
    match entry.event {
      :scan(scan) => if scan.images > 0 {
        for page in job_pages(index, scan) { _ = searches.swap_remove(page) }
      } else {
        for page in still_in_place(parts, index, scan) {
          searches[page] = NotFoundDoubt { page, remark: scan.remark }
        }
      }
      :choice(choice) => _ = searches.swap_remove(choice.page)
      :loss(loss) => _ = searches.swap_remove(loss.page)
      :rescan_order(order) => _ = searches.swap_remove(order.page)
      :clearing(clearing) => for doubt in clearing.doubts {
        if doubt is :not_found(it) { _ = searches.swap_remove(it.page) }
      }
      :correction | :closing => {}
    }
  }

  searches
}

// A first scan has no job. An early release didn't record a job's pages, so they're taken to be
// those that now lie between its neighbors.
fn job_pages(index: PageIndex, scan: Scan) -> List<PageName> {
  if scan.job is none { return [] }
  if scan.landmarks is some(marks) { return marks.pages }
  (first, end) = index.stretch(scan, []) else return []
  index.pages[first..end].map(page => page.name)
}

// A layout's runs, and each insert's `after`.
type Parts { runs: Set<PartName>, inserts: Map<PartName, PageName?> }

fn Parts.new(layout: Layout) -> Parts {
  Parts {
    runs: Set.of(layout.runs.map(run => run.name)),
    inserts: Map.of(layout.inserts, insert => (insert.name, insert.after)),
  }
}

fn Parts.spot(self, part: PartName) -> Spot {
  if @inserts.get(part) is some(after) { :after(after) } else { :in_run }
}

// A job's pages, without those of an insert that has been moved since. The clerk looked for an
// insert after the last numbered page that came before it, in the job or else outside it. If
// the job doesn't say which of its pages were numbered, the present runs have to.
fn still_in_place(parts: Parts, index: PageIndex, scan: Scan) -> List<PageName> {
  marks = scan.landmarks else return job_pages(index, scan)
  var pages = List<PageName>(), last_numbered = marks.after
  for at, page in marks.pages {
    was_inserted = marks.are_inserted.map(all => all[at]) else (not parts.runs.has(page.part))
    looked_at: Spot = if was_inserted { :after(last_numbered) } else { :in_run }
    if looked_at == parts.spot(page.part) { pages.push(page) }
    if not was_inserted { last_numbered = page }
  }

  pages
}
