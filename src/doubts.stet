// What an archivist has to look at before a volume closes.
//
// Doubts aren't stored. They're worked out from the pages and the history, so they follow every
// decision and correction, and a volume that was saved before there were doubts has them too.
part proofs/doubts

import ./collation { Collation, FileName }
import ./history {
  Clearing, Doubt, Entry, NotFoundDoubt, NumberDoubt, RepeatedDoubt, Scan, Spot, UnplacedDoubt,
  image_count,
}
import ./layout { Layout, PageName, PartName }
import ./old_data
import ./stretch { PageIndex }

pub fn open_doubts(layout: Layout, collation: Collation, history: [Entry]) -> List<Doubt> {
  claim Parts.new(layout) returns _ and PageIndex.new(collation.pages) returns _
  claim every doubt: Doubt {
    result.has(doubt)
      == is_open(Parts(layout), PageIndex(collation.pages), collation, history, doubt)
  }

  index = PageIndex(collation.pages)
  cleared = cleared_doubts(history)
  of_images = number_doubts(index, collation, history)
    + repeated_doubts(collation, history)
    + unplaced_doubts(collation)
  of_images.filter(doubt => not cleared.has(doubt))
    + not_found_doubts(layout, index, collation, history)
}

// A doubt about an image stays cleared for good, but a page may fail to be found again.
fn cleared_doubts(history: [Entry]) -> Set<Doubt> {
  claim every doubt: Doubt { result.has(doubt) == is_cleared(history, doubt) }

  var cleared = Set<Doubt>()
  for entry in history {
    if entry.event is :clearing(clearing) { cleared.extend(clearing.doubts) }
  }

  cleared
}

// ## The images that the service chose

// The page for which the service chose this image.
fn chosen_by_service(collation: Collation, image: Size) -> Size? {
  if collation.places[image]?.by_archivist == true { return none }
  collation.page_that_chose(image)
}

// Makes a doubt for each page whose chosen image `is_doubted`, in the order of the pages.
fn doubts_by_page(
  collation: Collation,
  is_doubted: [Bool],
  make_doubt: fn(PageName, FileName) -> Doubt,
) -> List<Doubt> {
  var doubts = List<Doubt>()
  for at, outcome in collation.outcomes {
    if outcome is :chosen(image) and is_doubted[image] {
      doubts.push(make_doubt(collation.pages[at].name, collation.images[image].file))
    }
  }

  doubts
}

// ## Images that their report doesn't bear out

fn number_doubts(index: PageIndex, collation: Collation, history: [Entry]) -> List<Doubt> {
  claim every doubt: Doubt {
    result.has(doubt) == (doubt is :number(it) and is_number_doubt(index, collation, history, it))
  }

  is_doubted = unconfirmed_images(index, collation, history)
  doubts_by_page(collation, is_doubted, (page, file) => :number(NumberDoubt { page, file }))
}

// For each image, whether the service chose it for a page that its report doesn't bear out.
fn unconfirmed_images(index: PageIndex, collation: Collation, history: [Entry]) -> List<Bool> {
  claim result.size == image_count(history)
  claim every image in 0..result.size {
    result[image] == is_unconfirmed(index, collation, history, image)
  }

  var is_doubted = List<Bool>()
  for at, entry in history {
    invariant is_doubted.size == image_count(history[..at])
    invariant every image in 0..is_doubted.size {
      is_doubted[image] == is_unconfirmed(index, collation, history[..at], image)
    }

    :scan(scan) = entry.event else continue
    start = is_doubted.size
    for image in start..start + scan.images {
      invariant is_doubted.size == image

      is_doubted.push(
        chosen_by_service(collation, image) is some(page)
          and not is_borne_out(index, collation, scan, start, image, page)
      )
    }
  }

  is_doubted
}

// The image is on `page`, and came with `scan`, whose images begin at `start`.
fn is_borne_out(
  index: PageIndex,
  collation: Collation,
  scan: Scan,
  start: Size,
  image: Size,
  page: Size,
) -> Bool {
  end = start + scan.images
  (is_first, is_last) = (image == start, image == end - 1)
  follows = not is_first and collation.places[image - 1]?.page == page - 1
  precedes = not is_last and collation.places[image + 1]?.page == page + 1

  // It took both neighbors to place an unnumbered image, and an archivist may have moved either.
  if collation.images[image].number is none {
    return (is_first or follows) and (is_last or precedes)
  }

  if follows or precedes { return true }
  if not (is_first or is_last) { return false }

  (first_page, end_page) = index.stretch(scan, collation.images[start..end]) else return false
  (is_first and page == first_page) or (is_last and page == end_page - 1)
}

// ## Pages that a clerk came back to
//
// Numbers can't tell a clerk who turned back from a second run that nobody registered.

fn repeated_doubts(collation: Collation, history: [Entry]) -> List<Doubt> {
  claim every doubt: Doubt {
    result.has(doubt) == (doubt is :repeated(it) and is_repeated_doubt(collation, history, it))
  }

  is_doubted = revisits(collation, history)
  doubts_by_page(collation, is_doubted, (page, file) => :repeated(RepeatedDoubt { page, file }))
}

// For each image, whether the service chose it for a page that its report had left.
fn revisits(collation: Collation, history: [Entry]) -> List<Bool> {
  claim result.size == image_count(history)
  claim every image in 0..result.size {
    result[image]
      == (is_services_choice(collation, image) and is_revisit(collation, history, image))
  }

  var found = List<Bool>()
  for at, entry in history {
    invariant found.size == image_count(history[..at])
    invariant every image in 0..found.size {
      found[image]
        == (is_services_choice(collation, image) and is_revisit(collation, history[..at], image))
    }

    :scan(scan) = entry.event else continue
    found.append(revisits_among(collation, found.size, found.size + scan.images))
  }

  found
}

// The same, for the images `start..end` of one report.
fn revisits_among(collation: Collation, start: Size, end: Size) -> List<Bool> {
  require start <= end
  claim result.size == end - start
  claim every image in start..end {
    result[image - start]
      == (is_services_choice(collation, image)
        and collation.places[image] is some(place)
        and has_left(collation, start, image, place.page))
  }

  // A page that has had a legible image is the one that's `open`, until it's `left`.
  var found = List<Bool>(), left = Set<Size>(), open: Size? = none
  for image in start..end {
    invariant found.size == image - start
    invariant every page: Size {
      left.has(page) == has_left(collation, start, image, page)
        and (left.has(page) or open == page) == has_read(collation, start, image, page)
    }

    found.push(chosen_by_service(collation, image) is some(page) and left.has(page))
    on = collation.places[image]?.page
    if on is none { continue }
    if open is some(page) and open != on { left.add(page) }
    if collation.images[image].legible { open = on }
  }

  found
}

// ## Images that are on no page

fn unplaced_doubts(collation: Collation) -> List<Doubt> {
  claim every doubt: Doubt {
    result.has(doubt) == (doubt is :unplaced(it) and is_unplaced(collation, it))
  }

  var doubts = List<Doubt>()
  for at, image in collation.images {
    if collation.places[at] is none { doubts.push(:unplaced(UnplacedDoubt { file: image.file })) }
  }

  doubts
}

// ## Pages that a clerk couldn't find

fn not_found_doubts(
  layout: Layout,
  index: PageIndex,
  collation: Collation,
  history: [Entry],
) -> List<Doubt> {
  claim every doubt: Doubt {
    result.has(doubt)
      == (doubt is :not_found(it) and is_not_found(Parts(layout), index, collation, history, it))
  }

  searches = vain_searches(layout, index, history)
  var doubts = List<Doubt>()
  for at, page in collation.pages {
    if collation.outcomes[at] is :wanted(_) and searches.get(page.name) is some(search) {
      doubts.push(:not_found(search))
    }
  }

  doubts
}

// The pages that a clerk has looked for where they are now, with nothing reported, decided or
// cleared for them since.
fn vain_searches(
  layout: Layout,
  index: PageIndex,
  history: [Entry],
) -> Map<PageName, NotFoundDoubt> {
  claim every page: PageName {
    result.get(page) == vain_search(Parts(layout), index, history, page)
  }

  parts = Parts(layout)
  var searches = Map<PageName, NotFoundDoubt>()
  for at, entry in history {
    invariant every page: PageName {
      searches.get(page) == vain_search(parts, index, history[..at], page)
    }

    spec was = searches
    match entry.event {
      :scan(scan) => if scan.images > 0 {
        pages = job_pages(index, scan)
        for done, page in pages {
          invariant every name: PageName {
            searches.get(name) == if pages[..done].has(name) { none } else { was.get(name) }
          }

          _ = searches.swap_remove(page)
        }
      } else {
        pages = still_in_place(parts, index, scan)
        for done, page in pages {
          invariant every name: PageName {
            if pages[..done].has(name) {
              searches.get(name) == NotFoundDoubt { page: name, remark: scan.remark }
            } else {
              searches.get(name) == was.get(name)
            }
          }

          searches[page] = NotFoundDoubt { page, remark: scan.remark }
        }
      }
      :choice(choice) => _ = searches.swap_remove(choice.page)
      :loss(loss) => _ = searches.swap_remove(loss.page)
      :rescan_order(order) | :rejection(order) => _ = searches.swap_remove(order.page)
      :clearing(clearing) => for done, doubt in clearing.doubts {
        invariant every name: PageName {
          searches.get(name)
            == if names_page(clearing.doubts[..done], name) { none } else { was.get(name) }
        }

        if doubt is :not_found(it) { _ = searches.swap_remove(it.page) }
      }
      :correction | :closing => {}
    }
  }

  searches
}

// A first scan has no job.
fn job_pages(index: PageIndex, scan: Scan) -> List<PageName> {
  if scan.job is none { return [] }
  marks = scan.landmarks else return old_data.assumed_job_pages(index, scan)
  marks.pages
}

// A layout's runs, and each insert's `after`.
type Parts { runs: Set<PartName>, inserts: Map<PartName, PageName?> }

fn Parts.new(layout: Layout) -> Parts {
  Parts {
    runs: Set.of(layout.runs.map(run => run.name)),
    inserts: Map.of(layout.inserts, insert => (insert.name, insert.after)),
  }
}

fn Parts.spot(self, part: PartName) -> Spot {
  if @inserts.get(part) is some(after) { :after(after) } else { :in_run }
}

// A job's pages, without those of an insert that has been moved since. The clerk looked for an
// insert after the last numbered page that came before it, in the job or else outside it.
fn still_in_place(parts: Parts, index: PageIndex, scan: Scan) -> List<PageName> {
  if scan.job is none { return [] }
  marks = scan.landmarks else return old_data.assumed_job_pages(index, scan)
  var pages = List<PageName>(), last_numbered = marks.after
  for at, page in marks.pages {
    was_inserted =
      marks.are_inserted.map(all => all[at]) else old_data.is_assumed_inserted(page, parts.runs)
    looked_at: Spot = if was_inserted { :after(last_numbered) } else { :in_run }
    if looked_at == parts.spot(page.part) { pages.push(page) }
    if not was_inserted { last_numbered = page }
  }

  pages
}

// ## What the doubts have to be

spec fn is_open(
  parts: Parts,
  index: PageIndex,
  collation: Collation,
  history: [Entry],
  doubt: Doubt,
) -> Bool {
  match doubt {
    :number(it) => is_number_doubt(index, collation, history, it) and not is_cleared(history, doubt)
    :repeated(it) => is_repeated_doubt(collation, history, it) and not is_cleared(history, doubt)
    :unplaced(it) => is_unplaced(collation, it) and not is_cleared(history, doubt)
    :not_found(it) => is_not_found(parts, index, collation, history, it)
  }
}

pub spec fn is_cleared(history: [Entry], doubt: Doubt) -> Bool {
  last = history.last() else return false
  (last.event is :clearing(clearing) and clearing.doubts.has(doubt))
    or is_cleared(history[..history.size - 1], doubt)
}

spec fn is_unplaced(collation: Collation, doubt: UnplacedDoubt) -> Bool {
  any at, image in collation.images { image.file == doubt.file and collation.places[at] is none }
}

spec fn is_number_doubt(
  index: PageIndex,
  collation: Collation,
  history: [Entry],
  doubt: NumberDoubt,
) -> Bool {
  any at, page in collation.pages {
    page.name == doubt.page
      and collation.outcomes[at] is :chosen(image)
      and collation.images[image].file == doubt.file
      and is_unconfirmed(index, collation, history, image)
  }
}

// The service chose this image. If it's numbered, nothing on either side of it in its report bears
// it out. If it isn't, an image beside it in its report isn't on the page beside its own.
spec fn is_unconfirmed(
  index: PageIndex,
  collation: Collation,
  history: [Entry],
  image: Int,
) -> Bool {
  last = history.last() else return false
  earlier = history[..history.size - 1]
  (start, end) = (image_count(earlier), image_count(history))
  if image < start { return is_unconfirmed(index, collation, earlier, image) }

  :scan(scan) = last.event else return false
  if not (0 <= start <= image < end and image < collation.images.size) { return false }
  place = collation.places[image] else return false
  pages = if end <= collation.images.size {
    index.stretch(scan, collation.images[start..end])
  } else {
    none
  }

  follows = if image == start {
    pages is some((first, _)) and first == place.page
  } else {
    collation.places[image - 1] is some(left) and left.page == place.page - 1
  }

  precedes = if image == end - 1 {
    pages is some((_, last_end)) and last_end == place.page + 1
  } else {
    collation.places.get(image + 1) is some(some(right)) and right.page == place.page + 1
  }

  is_sure = if collation.images[image].number is none {
    (image == start or follows) and (image == end - 1 or precedes)
  } else {
    follows or precedes
  }

  is_services_choice(collation, image) and not is_sure
}

spec fn is_services_choice(collation: Collation, image: Int) -> Bool {
  collation.places.get(image) is some(some(place))
    and not place.by_archivist
    and collation.outcomes[place.page] is :chosen(chosen)
    and chosen == image
}

spec fn is_repeated_doubt(collation: Collation, history: [Entry], doubt: RepeatedDoubt) -> Bool {
  any at, page in collation.pages {
    page.name == doubt.page
      and collation.outcomes[at] is :chosen(image)
      and collation.images[image].file == doubt.file
      and is_services_choice(collation, image)
      and is_revisit(collation, history, image)
  }
}

// The image's report had been on its page before, and had gone on to another.
spec fn is_revisit(collation: Collation, history: [Entry], image: Int) -> Bool {
  if history.is_empty() or image >= image_count(history) { return false }
  earlier = history[..history.size - 1]
  start = image_count(earlier)
  if image < start { return is_revisit(collation, earlier, image) }
  collation.places.get(image) is some(some(place)) and has_left(collation, start, image, place.page)
}

// Of the images `start..end`, a legible one is on this page, and a later one is on another.
spec fn has_left(collation: Collation, start: Int, end: Int, page: Int) -> Bool {
  any later in start..end {
    collation.places.get(later) is some(some(place))
      and place.page != page
      and has_read(collation, start, later, page)
  }
}

spec fn has_read(collation: Collation, start: Int, end: Int, page: Int) -> Bool {
  any image in start..end {
    collation.places.get(image) is some(some(place))
      and place.page == page
      and collation.images[image].legible
  }
}

spec fn is_not_found(
  parts: Parts,
  index: PageIndex,
  collation: Collation,
  history: [Entry],
  doubt: NotFoundDoubt,
) -> Bool {
  vain_search(parts, index, history, doubt.page) == doubt and any at, page in collation.pages {
    page.name == doubt.page and collation.outcomes[at] is :wanted(_)
  }
}

// The last empty rescan that looked for this page where it is now, unless something else has been
// reported, decided or cleared for it since.
spec fn vain_search(
  parts: Parts,
  index: PageIndex,
  history: [Entry],
  page: PageName,
) -> NotFoundDoubt? {
  claim if result is some(it) { it.page == page }

  last = try history.last()
  is_ended = match last.event {
    :scan(scan) => {
      if scan.images == 0 and still_in_place(parts, index, scan).has(page) {
        return NotFoundDoubt { page, remark: scan.remark }
      }

      scan.images > 0 and job_pages(index, scan).has(page)
    }
    :choice(choice) => choice.page == page
    :loss(loss) => loss.page == page
    :rescan_order(order) | :rejection(order) => order.page == page
    :clearing(clearing) => names_page(clearing.doubts, page)
    :correction | :closing => false
  }

  if is_ended { none } else { vain_search(parts, index, history[..history.size - 1], page) }
}

spec fn names_page(doubts: [Doubt], page: PageName) -> Bool {
  any doubt in doubts { doubt is :not_found(it) and it.page == page }
}
