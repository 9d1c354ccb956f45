// Works a volume's history through again, after its expected pages have been corrected.
//
// Carrying the old places over wouldn't do: with one more page between its neighbors, an unnumbered
// image no longer has just one position.
import ./collation { Collation, Image }
import ./history { Entry, Scan }
import ./layout { Page, PageName }

// An archivist's decision stands if its page is still expected.
pub fn replay(pages: List<Page>, history: [Entry], images: [Image]) -> Collation {
  claim result.images == images and result.pages == pages

  page_at = Map.of_pairs(List.filled_by(pages.size, at => (pages[at].name, Size(at))))
  image_at = Map.of_pairs(List.filled_by(images.size, at => (images[at].file, Size(at))))
  var collation = Collation(pages)
  for entry in history {
    invariant collation.images == images[..collation.images.size]

    match entry.event {
      :scan(scan) => {
        (first, end) = pages_between(scan, page_at, pages.size) else (0, 0)
        done = collation.images.size
        collation.splice(images[done..done + scan.images], first, end)
      }
      :choice(choice) => if page_at.get(choice.page) is some(page) {
        collation.choose(page, image_at.get(choice.file) else panic("images are never deleted"))
      }
      :loss(loss) => if page_at.get(loss.page) is some(page) {
        collation.note_loss(page, loss.note)
      }
      :rescan_order(order) => if page_at.get(order.page) is some(page) {
        collation.order_rescan(page)
      }
      :correction | :closing => {}
    }
  }

  if collation.images.size != images.size { panic("every image came with a scan") }
  collation
}

// Returns none if the scan's neighbors are gone or out of order, so that nothing can be placed.
fn pages_between(scan: Scan, page_at: Map<PageName, Size>, page_count: Size) -> (Size, Size)? {
  first = if scan.after is some(name) { (try page_at.get(name)) + 1 } else { 0 }
  end = if scan.before is some(name) { try page_at.get(name) } else { page_count }
  if first <= end { (first, end) } else { none }
}
