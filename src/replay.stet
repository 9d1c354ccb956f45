// Works a volume's history through again, after its expected pages have been corrected.
//
// Carrying the old places over wouldn't do: with one more page between its neighbors, an unnumbered
// image no longer has just one position.
import ./collation { Collation, Image }
import ./decisions { decisions_are_recorded, hides_no_image }
import ./guesses { has_no_guesses, stays_sure }
import ./history { Entry }
import ./layout { Page }
import ./stretch { PageIndex }

// An archivist's decision stands if its page is still expected.
pub fn replay(pages: List<Page>, history: [Entry], images: [Image]) -> Collation {
  claim result.images == images and result.pages == pages
  claim has_no_guesses(result, history) and decisions_are_recorded(result, history)
  claim hides_no_image(result, history)

  index = PageIndex(pages)
  image_at = Map.of_pairs(List.filled_by(images.size, at => (images[at].file, Size(at))))
  var collation = Collation(pages)
  for at, entry in history {
    invariant collation.images == images[..collation.images.size]

    // The collation so far is that of a volume whose history ended here.
    invariant has_no_guesses(collation, history[..at])
      and decisions_are_recorded(collation, history[..at])
    invariant hides_no_image(collation, history[..at])

    spec was = collation
    match entry.event {
      :scan(scan) => {
        done = collation.images.size
        scanned = images[done..done + scan.images]
        (first, end) = index.stretch(scan, scanned) else (0, 0)
        collation.splice(scanned, first, end)
      }
      :choice(choice) => if index.find(choice.page) is some(page) {
        collation.choose(page, image_at.get(choice.file) else panic("images are never deleted"))
      }
      :loss(loss) => if index.find(loss.page) is some(page) { collation.note_loss(page, loss.note) }
      :rescan_order(order) => if index.find(order.page) is some(page) {
        collation.order_rescan(page)
      }
      :correction | :closing => {}
    }

    proof stays_sure(was, collation, history[..at], was.images.size)
  }

  if collation.images.size != images.size { panic("every image came with a scan") }
  collation
}
