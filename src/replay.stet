// Works a volume's history through again, after its expected pages have been corrected.
//
// Carrying the old places over wouldn't do: with one more page between its neighbors, an unnumbered
// image no longer has just one position.
import ./collation { Collation, Image }
import ./decisions { decisions_are_recorded, has_loss }
import ./guesses { has_no_guesses, stays_sure }
import ./history { Entry }
import ./layout { Page }
import ./orders { follows_orders, has_order }
import ./stretch { PageIndex }

// An archivist's decision stands if its page is still expected, but a page that turns out to have
// an image isn't lost.
pub fn replay(pages: List<Page>, history: [Entry], images: [Image]) -> Collation {
  claim result.images == images and result.pages == pages
  claim has_no_guesses(result, history) and decisions_are_recorded(result, history)
  claim follows_orders(result, history) and result.has_true_lacks()

  index = PageIndex(pages)
  image_at = Map.of_pairs(List.filled_by(images.size, at => (images[at].file, Size(at))))
  var collation = Collation(pages)
  for at, entry in history {
    invariant collation.images == images[..collation.images.size]

    // The collation so far is that of a volume whose history ended here.
    invariant has_no_guesses(collation, history[..at])
      and decisions_are_recorded(collation, history[..at])
    invariant follows_orders(collation, history[..at]) and collation.has_true_lacks()

    spec was = collation
    match entry.event {
      :scan(scan) => {
        done = collation.images.size
        scanned = images[done..done + scan.images]
        (first, end) = index.stretch(scan, scanned) else (0, 0)
        collation.splice(scanned, first, end)
      }
      :choice(choice) => if index.find(choice.page) is some(page) {
        image = image_at.get(choice.file) else panic("images are never deleted")
        robbed = collation.page_that_chose(image)
        collation.choose(page, image)
        if robbed is some(other) and other != page {
          settle_again(edit collation, other, history[..at])
        }
      }
      :loss(loss) => if index.find(loss.page) is some(page) {
        if collation.outcomes[page] is not :chosen(_) { collation.note_loss(page, loss.note) }
      }
      :rescan_order(order) => if index.find(order.page) is some(page) {
        collation.order_rescan(page)
      }
      :correction | :closing => {}
    }

    proof stays_sure(was, collation, history[..at], was.images.size)
  }

  if collation.images.size != images.size { panic("every image came with a scan") }
  collation
}

// A choice has taken the image that the corrected pages gave to this one. So any note of loss holds
// after all, unless the page has another image that no order for a rescan may have set aside.
fn settle_again(edit collation: Collation, page: Size, history: [Entry]) {
  proved require page < collation.pages.size and collation.outcomes[page] is :wanted(_)
  claim collation.pages == old collation.pages and collation.images == old collation.images
  claim collation.places == old collation.places
  claim if (old collation).has_true_lacks() { collation.has_true_lacks() }
  claim every other in 0..collation.pages.size {
    other == page or collation.outcomes[other] == (old collation.outcomes)[other]
  }

  claim if collation.outcomes[page] is :lost(note) {
    has_loss(history, collation.pages[page].name, note)
  }

  claim collation.outcomes[page] is :chosen(_)
    or has_order(history, collation.pages[page].name)
    or not collation.has_image_on(page, legible: true)

  name = collation.pages[page].name
  var is_ordered = false
  for at, entry in history {
    invariant collation.outcomes[page] is not :chosen(_)
    invariant if collation.outcomes[page] is :lost(note) { has_loss(history[..at], name, note) }

    match entry.event {
      :loss(loss) if loss.page == name => collation.note_loss(page, loss.note)
      :rescan_order(order) if order.page == name => {
        collation.order_rescan(page)
        is_ordered = true
      }
      else => {}
    }
  }

  if not is_ordered { collation.offer_another(page) }
}
