// Works a volume's history through again, after its expected pages have been corrected.
//
// Carrying the old places over wouldn't do: with one more page between its neighbors, an unnumbered
// image no longer has just one position.
import ./collation { Collation, Image }
import ./decisions { decisions_are_recorded, has_loss, spot_of }
import ./guesses { has_no_guesses, lies_between, stays_sure }
import ./history { Choice, Entry, Order, Spot }
import ./layout { Page }
import ./drift { DriftLog, fits_between }
import ./orders {
  SetAside, follows_orders, hides_no_image, image_count, is_not_hidden, lies_aside,
  revives_no_image,
}
import ./stretch { PageIndex }

// An archivist's decision stands if its page is still expected, but a page that turns out to have
// an image isn't lost, and nor is an insert that has been moved.
pub fn replay(pages: List<Page>, history: [Entry], images: [Image]) -> Collation {
  proved require pages.all_distinct(page => page.name)
  claim result.images == images and result.pages == pages
  claim has_no_guesses(result, history) and decisions_are_recorded(result, history)
  claim follows_orders(result, history) and result.has_true_lacks()

  index = PageIndex(pages)
  image_at = Map.of_pairs(List.filled_by(images.size, at => (images[at].file, Size(at))))
  var collation = Collation(pages)
  var noted_at: List<Spot?> = List.filled(pages.size, none)  // of each page's last note that holds
  var drift_log = DriftLog()
  for at, entry in history {
    invariant collation.images == images[..collation.images.size]
    invariant collation.images.size == image_count(history[..at])

    // The collation so far is that of a volume whose history ended here.
    invariant has_no_guesses(collation, history[..at])
      and decisions_are_recorded(collation, history[..at])
    invariant revives_no_image(collation, history[..at]) and collation.has_true_lacks()

    spec was = collation
    match entry.event {
      :scan(scan) => {
        done = collation.images.size
        scanned = images[done..done + scan.images]
        drift = drift_log.drift_of(collation, scan)
        (first, end) = index.stretch(scan, scanned) else (0, 0)
        is_kept = drift is :steady
          or (drift is :moved and fits_between(collation, scan, scanned, first, end))
        collation.splice(scanned, first, if is_kept { end } else { first })
        drift_log.add_report(scan, drift)
        prove lies_between(pages, collation.places, scan, done, collation.images.size)
      }
      :choice(choice) => {
        image = image_at.get(choice.file) else panic("images are never deleted")
        named = index.find(choice.page)
        if page_of_choice(collation, choice, image, named, drift_log) is some(page) {
          if collation.places[image]?.page != page { drift_log.add_carried(image) }
          robbed = collation.page_that_chose(image)
          collation.choose(page, image)
          if robbed is some(other) and other != page {
            settle_again(edit collation, other, history[..at + 1])
          }
        }
      }
      :loss(loss) => if index.find(loss.page) is some(page)
          and loss.holds_at(spot_of(pages, page)) {
        if collation.outcomes[page] is not :chosen(_) { collation.note_loss(page, loss.note) }
        noted_at[page] = loss.spot
      }
      :rescan_order(order) => {
        if index.find(order.page) is some(page) {
          repeat_order(edit collation, page, order, noted_at[page])
        }

        take_off_pages(edit collation, order, noted_at, history[..at + 1])
      }
      :rejection(order) => {
        if index.find(order.page) is some(page) {
          repeat_rejection(edit collation, page, order, noted_at[page])
        }

        take_off_pages(edit collation, order, noted_at, history[..at + 1])
      }
      :correction | :closing | :clearing(_) => {}
    }

    proof stays_sure(was, collation, history[..at], was.images.size)
  }

  if collation.images.size != images.size { panic("every image came with a scan") }
  settle_the_rest(edit collation, history)
  collation
}

// A choice is for the page that it `named`. But one between a page's images goes with them, since
// that name may be gone, or be another sheet's. Nor does it bring a rescan that has lost its place
// back to the name that it had.
fn page_of_choice(
  collation: Collation,
  choice: Choice,
  image: Size,
  named: Size?,
  drift_log: DriftLog,
) -> Size? {
  claim result is none
    or result == named
    or (choice.among is some(among) and any other in among { other != image })

  among = choice.among else return named
  was_there = among.has(image)
  if was_there and drift_log.is_stray(collation, image) { return none }

  page = collation.places[image]?.page else return named
  rivals = among.filter(other => other != image)
  are_together = rivals.any(rival => collation.places[rival]?.page == page)
  goes_along = if named is none {
    are_together
  } else {
    was_there and (are_together or rivals.any(rival => drift_log.is_stray(collation, rival)))
  }

  if goes_along { page } else { named }
}

// It doesn't undo a note of loss or a choice that wasn't on its page when it was given.
fn repeat_order(edit collation: Collation, page: Size, order: Order, noted_at: Spot?) {
  if collation.outcomes[page] is :lost(_) and order.spares(noted_at) { return }
  if collation.chosen_image(page) is some(image)
      and collation.is_decided(page)
      and order.set_aside?.has(image) == false {
    return
  }

  collation.order_rescan(page)
}

// The corrected pages may bring back a note of loss, which a clerk can't overrule. But a note gave
// way to any legible picture that the clerk went on to reject.
fn repeat_rejection(edit collation: Collation, page: Size, rejection: Order, noted_at: Spot?) {
  gave_way = rejection.set_aside is some(images)
    and images.any(
      image => collation.images[image].legible and collation.places[image]?.page == page
    )
  if gave_way or collation.outcomes[page] is not :lost(_) {
    repeat_order(edit collation, page, rejection, noted_at)
  }
}

// An order's images are set aside on whatever pages they're now on. A note of loss that gave way to
// one of them holds again.
fn take_off_pages(edit collation: Collation, order: Order, noted_at: [Spot?], history: [Entry]) {
  claim collation.pages == old collation.pages and collation.images == old collation.images
  claim collation.places == old collation.places
  claim if (old collation).has_true_lacks() { collation.has_true_lacks() }
  claim every page, outcome in collation.outcomes {
    is_settled_by(history, collation, page)
      or (outcome == (old collation.outcomes)[page]
        and not (outcome is :chosen(image) and order.set_aside?.has(image) == true))
  }

  images = order.set_aside else return
  for at, image in images {
    invariant every page, outcome in collation.outcomes {
      is_settled_by(history, collation, page)
        or (outcome == (old collation.outcomes)[page]
          and not (outcome is :chosen(chosen) and images[..at].has(chosen)))
    }

    page = collation.page_that_chose(image) else continue
    collation.order_rescan(page)
    if noted_at[page] is not none { settle_again(edit collation, page, history) }
  }
}

// The page has no image that this history sets aside, and no note of loss that isn't in it.
spec fn is_settled_by(history: [Entry], collation: Collation, page: Size) -> Bool {
  match collation.outcomes[page] {
    :chosen(image) => not lies_aside(collation, history, image)
    :lost(note) =>
      has_loss(history, collation.pages[page].name, spot_of(collation.pages, page), note)
    :wanted(_) => true
  }
}

// Gives each page that's still wanted or lost its best legible image that no order set aside. This
// comes last, so that such an image never stands in the way of the rescan that was ordered.
fn settle_the_rest(edit collation: Collation, history: [Entry]) {
  claim collation.pages == old collation.pages and collation.images == old collation.images
  claim collation.places == old collation.places
  claim if (old collation).has_true_lacks() { collation.has_true_lacks() }
  claim hides_no_image(collation, history)
  claim every page, outcome in collation.outcomes {
    outcome == (old collation.outcomes)[page]
      or ((old collation.outcomes)[page] is not :chosen(_)
        and outcome is :chosen(image)
        and not lies_aside(collation, history, image))
  }

  set_aside = SetAside(history)
  ranked = best_first(collation.images, history)
  for at, image in ranked {
    invariant every done in ranked[..at] { is_not_hidden(collation, history, done) }

    if not set_aside.holds(collation, image) { collation.fall_back_on(image) }
  }
}

// The latest report's images come first. Of those, the ones that show a number do, from the last.
fn best_first(images: [Image], history: [Entry]) -> List<Size> {
  claim every image in 0..images.size { result.has(image) }

  var reports = List<Int>()  // one for each image
  for at, entry in history {
    if entry.event is :scan(scan) { reports.grow_by(scan.images, at) }
  }

  List
    .filled_by(images.size, image => Size(image))
    .sorted_by(image => (-reports[image], images[image].number is none, -image))
}

// A decision has taken the image that the corrected pages gave to this one. So any note of loss
// holds after all, unless the page has another image. If a rescan of it was ordered, or it has an
// image that's set aside, `settle_the_rest` looks for one that isn't.
fn settle_again(edit collation: Collation, page: Size, history: [Entry]) {
  proved require page < collation.pages.size and collation.outcomes[page] is :wanted(_)
  claim collation.pages == old collation.pages and collation.images == old collation.images
  claim collation.places == old collation.places
  claim if (old collation).has_true_lacks() { collation.has_true_lacks() }
  claim every other in 0..collation.pages.size {
    other == page or collation.outcomes[other] == (old collation.outcomes)[other]
  }

  claim is_settled_by(history, collation, page)

  name = collation.pages[page].name
  spot = spot_of(collation.pages, page)
  set_aside = SetAside(history)
  var is_ordered = collation.images_on(page)
    .any(image => collation.images[image].legible and set_aside.holds(collation, image))
  if is_ordered { collation.order_rescan(page) }

  var noted_at: Spot? = none
  for entry in history {
    invariant is_ordered or every image, place in collation.places {
      not (place?.page == page
        and collation.images[image].legible
        and lies_aside(collation, history, image))
    }

    match entry.event {
      :loss(loss) if loss.page == name and loss.holds_at(spot) => {
        collation.note_loss(page, loss.note)
        noted_at = loss.spot
      }
      :rescan_order(order) if order.page == name => {
        repeat_order(edit collation, page, order, noted_at)
        is_ordered = true
      }
      :rejection(order) if order.page == name => {
        repeat_rejection(edit collation, page, order, noted_at)
        is_ordered = true
      }
      else => {}
    }
  }

  if not is_ordered { collation.offer_another(page) }
}
