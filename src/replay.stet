// Works a volume's history through again, after its expected pages have been corrected.
//
// Carrying the old places over wouldn't do: with one more page between its neighbors, an unnumbered
// image no longer has just one position.
import ./collation { Collation, FileName, Image }
import ./decisions { decisions_are_recorded, has_loss, spot_of }
import ./drift { DriftLog, fits_between }
import ./history { Choice, Entry, Loss, Order, Scan, Spot, image_count }
import ./layout { Page }
import ./old_data
import ./orders {
  SetAside, follows_orders, hides_no_image, is_not_hidden, lies_aside, revives_no_image,
}
import ./placements { placements_are_sure, lies_between, stays_sure }
import ./stretch { PageIndex }

// An archivist's decision stands if its page is still expected, but a page that turns out to have
// an image isn't lost, and nor is an insert that has been moved.
pub fn replay(pages: List<Page>, history: [Entry], images: [Image]) -> Collation {
  proved require pages.all_distinct(page => page.name)
  claim result.images == images and result.pages == pages
  claim placements_are_sure(result, history) and decisions_are_recorded(result, history)
  claim follows_orders(result, history) and result.has_true_lacks()

  var work = Replay(pages, images)
  for at, entry in history {
    invariant work.collation.pages == pages
    invariant work.collation.images == images[..work.collation.images.size]
    invariant is_replay_of(work.collation, history[..at])

    so_far = history[..at + 1]
    spec was = work.collation
    match entry.event {
      :scan(scan) => {
        done = work.collation.images.size
        work.repeat_scan(scan, images[done..done + scan.images])
      }
      :choice(choice) => work.repeat_choice(choice, so_far)
      :loss(loss) => work.repeat_loss(loss)
      :rescan_order(order) | :rejection(order) =>
        work.repeat_order(order, is_rejection: entry.event is :rejection(_), history: so_far)
      :correction | :closing | :clearing(_) => {}
    }

    proof stays_sure(was, work.collation, history[..at], was.images.size)
  }

  var collation = take work.collation
  if collation.images.size != images.size { panic("every image came with a scan") }
  choose_leftovers(edit collation, history)
  collation
}

// The collation is that of a volume whose history ends here, except that a page may still lack an
// image that `choose_leftovers` will give it.
spec fn is_replay_of(collation: Collation, history: [Entry]) -> Bool {
  collation.images.size == image_count(history)
    and placements_are_sure(collation, history)
    and decisions_are_recorded(collation, history)
    and revives_no_image(collation, history)
    and collation.has_true_lacks()
}

// The work so far. A method that takes a `history` is given it up to and including its own entry.
type Replay {
  collation: Collation,
  index: PageIndex,
  image_at: Map<FileName, Size>,
  noted_at: List<Spot?>,  // for each page, the spot of its last note of loss that holds
  drift_log: DriftLog = DriftLog(),
}
  claim @index.pages == @collation.pages

fn Replay.new(pages: List<Page>, images: [Image]) -> Replay {
  Replay {
    collation: Collation(pages),
    index: PageIndex(pages),
    image_at: Map.of_pairs(List.filled_by(images.size, at => (images[at].file, Size(at)))),
    noted_at: List.filled(pages.size, none),
  }
}

// ## Reports

// A rescan that has lost its place is aligned with no pages, which leaves all of it unplaced.
fn Replay.repeat_scan(edit self, scan: Scan, scanned: [Image]) {
  drift = @drift_log.drift_of(@collation, scan)
  (first, end) = @index.stretch(scan, scanned) else (0, 0)
  keeps_its_place = match drift {
    :steady => true
    :moved => fits_between(@collation, scan, scanned, first, end)
    :adrift => false
  }

  spec done = @collation.images.size
  @collation.splice(scanned, first, if keeps_its_place { end } else { first })
  @drift_log.add_report(scan, drift)
  prove lies_between(@collation.pages, @collation.places, scan, done, @collation.images.size)
}

// ## Choices

fn Replay.repeat_choice(edit self, choice: Choice, history: [Entry]) {
  image = @image_at.get(choice.file) else panic("images are never deleted")
  page = @page_of_choice(choice, image) else return
  if @collation.places[image]?.page != page { @drift_log.add_carried(image) }
  robbed = @collation.page_that_chose(image)
  @collation.choose(page, image)
  if robbed is some(other) and other != page { redecide_page(edit @collation, other, history) }
}

// A choice is for the page that it named. But one between a page's images goes with them, since
// that name may be gone, or be another sheet's. Returns none if the choice lapses.
fn Replay.page_of_choice(self, choice: Choice, image: Size) -> Size? {
  claim result is none
    or result == @index.find(choice.page)
    or (choice.among is some(among) and any other in among { other != image })

  named = @index.find(choice.page)
  among = choice.among else return named  // see old_data.stet
  was_on_its_page = among.has(image)

  // It doesn't bring a rescan that has lost its place back to the name that it had.
  if was_on_its_page and @drift_log.is_stray(@collation, image) { return none }

  // An archivist who moved the image meant the page that they named, while there is one.
  if not was_on_its_page and named is not none { return named }

  // It goes along if another of those images is still on a page with the chosen one.
  page = @collation.places[image]?.page else return named
  rivals = among.filter(other => other != image)
  if rivals.any(rival => @collation.places[rival]?.page == page) { return page }

  // A rival that has lost its place shows that the name has gone to another sheet.
  if named is not none and rivals.any(rival => @drift_log.is_stray(@collation, rival)) {
    return page
  }

  named
}

// ## Notes of loss

fn Replay.repeat_loss(edit self, loss: Loss) {
  page = @index.find(loss.page) else return
  if not holds_at(loss, spot_of(@collation.pages, page)) { return }
  if @collation.outcomes[page] is not :chosen(_) { @collation.note_loss(page, loss.note) }
  @noted_at[page] = loss.spot
}

fn holds_at(loss: Loss, spot: Spot) -> Bool { loss.spot == spot or old_data.holds_anywhere(loss) }

// ## Orders and rejections

// An order applies to the page that has its page's name now, and to its images, wherever they are.
fn Replay.repeat_order(edit self, order: Order, is_rejection: Bool, history: [Entry]) {
  if @index.find(order.page) is some(page) {
    order_page(edit @collation, page, order, is_rejection, @noted_at[page])
  }

  set_images_aside(edit @collation, order, @noted_at, history)
}

// Makes the page wanted, unless it has a decision that the order spares. `noted_at` is the spot of
// its note of loss, if it has one.
fn order_page(
  edit collation: Collation,
  page: Size,
  order: Order,
  is_rejection: Bool,
  noted_at: Spot?,
) {
  is_spared = match collation.outcomes[page] {
    // The order didn't mean a choice that wasn't on its page when it was given. An
    // `old_data.BlanketOrder` meant any.
    :chosen(image) => collation.is_decided(page) and order.set_aside?.has(image) == false

    // Nor did it mean such a note of loss. And a clerk can't overrule a note, though it gave way to
    // any legible image that they went on to reject.
    :lost(_) => spares_note(order, noted_at)
      or (is_rejection and not lists_legible_image(order, collation, page))
    :wanted(_) => false
  }

  if not is_spared { collation.order_rescan(page) }
}

// A note that was made at another spot didn't hold when the order was given.
fn spares_note(order: Order, noted_at: Spot?) -> Bool {
  old_data.can_compare_spots(order, noted_at) and order.spot != noted_at
}

// Whether a legible image that the order set aside is on this page.
fn lists_legible_image(order: Order, collation: Collation, page: Size) -> Bool {
  images = order.set_aside else return false
  images.any(image => collation.images[image].legible and collation.places[image]?.page == page)
}

// No page keeps one of the order's images. A note of loss that gave way to one of them holds again.
fn set_images_aside(edit collation: Collation, order: Order, noted_at: [Spot?], history: [Entry]) {
  claim collation.pages == old collation.pages and collation.images == old collation.images
  claim collation.places == old collation.places
  claim if (old collation).has_true_lacks() { collation.has_true_lacks() }
  claim every page, outcome in collation.outcomes {
    is_settled_by(history, collation, page)
      or (outcome == (old collation.outcomes)[page]
        and not (outcome is :chosen(image) and order.set_aside?.has(image) == true))
  }

  images = order.set_aside else return  // An `old_data.BlanketOrder` has none of its own.
  for at, image in images {
    invariant every page, outcome in collation.outcomes {
      is_settled_by(history, collation, page)
        or (outcome == (old collation.outcomes)[page]
          and not (outcome is :chosen(chosen) and images[..at].has(chosen)))
    }

    page = collation.page_that_chose(image) else continue
    collation.order_rescan(page)

    // A note that has no spot stays set aside (see old_data.stet).
    if noted_at[page] is not none { redecide_page(edit collation, page, history) }
  }
}

// ## A page that a decision has left without its image

// Repeats just this page's notes of loss and orders, since the image that they gave way to is gone.
// The page then takes another of its images, if it has one. But if a rescan of it was ordered, or
// it has an image that's set aside, that waits for `choose_leftovers`.
fn redecide_page(edit collation: Collation, page: Size, history: [Entry]) {
  proved require page < collation.pages.size and collation.outcomes[page] is :wanted(_)
  claim collation.pages == old collation.pages and collation.images == old collation.images
  claim collation.places == old collation.places
  claim if (old collation).has_true_lacks() { collation.has_true_lacks() }
  claim every other in 0..collation.pages.size {
    other == page or collation.outcomes[other] == (old collation.outcomes)[other]
  }

  claim is_settled_by(history, collation, page)

  name = collation.pages[page].name
  spot = spot_of(collation.pages, page)
  set_aside = SetAside(history)
  var is_ordered = collation.images_on(page)
    .any(image => collation.images[image].legible and set_aside.holds(collation, image))
  if is_ordered { collation.order_rescan(page) }

  var noted_at: Spot? = none
  for entry in history {
    invariant is_ordered or every image, place in collation.places {
      not (place?.page == page
        and collation.images[image].legible
        and lies_aside(collation, history, image))
    }

    match entry.event {
      :loss(loss) if loss.page == name and holds_at(loss, spot) => {
        collation.note_loss(page, loss.note)
        noted_at = loss.spot
      }
      :rescan_order(order) | :rejection(order) if order.page == name => {
        order_page(edit collation, page, order, entry.event is :rejection(_), noted_at)
        is_ordered = true
      }
      else => {}
    }
  }

  if not is_ordered { collation.offer_another(page) }
}

// The page has no image that this history sets aside, and no note of loss that isn't in it.
spec fn is_settled_by(history: [Entry], collation: Collation, page: Size) -> Bool {
  match collation.outcomes[page] {
    :chosen(image) => not lies_aside(collation, history, image)
    :lost(note) =>
      has_loss(history, collation.pages[page].name, spot_of(collation.pages, page), note)
    :wanted(_) => true
  }
}

// ## After the last entry

// Gives each page that's still wanted or lost its best legible image that no order set aside. This
// comes last, so that such an image never stands in the way of the rescan that was ordered.
fn choose_leftovers(edit collation: Collation, history: [Entry]) {
  claim collation.pages == old collation.pages and collation.images == old collation.images
  claim collation.places == old collation.places
  claim if (old collation).has_true_lacks() { collation.has_true_lacks() }
  claim hides_no_image(collation, history)
  claim every page, outcome in collation.outcomes {
    outcome == (old collation.outcomes)[page]
      or ((old collation.outcomes)[page] is not :chosen(_)
        and outcome is :chosen(image)
        and not lies_aside(collation, history, image))
  }

  set_aside = SetAside(history)
  ranked = best_first(collation.images, history)
  for at, image in ranked {
    invariant every done in ranked[..at] { is_not_hidden(collation, history, done) }

    if not set_aside.holds(collation, image) { collation.fall_back_on(image) }
  }
}

// The latest report's images come first. Of those, the ones that show a number do, from the last.
fn best_first(images: [Image], history: [Entry]) -> List<Size> {
  claim every image in 0..images.size { result.has(image) }

  var reports = List<Int>()  // one for each image
  for at, entry in history {
    if entry.event is :scan(scan) { reports.grow_by(scan.images, at) }
  }

  List
    .filled_by(images.size, image => Size(image))
    .sorted_by(image => (-reports[image], images[image].number is none, -image))
}
