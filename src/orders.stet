// Which images the orders for rescans have set aside. A clerk's rejection counts as an order here.
import ./collation { Collation }
import ./decisions { spot_of }
import ./history { Entry, Order, image_count, is_ever_chosen }
import ./layout { Note, PageName }

// An image that an order lists is set aside on every page, until an archivist chooses its file. An
// order that has no list sets aside all that were reported before it, but only for its own `page`.
pub spec fn is_set_aside(history: [Entry], page: PageName?, image: Size, file: Str) -> Bool {
  claim if result { image < image_count(history) }

  last = history.last() else return false
  earlier = history[..history.size - 1]
  if last.event is :choice(choice) and choice.file == file { return false }
  is_set_aside(earlier, page, image, file)
    or (last.event is :rescan_order(order) | :rejection(order)
      and image < image_count(earlier)
      and (order.set_aside?.has(image) else (order.page == page)))
}

// It's set aside for the page that it's on.
pub spec fn lies_aside(collation: Collation, history: [Entry], image: Size) -> Bool {
  collation.places.get(image) is some(some(place))
    and is_set_aside(history, collation.pages[place.page].name, image, collation.images[image].file)
}

// Going from `was` to `now` sets aside the images that are on this page, for every page that they
// may come to be on, and no others.
pub spec fn sets_aside_just(
  page: PageName,
  collation: Collation,
  was: [Entry],
  now: [Entry],
) -> Bool {
  every name: PageName {
    every image, place in collation.places {
      is_set_aside(now, name, image, collation.images[image].file)
        == (is_set_aside(was, name, image, collation.images[image].file)
          or (place is some(it) and collation.pages[it.page].name == page))
    }
  }
}

// A page that has a legible image is never lost or wanting, unless an order set aside that very
// image. Such an image would be in neither the list of pages nor that of unplaced files.
pub spec fn hides_no_image(collation: Collation, history: [Entry]) -> Bool {
  every image in 0..collation.images.size { is_not_hidden(collation, history, image) }
}

pub spec fn is_not_hidden(collation: Collation, history: [Entry], image: Size) -> Bool {
  if collation.places.get(image) is some(some(place)) and collation.images[image].legible {
    collation.outcomes[place.page] is :chosen(_) or lies_aside(collation, history, image)
  } else {
    true
  }
}

// No page has an image that's set aside.
pub spec fn revives_no_image(collation: Collation, history: [Entry]) -> Bool {
  every outcome in collation.outcomes {
    if outcome is :chosen(image) { not lies_aside(collation, history, image) }
  }
}

pub spec fn follows_orders(collation: Collation, history: [Entry]) -> Bool {
  collation.images.size == image_count(history)
    and hides_no_image(collation, history)
    and revives_no_image(collation, history)
}

// What a history's orders have set aside. This has the position in it of the last entry that listed
// each image, chose each file, or ordered each page with no list.
pub type SetAside {
  listed_at: Map<Size, Int> = Map(),
  pub readonly chosen_at: Map<Text, Int> = Map(),
  unlisted: Map<PageName, Unlisted> = Map(),
}

data Unlisted { at: Int, reported: Int }

pub fn SetAside.new(history: [Entry]) -> SetAside {
  claim result.is_of(history)

  var found = SetAside {}, reported = 0
  for at, entry in history {
    invariant reported == image_count(history[..at]) and found.is_of(history[..at])
    invariant every _, chosen in found.chosen_at { 0 <= chosen < at }
    invariant every _, listed in found.listed_at { listed < at }
    invariant every _, order in found.unlisted { order.at < at and order.reported <= reported }

    spec was = found
    match entry.event {
      :scan(scan) => reported += scan.images
      :choice(choice) => found.chosen_at[choice.file] = at
      :rescan_order(order) | :rejection(order) => if order.set_aside is some(images) {
        for done, image in images {
          invariant identical(found.chosen_at, was.chosen_at)
            and identical(found.unlisted, was.unlisted)
          invariant every other: Size {
            found.listed_at.get(other)
              == if other < reported and images[..done].has(other) {
                some(at)
              } else {
                was.listed_at.get(other)
              }
          }

          if image < reported { found.listed_at[image] = at }
        }
      } else {
        found.unlisted[order.page] = Unlisted { at, reported }
      }
      else => {}
    }
  }

  found
}

spec fn SetAside.is_of(self, history: [Entry]) -> Bool {
  (every file: Text { @chosen_at.has(file) == is_ever_chosen(history, file) })
    and every page: PageName? {
      every image: Size {
        every file: Text {
          @has(page, image, file) == is_set_aside(history, page, image, file)
        }
      }
    }
}

fn SetAside.has(self, page: PageName?, image: Size, file: Str) -> Bool {
  chosen_at = @chosen_at.get(file) else -1
  if @listed_at.get(image) is some(at) and at > chosen_at { return true }
  order = @unlisted.get(page else return false) else return false
  order.at > chosen_at and image < order.reported
}

// Whether an image is set aside for the page that it's on.
pub fn SetAside.holds(self, collation: Collation, image: Size) -> Bool {
  collation.places[image] is some(place)
    and @has(collation.pages[place.page].name, image, collation.images[image].file)
}

// What an order for a rescan of this page records, whether an archivist or the clerk gives it.
pub fn order_for(collation: Collation, page: Size, note: Note, history: [Entry]) -> Order {
  Order {
    page: collation.pages[page].name,
    note,
    set_aside: still_standing(collation, page, history),
    spot: spot_of(collation.pages, page),
  }
}

// The images on a page that aren't yet set aside for every page.
fn still_standing(collation: Collation, page: Size, history: [Entry]) -> List<Size> {
  claim every image: Size {
    result.has(image)
      == (image < collation.images.size
        and collation.places[image]?.page == page
        and not is_set_aside(history, none, image, collation.images[image].file))
  }

  set_aside = SetAside(history)
  collation.images_on(page)
    .filter(image => { not set_aside.has(none, image, collation.images[image].file) })
}
