// Which images the orders for rescans have set aside. A clerk's rejection counts as an order here.
import ./collation { Collation }
import ./decisions { spot_of }
import ./history { Entry, Order, image_count, is_ever_chosen }
import ./layout { Note, PageName }
import ./old_data

// An image that an order lists is set aside on every page, until an archivist chooses its file. So
// `page` only matters for an `old_data.BlanketOrder`, which sets aside all the images that were
// reported before it, but only for its own page.
pub spec fn is_set_aside(history: [Entry], page: PageName?, image: Size, file: Str) -> Bool {
  claim if result { image < image_count(history) }

  last = history.last() else return false
  earlier = history[..history.size - 1]
  if last.event is :choice(choice) and choice.file == file { return false }
  is_set_aside(earlier, page, image, file)
    or (last.event is :rescan_order(order) | :rejection(order)
      and image < image_count(earlier)
      and (order.set_aside?.has(image) else (order.page == page)))
}

// An order that lists it has set it aside. Asking about no page leaves out the blanket orders, each
// of which is for one page.
spec fn is_set_aside_everywhere(history: [Entry], image: Size, file: Str) -> Bool {
  is_set_aside(history, none, image, file)
}

// It's set aside for the page that it's on.
pub spec fn lies_aside(collation: Collation, history: [Entry], image: Size) -> Bool {
  collation.places.get(image) is some(some(place))
    and is_set_aside(history, collation.pages[place.page].name, image, collation.images[image].file)
}

// Going from `was` to `now` sets aside the images that are on this page, for every page that they
// may come to be on, and no others.
pub spec fn sets_aside_just(
  page: PageName,
  collation: Collation,
  was: [Entry],
  now: [Entry],
) -> Bool {
  every name: PageName {
    every image, place in collation.places {
      is_set_aside(now, name, image, collation.images[image].file)
        == (is_set_aside(was, name, image, collation.images[image].file)
          or (place is some(it) and collation.pages[it.page].name == page))
    }
  }
}

// A page that has a legible image is never lost or wanting, unless an order set aside that very
// image. Such an image would be in neither the list of pages nor that of unplaced files.
pub spec fn hides_no_image(collation: Collation, history: [Entry]) -> Bool {
  every image in 0..collation.images.size { is_not_hidden(collation, history, image) }
}

pub spec fn is_not_hidden(collation: Collation, history: [Entry], image: Size) -> Bool {
  if collation.places.get(image) is some(some(place)) and collation.images[image].legible {
    collation.outcomes[place.page] is :chosen(_) or lies_aside(collation, history, image)
  } else {
    true
  }
}

// No page has an image that's set aside.
pub spec fn revives_no_image(collation: Collation, history: [Entry]) -> Bool {
  every outcome in collation.outcomes {
    if outcome is :chosen(image) { not lies_aside(collation, history, image) }
  }
}

pub spec fn follows_orders(collation: Collation, history: [Entry]) -> Bool {
  collation.images.size == image_count(history)
    and hides_no_image(collation, history)
    and revives_no_image(collation, history)
}

// What a history's orders have set aside. This has the position in it of the last entry that listed
// each image, chose each file, or gave a blanket order for each page.
pub type SetAside {
  listed_at: Map<Size, Int> = Map(),
  pub readonly chosen_at: Map<Text, Int> = Map(),
  blanket_orders: Map<PageName, old_data.BlanketOrder> = Map(),
}

pub fn SetAside.new(history: [Entry]) -> SetAside {
  claim result.is_of(history)

  var found = SetAside {}, reported = 0
  for at, entry in history {
    invariant reported == image_count(history[..at]) and found.is_of(history[..at])
    invariant every _, chosen in found.chosen_at { 0 <= chosen < at }
    invariant every _, listed in found.listed_at { listed < at }
    invariant every _, order in found.blanket_orders {
      order.at < at and order.reported <= reported
    }

    spec was = found
    match entry.event {
      :scan(scan) => reported += scan.images
      :choice(choice) => found.chosen_at[choice.file] = at
      :rescan_order(order) | :rejection(order) => if order.set_aside is some(images) {
        for done, image in images {
          invariant identical(found.chosen_at, was.chosen_at)
            and identical(found.blanket_orders, was.blanket_orders)
          invariant every other: Size {
            found.listed_at.get(other)
              == if other < reported and images[..done].has(other) {
                some(at)
              } else {
                was.listed_at.get(other)
              }
          }

          if image < reported { found.listed_at[image] = at }
        }
      } else {
        found.blanket_orders[order.page] = old_data.BlanketOrder { at, reported }
      }
      else => {}
    }
  }

  found
}

spec fn SetAside.is_of(self, history: [Entry]) -> Bool {
  (every file: Text { @chosen_at.has(file) == is_ever_chosen(history, file) })
    and every image: Size {
      every file: Text {
        @has_everywhere(image, file) == is_set_aside_everywhere(history, image, file)
          and every page: PageName {
            @has(page, image, file) == is_set_aside(history, page, image, file)
          }
      }
    }
}

fn SetAside.has_everywhere(self, image: Size, file: Str) -> Bool {
  @listed_at.get(image) is some(at) and at > @last_chosen(file)
}

fn SetAside.has(self, page: PageName, image: Size, file: Str) -> Bool {
  @has_everywhere(image, file)
    or (@blanket_orders.get(page) is some(order) and order.covers(image, @last_chosen(file)))
}

fn SetAside.last_chosen(self, file: Str) -> Int { @chosen_at.get(file) else -1 }

// Whether an image is set aside for the page that it's on.
pub fn SetAside.holds(self, collation: Collation, image: Size) -> Bool {
  collation.places[image] is some(place)
    and @has(collation.pages[place.page].name, image, collation.images[image].file)
}

// What an order for a rescan of this page records, whether an archivist or the clerk gives it.
pub fn order_for(collation: Collation, page: Size, note: Note, history: [Entry]) -> Order {
  Order {
    page: collation.pages[page].name,
    note,
    set_aside: still_standing(collation, page, history),
    spot: spot_of(collation.pages, page),
  }
}

// The images on a page that aren't yet set aside for every page. One that only a blanket order set
// aside is among them, so that the new order takes it off other pages too.
fn still_standing(collation: Collation, page: Size, history: [Entry]) -> List<Size> {
  claim every image: Size {
    result.has(image)
      == (image < collation.images.size
        and collation.places[image]?.page == page
        and not is_set_aside_everywhere(history, image, collation.images[image].file))
  }

  set_aside = SetAside(history)
  collation.images_on(page)
    .filter(image => not set_aside.has_everywhere(image, collation.images[image].file))
}
