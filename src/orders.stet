// Which images the orders for rescans have set aside. A clerk's rejection counts as an order here.
import ./collation { Collation }
import ./history { Entry }
import ./layout { PageName }

// An order that has no list of its images sets aside all that were reported before it.
pub spec fn is_set_aside(history: [Entry], page: PageName, image: Size) -> Bool {
  claim if result { image < image_count(history) and has_order(history, page) }

  last = history.last() else return false
  earlier = history[..history.size - 1]
  is_set_aside(earlier, page, image)
    or (last.event is :rescan_order(order) | :rejection(order)
      and order.page == page
      and image < image_count(earlier)
      and order.set_aside?.has(image) != false)
}

// Going from `was` to `now` sets aside the images that are on this page, and no others.
pub spec fn sets_aside_just(
  page: PageName,
  collation: Collation,
  was: [Entry],
  now: [Entry],
) -> Bool {
  every name: PageName {
    every image, place in collation.places {
      is_set_aside(now, name, image)
        == (is_set_aside(was, name, image)
          or (name == page and place is some(it) and collation.pages[it.page].name == name))
    }
  }
}

pub spec fn image_count(history: [Entry]) -> Int {
  history.sum(entry => if entry.event is :scan(scan) { scan.images } else { 0 })
}

pub spec fn has_order(history: [Entry], page: PageName) -> Bool {
  any entry in history {
    entry.event is :rescan_order(order) | :rejection(order) and order.page == page
  }
}

// A page that has a legible image is never lost or wanting, unless an order set aside that very
// image. Such an image would be in neither the list of pages nor that of unplaced files.
pub spec fn hides_no_image(collation: Collation, history: [Entry]) -> Bool {
  every image in 0..collation.images.size { is_not_hidden(collation, history, image) }
}

pub spec fn is_not_hidden(collation: Collation, history: [Entry], image: Size) -> Bool {
  if collation.places.get(image) is some(some(place)) and collation.images[image].legible {
    collation.outcomes[place.page] is :chosen(_)
      or is_set_aside(history, collation.pages[place.page].name, image)
  } else {
    true
  }
}

// Only an archivist can choose an image for a page that it was set aside for.
pub spec fn revives_no_image(collation: Collation, history: [Entry]) -> Bool {
  every page, outcome in collation.outcomes {
    if outcome is :chosen(image) and is_set_aside(history, collation.pages[page].name, image) {
      collation.places[image]?.by_archivist == true
    }
  }
}

pub spec fn follows_orders(collation: Collation, history: [Entry]) -> Bool {
  collation.images.size == image_count(history)
    and hides_no_image(collation, history)
    and revives_no_image(collation, history)
}

// What a history's orders have set aside for each page.
pub type SetAside {
  listed: Map<PageName, Set<Size>> = Map(),
  all_before: Map<PageName, Int> = Map(),  // for the orders that have no list
}

pub fn SetAside.new(history: [Entry]) -> SetAside {
  claim every page: PageName {
    every image: Size {
      result.has(page, image) == is_set_aside(history, page, image)
    }
  }

  var found = SetAside {}, reported = 0
  for at, entry in history {
    invariant reported == image_count(history[..at])
    invariant every page: PageName {
      every image: Size {
        found.has(page, image) == is_set_aside(history[..at], page, image)
      }
    }

    if entry.event is :scan(scan) { reported += scan.images }
    :rescan_order(order) | :rejection(order) = entry.event else continue
    if order.set_aside is some(images) {
      found.listed.get_or_insert(order.page, Set()).extend(images.filter(image => image < reported))
    } else {
      found.all_before[order.page] = reported
    }
  }

  found
}

pub fn SetAside.has(self, page: PageName, image: Size) -> Bool {
  @listed.get(page)?.has(image) == true or (@all_before.get(page) is some(end) and image < end)
}

// The images on a page that haven't been set aside for it yet.
pub fn still_standing(collation: Collation, page: Size, history: [Entry]) -> List<Size> {
  require page < collation.pages.size
  claim every image: Size {
    result.has(image)
      == (image < collation.images.size
        and collation.places[image]?.page == page
        and not is_set_aside(history, collation.pages[page].name, image))
  }

  set_aside = SetAside(history)
  var images = List<Size>()
  for image, place in collation.places {
    if place?.page == page and not set_aside.has(collation.pages[page].name, image) {
      images.push(image)
    }
  }

  images
}
