// Shows what a clearing, a report and a rejection do to a volume's doubts.
part of doubts

// ## Clearings

pub spec fn ends_just(names: [Doubt], was: [Doubt], now: [Doubt]) -> Bool {
  every doubt: Doubt {
    now.has(doubt) == (was.has(doubt) and not any named in names { is_name_of(named, doubt) })
  }
}

pub spec fn are_all_open(names: [Doubt], open: [Doubt]) -> Bool {
  every named in names {
    any doubt in open { is_name_of(named, doubt) }
  }
}

spec fn is_name_of(named: Doubt, doubt: Doubt) -> Bool {
  named == doubt
    or (named is :not_found(short)
      and doubt is :not_found(full)
      and short.page == full.page
      and short.remark is none)
}

pub proof fn after_clearing(
  layout: Layout,
  collation: Collation,
  was: [Entry],
  now: [Entry],
  clearing: Clearing,
) {
  require now.size == was.size + 1 and now[..was.size] == was
  require now[was.size].event == :clearing(clearing)

  claim if open_doubts(layout, collation, was) returns before
      and open_doubts(layout, collation, now) returns after
      and are_all_open(clearing.doubts, before) {
    ends_just(clearing.doubts, before, after)
  }

  if not (Parts.new(layout) returns _ and PageIndex.new(collation.pages) returns _) { return }
  (parts, index) = (Parts(layout), PageIndex(collation.pages))

  prove every doubt: Doubt {
    is_open(parts, index, collation, now, doubt)
      == (is_open(parts, index, collation, was, doubt)
        and not if doubt is :not_found(it) {
          names_page(clearing.doubts, it.page)
        } else {
          clearing.doubts.has(doubt)
        })
  }
}

// ## Reports

pub spec fn keeps_image_doubts(was: [Doubt], now: [Doubt]) -> Bool {
  every doubt in was { doubt is :not_found(_) or now.has(doubt) }
}

spec fn keeps_places(was: Collation, now: Collation) -> Bool {
  now.pages == was.pages
    and now.images.size >= was.images.size
    and every image in 0..was.images.size {
      now.images[image] == was.images[image] and now.places[image] == was.places[image]
    }
}

// Images have been added, and the earlier ones are placed and chosen as they were.
spec fn only_fills_in(was: Collation, now: Collation) -> Bool {
  keeps_places(was, now) and every page, outcome in was.outcomes {
    outcome is not :chosen(_) or now.outcomes[page] == outcome
  }
}

proof fn stays_unconfirmed(
  index: PageIndex,
  was: Collation,
  now: Collation,
  history: [Entry],
  image: Int,
) {
  require keeps_places(was, now) and image_count(history) <= was.images.size

  claim if is_unconfirmed(index, was, history, image) {
    was.places.get(image) is some(some(place))
      and was.outcomes[place.page] is :chosen(_)
      and (now.outcomes[place.page] != was.outcomes[place.page]
        or is_unconfirmed(index, now, history, image))
  }

  if history.size > 0 {
    earlier = history[..history.size - 1]
    stays_unconfirmed(index, was, now, earlier, image)
  }
}

proof fn stays_revisit(was: Collation, now: Collation, history: [Entry], image: Int) {
  require keeps_places(was, now)

  claim if is_revisit(was, history, image) { is_revisit(now, history, image) }

  if history.size > 0 { stays_revisit(was, now, history[..history.size - 1], image) }
}

pub proof fn after_report(
  layout: Layout,
  was: Collation,
  now: Collation,
  earlier: [Entry],
  history: [Entry],
) {
  require history.size == earlier.size + 1 and history[..earlier.size] == earlier
  require history[earlier.size].event is :scan(_)

  claim if only_fills_in(was, now)
      and image_count(earlier) == was.images.size
      and open_doubts(layout, was, earlier) returns before
      and open_doubts(layout, now, history) returns after {
    keeps_image_doubts(before, after)
  }

  if not (only_fills_in(was, now) and image_count(earlier) == was.images.size) { return }
  if not (Parts.new(layout) returns _ and PageIndex.new(was.pages) returns _) { return }
  (parts, index) = (Parts(layout), PageIndex(was.pages))
  prove every image in 0..was.images.size {
    if is_unconfirmed(index, was, earlier, image) { is_unconfirmed(index, now, history, image) }
  } by {
    stays_unconfirmed(index, was, now, earlier, image)
  }

  prove every image in 0..was.images.size {
    if is_revisit(was, earlier, image) { is_revisit(now, history, image) }
  } by {
    stays_revisit(was, now, earlier, image)
  }

  prove every doubt: Doubt {
    if doubt is not :not_found(_) and is_open(parts, index, was, earlier, doubt) {
      is_open(parts, index, now, history, doubt)
    }
  }
}

// ## Rejections

pub proof fn after_rejection(
  layout: Layout,
  was: Collation,
  now: Collation,
  earlier: [Entry],
  history: [Entry],
  page: Size,
) {
  require history.size == earlier.size + 1 and history[..earlier.size] == earlier
  require history[earlier.size].event is :rejection(_)
  require keeps_places(was, now) and page < was.pages.size
  require every other in 0..was.pages.size {
    other == page or now.outcomes[other] == was.outcomes[other]
  }

  claim if image_count(earlier) == was.images.size
      and open_doubts(layout, was, earlier) returns before
      and open_doubts(layout, now, history) returns after
      and not before.any(doubt => doubt.is_about_image_of(was.pages[page].name)) {
    keeps_image_doubts(before, after)
  }

  if image_count(earlier) != was.images.size { return }
  if not (Parts.new(layout) returns _ and PageIndex.new(was.pages) returns _) { return }
  (parts, index) = (Parts(layout), PageIndex(was.pages))
  prove every image in 0..was.images.size {
    if is_unconfirmed(index, was, earlier, image) and was.places[image]?.page != page {
      is_unconfirmed(index, now, history, image)
    }
  } by {
    stays_unconfirmed(index, was, now, earlier, image)
  }

  prove every image in 0..was.images.size {
    if is_revisit(was, earlier, image) { is_revisit(now, history, image) }
  } by {
    stays_revisit(was, now, earlier, image)
  }

  prove every doubt: Doubt {
    if doubt is not :not_found(_)
        and not doubt.is_about_image_of(was.pages[page].name)
        and is_open(parts, index, was, earlier, doubt) {
      is_open(parts, index, now, history, doubt)
    }
  }
}
