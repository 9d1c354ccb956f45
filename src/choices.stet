// What an archivist's choice records, and whether it still stands.
import ./collation { Collation }
import ./history { Entry, is_ever_chosen }
import ./orders { SetAside, lies_aside }

// A page may have thousands of images, and a volume thousands of choices, all saved in one row. One
// rival is enough for a choice to follow its page's images through a correction, so a few will do.
const rivals_per_side = 5

// Which of a page's images, in the order of their reports, a choice records. They're the ones that
// were reported nearest the chosen one, with a place for that one itself.
pub fn to_record(images: [Size], chosen: Size) -> List<Size> {
  at = images.partition_point(image => image < chosen)
  images[..at].last_items(rivals_per_side) + images[at..].first_items(1 + rivals_per_side)
}

pub spec fn choices_record_images(history: [Entry]) -> Bool {
  every entry in history {
    not (entry.event is :choice(choice) and choice.among is none)
  }
}

// Whether a page has an image that an archivist chose, for whatever page, and that isn't set aside.
pub fn has_standing_choice(collation: Collation, page: Size, history: [Entry]) -> Bool {
  claim result == any image, place in collation.places {
    place?.page == page
      and is_ever_chosen(history, collation.images[image].file)
      and not lies_aside(collation, history, image)
  }

  set_aside = SetAside(history)
  collation.images_on(page).any(image => {
    set_aside.chosen_at.has(collation.images[image].file) and not set_aside.holds(collation, image)
  })
}
