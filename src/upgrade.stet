// Brings a volume up to date as it's read. old_data.stet lists all the allowances for old data.
//
// This is a part of volume.stet because it sets a volume's history and its collation.
part of volume

// The result isn't saved until the volume next changes. A closed volume stays as it was closed.
pub fn upgraded(take volume: Volume) -> Volume {
  claim if (old volume).is_sound() or (old volume).stage is :closed {
    identical(result, old volume)
  }

  if volume.stage is :closed { return volume }
  if volume.history.any(entry => entry.event is :choice(choice) and choice.among is none) {
    volume.history = with_choices_filled_in(volume.history, volume.collation)
  }

  if has_revived_image(volume.collation, volume.history) {
    pages = volume.description.layout.pages() catch _ { panic("its layout was accepted") }
    volume.collation = replay(pages, volume.history, volume.collation.images)
    volume.rescans.update(volume.collation.outcomes)
  }

  volume
}

// ## Before saved/0011, an image was set aside or chosen only under its page's name

// So a correction could make an image that was set aside the chosen one of another page.
fn has_revived_image(collation: Collation, history: [Entry]) -> Bool {
  claim result == not revives_no_image(collation, history)

  set_aside = SetAside(history)
  collation.outcomes.any(outcome => outcome is :chosen(image) and set_aside.holds(collation, image))
}

// A choice didn't record the images on its page, and the next order for that page didn't list the
// chosen image if an earlier one had. This adds both, as far as the pages still show them.
fn with_choices_filled_in(history: [Entry], collation: Collation) -> List<Entry> {
  image_at =
    Map.of_pairs(List.filled_by(collation.images.size, at => (collation.images[at].file, Size(at))))
  on_page = List
    .filled_by(collation.images.size, at => Size(at))
    .group_by(image => page_name(collation, image))
  var entries = copy history, reported = 0
  var chosen_for = Map<Size, PageName>(), to_list = Map<PageName, List<Size>>()
  for edit entry in entries {
    match edit entry.event {
      :scan(scan) => reported += scan.images
      :choice(choice) => {
        image = image_at.get(choice.file) else panic("images are never deleted")
        chosen_for[image] = choice.page
        if choice.among is not none { continue }

        to_list.get_or_insert(choice.page, []).push(image)
        if on_page.get(choice.page) is some(images) and page_name(collation, image) == choice.page {
          earlier = images[..images.partition_point(other => other < reported)]
          choice.among = chosen_among(collation, choices.to_record(earlier, image), image)
        }
      }
      :rescan_order(order) | :rejection(order) => {
        chosen = to_list.swap_remove(order.page) else continue
        for image in chosen {
          if chosen_for.get(image) == order.page and edit order.set_aside is some(listed) {
            listed.push_unique(image)
          }
        }
      }
      else => {}
    }
  }

  entries
}

fn page_name(collation: Collation, image: Size) -> PageName? {
  collation.name_at(try collation.places[image]?.page)
}

// These images are on the page now. If an archivist placed another of them too, both may have come
// from some other page, so the chosen one isn't taken to have been there already.
fn chosen_among(collation: Collation, take images: List<Size>, chosen: Size) -> List<Size> {
  rivals = images.filter(image => image != chosen)
  if rivals.any(image => collation.places[image]?.by_archivist == true) { rivals } else { images }
}
