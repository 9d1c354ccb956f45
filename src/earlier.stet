// Fills in what an earlier release left out of a history, when pictures were known by their pages.
import ./choices
import ./collation { Collation }
import ./history { Entry }
import ./layout { PageName }

pub spec fn is_complete(history: [Entry]) -> Bool {
  every entry in history { not is_bare_choice(entry) }
}

fn is_bare_choice(entry: Entry) -> Bool { entry.event is :choice(choice) and choice.among is none }

// Such a choice didn't record the images on its page, and the next order for that page didn't
// list the chosen image if an earlier one had. Returns none if there's no such choice.
pub fn completed(history: [Entry], collation: Collation) -> List<Entry>? {
  claim if is_complete(history) { result is none }

  if not history.any(entry => is_bare_choice(entry)) { return none }

  image_at =
    Map.of_pairs(List.filled_by(collation.images.size, at => (collation.images[at].file, Size(at))))
  on_page = List
    .filled_by(collation.images.size, at => Size(at))
    .group_by(image => page_name(collation, image))
  var entries = copy history, reported = 0
  var chosen_for = Map<Size, PageName>(), unlisted = Map<PageName, List<Size>>()
  for edit entry in entries {
    match edit entry.event {
      :scan(scan) => reported += scan.images
      :choice(choice) => {
        image = image_at.get(choice.file) else panic("images are never deleted")
        chosen_for[image] = choice.page
        if choice.among is not none { continue }

        unlisted.get_or_insert(choice.page, []).push(image)
        if on_page.get(choice.page) is some(images) and page_name(collation, image) == choice.page {
          earlier = images[..images.partition_point(other => other < reported)]
          choice.among = chosen_among(collation, choices.to_record(earlier, image), image)
        }
      }
      :rescan_order(order) | :rejection(order) => {
        chosen = unlisted.swap_remove(order.page) else continue
        for image in chosen {
          if chosen_for.get(image) == order.page and edit order.set_aside is some(listed) {
            listed.push_unique(image)
          }
        }
      }
      else => {}
    }
  }

  entries
}

fn page_name(collation: Collation, image: Size) -> PageName? {
  collation.name_at(try collation.places[image]?.page)
}

// These images are on the page now. If an archivist placed another of them too, both may have come
// from some other page, so the chosen one isn't taken to have been there already.
fn chosen_among(collation: Collation, take images: List<Size>, chosen: Size) -> List<Size> {
  rivals = images.filter(image => image != chosen)
  if rivals.any(image => collation.places[image]?.by_archivist == true) { rivals } else { images }
}
