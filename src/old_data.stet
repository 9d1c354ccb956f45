// The allowances for data that earlier releases saved. A volume that's registered today needs none
// of them. Code that makes one either calls this module or names it in a comment, so a search for
// old_data finds them all. NOTES.md says what each means for a user.
//
// A release is known here by the file in saved/ that records its types. These fields are none in
// data from before the release that added them.
//
//   0002  Scan.landmarks          `assumed_job_pages`, and `PageIndex.stretch` uses the neighbors
//   0003  Order.set_aside         `BlanketOrder`
//   0004  Loss.spot               `holds_anywhere`, and `set_images_aside` doesn't bring it back
//   0005  Order.spot              `can_compare_spots`
//   0008  Landmarks.are_inserted  `is_assumed_inserted`
//   0010  Scan.after_image, Scan.before_image
//                                 need no code, since a job's neighbors may have no images
//   0011  Choice.among            upgrade.stet fills it in, or else the choice goes by its name
//
// And data from before these releases may break a rule that they added.
//
//   0005  File names may differ only in case. `Report.check_files` checks only the new ones.
//   0011  An image that was set aside may be chosen, which upgrade.stet mends.
//   0012  Some kinds of doubt were unknown, and before 0007 all were. So a volume may have closed
//         with doubts, which `Volume.doubts` leaves out. And a card may not show them, which
//         `State.longest_waiting` mends if that card is in its way.
import ./history { Loss, Order, Scan, Spot }
import ./layout { PageName, PartName }
import ./stretch { PageIndex }

// A rescan that has no landmarks is taken to be of the pages that now lie between its neighbors.
pub fn assumed_job_pages(index: PageIndex, scan: Scan) -> List<PageName> {
  (first, end) = index.stretch(scan, []) else return []
  index.pages[first..end].map(page => page.name)
}

// An order that doesn't list its images. It sets aside all that were `reported` before it, but only
// for a page with its page's name. `at` is its position in the history.
pub data BlanketOrder { at: Int, reported: Int }

// `chosen_at` is the position in the history of the last choice of this image.
pub fn BlanketOrder.covers(self, image: Size, chosen_at: Int) -> Bool {
  image < @reported and @at > chosen_at
}

// A note of loss that has no spot holds wherever its page is.
pub fn holds_anywhere(loss: Loss) -> Bool { loss.spot is none }

// If an order or a note of loss has no spot, the two are taken to have had the same one.
pub fn can_compare_spots(order: Order, noted_at: Spot?) -> Bool {
  order.spot is not none and noted_at is not none
}

// If a job doesn't say which of its pages were inserted, they're those that aren't in a run now.
pub fn is_assumed_inserted(page: PageName, runs: Set<PartName>) -> Bool { not runs.has(page.part) }
