// Checks a rescan against the images that its job lay between, after a correction.
//
// A rescan finds its pages again by their names. But a correction may hand those names to other
// sheets, as when it swaps two inserts, and then the images beside the job have moved.
import ./collation { Collation, Image, places_among }
import ./history { Landmarks, Scan }
import ./layout { PageName }
import ./stretch { landmarks }

// What a correction has done to the images that a job lay between.
pub type Drift =
  | steady
  | moved   // at least one has moved, and at least one is on a page
  | adrift  // at least one has moved, and neither is on a page

// What a replay has found so far about the images that later jobs may lie between.
pub type DriftLog {
  drifts: List<Drift> = [],    // one for each image, which is that of its report
  carried: Set<Size> = Set(),  // the images that a choice has taken to a page where they didn't lie
}

pub fn DriftLog.new() -> DriftLog { DriftLog {} }

pub fn DriftLog.add_report(edit self, scan: Scan, drift: Drift) {
  @drifts.grow_by(scan.images, drift)
}

pub fn DriftLog.add_carried(edit self, image: Size) { @carried.add(image) }

// A stray image is unplaced, and came with a rescan whose job's images have moved.
pub fn DriftLog.is_stray(self, collation: Collation, image: Size) -> Bool {
  collation.places[image] is none and @drifts[image] is not :steady
}

// A stray image counts as moved too.
pub fn DriftLog.drift_of(self, collation: Collation, scan: Scan) -> Drift {
  claim if result is :steady {
    not has_moved(collation, scan.after_image, scan.after)
      and not has_moved(collation, scan.before_image, scan.before)
  }

  images = [scan.after_image, scan.before_image].filter_map(it => it)
  is_moved = has_moved(collation, scan.after_image, scan.after)
    or has_moved(collation, scan.before_image, scan.before)
    or has_other_landmarks(collation, scan, @carried)
    or images.any(image => @is_stray(collation, image))
  if not is_moved { return :steady }
  if images.all(image => collation.places[image] is none) { :adrift } else { :moved }
}

fn has_moved(collation: Collation, beside: Size?, was_on: PageName?) -> Bool {
  page_of(collation, beside) is some(page) and collation.name_at(page) != was_on
}

// An insert's page is another page, too, if a run's page of another name now lies beyond it.
fn has_other_landmarks(collation: Collation, scan: Scan, carried: Set<Size>) -> Bool {
  marks = scan.landmarks else return false
  (around_insert(collation, scan.after_image, carried) is some(left) and left.after != marks.after)
    or (around_insert(collation, scan.before_image, carried) is some(right)
      and right.before != marks.before)
}

// The landmarks of an image's page, if it's on an insert and wasn't carried there.
fn around_insert(collation: Collation, beside: Size?, carried: Set<Size>) -> Landmarks? {
  image = try beside
  place = try collation.places[image]
  if carried.has(image) or not collation.pages[place.page].is_inserted { return none }
  landmarks(collation.pages, place.page, place.page + 1)
}

fn page_of(collation: Collation, beside: Size?) -> Size? { collation.places[try beside]?.page }

// Whether each image that gets a page among `first..end` gets the same one between the job's
// images. A side whose image is on no page is left as it is.
pub fn fits_between(
  collation: Collation,
  scan: Scan,
  scanned: [Image],
  first: Size,
  end: Size,
) -> Bool {
  claim if result {
    every place in places_among(collation.pages, scanned, first, end) {
      if place is some(it) {
        (page_of(collation, scan.after_image) else -1) < it.page
          and it.page < (page_of(collation, scan.before_image) else collation.pages.size)
      }
    }
  }

  low = page_of(collation, scan.after_image).map(page => page + 1) else first
  high = page_of(collation, scan.before_image) else end
  if low > high { return false }

  by_name = places_among(collation.pages, scanned, first, end)
  by_image = places_among(collation.pages, scanned, low, high)
  every at, place in by_name { place is none or place == by_image[at] }
}
