// A volume's expected pages set beside its images: which page each image shows, and which image
// stands for each page.
import json { Json }
import server/store
import ./align { Label, align }
import ./layout { Note, Page, PageName, PageNumber, PartName }

// The service keeps each image's name, and the file itself stays wherever the scanner put it.
pub type FileName = Text where not it.is_blank() and it.size <= 255

// What a clerk reports of one image. They may say which run its number is in.
pub data Image is Json { file: FileName, number: PageNumber?, run: PartName? = none, legible: Bool }
  where run is none or number is not none, "a run has to come with a number"

pub data Place { page: Size, by_archivist: Bool = false }

// Why a page wants an image. It's `ordered` if an archivist or its clerk asked for a new one.
pub type Lack = missed | illegible | ordered

pub type Outcome = wanted(Lack) | chosen(Size) | lost(Note)

pub type Collation {
  pub readonly pages: List<Page>,
  pub readonly outcomes: List<Outcome>,  // one for each page
  pub readonly images: List<Image> = [],
  pub readonly places: List<Place?> = [],  // one for each image
}
  claim @outcomes.size == @pages.size and @places.size == @images.size

  // Only an archivist can place an image that shows a number on a page that doesn't have it.
  claim every image in 0..@images.size {
    if @places[image] is some(place) {
      place.page < @pages.size
        and (place.by_archivist
          or @images[image].number is none
          or @images[image].number == @pages[place.page].printed_number())
    }
  }

  // Nor can anyone else put an image that names its run on another run's page, or on an insert.
  claim every image in 0..@images.size {
    if @places[image] is some(place) and @images[image].run is some(run) {
      place.by_archivist
        or (@pages[place.page].name.part == run and not @pages[place.page].is_inserted)
    }
  }

  // A page's chosen image is placed on that page, so it can't stand for another. It's legible,
  // unless an archivist chose it.
  claim every page in 0..@pages.size {
    if @outcomes[page] is :chosen(image) {
      image < @images.size
        and @places[image] is some(place)
        and place.page == page
        and (@images[image].legible or place.by_archivist)
    }
  }

  // No image is ever deleted or altered.
  claim every method { keeps_images(old self, self) }

  // The reason why a page wants an image is always true.
  claim every pub method {
    if (old self).has_true_lacks() { @has_true_lacks() }
  }

pub Collation is store.Row

// A missed page has no image at all, and an illegible page has an illegible one.
pub spec fn Collation.has_true_lacks(self) -> Bool {
  (every place in @places {
    if place is some(it) { @outcomes[it.page] != :wanted(:missed) }
  })
    and every page, outcome in @outcomes {
      if outcome == :wanted(:illegible) { @has_image_on(page, legible: false) }
    }
}

pub fn keeps_images(was: Collation, now: Collation) -> Bool {
  now.images.size >= was.images.size and now.images[..was.images.size] == was.images
}

pub fn Collation.new(take pages: List<Page>) -> Collation {
  Collation { outcomes: List.filled(pages.size, Outcome.wanted(:missed)), pages }
}

// Adds the images from a scan of the pages `first..end`, and chooses among them for those pages.
// They all want an image, unless a correction has since given one an older image or a note of loss.
pub fn Collation.splice(edit self, scanned: [Image], first: Size, end: Size) {
  require first <= end <= @pages.size
  claim @images == old @images + scanned and @pages == old @pages
  claim every image in 0..(old @images).size { @places[image] == (old @places)[image] }
  claim @places[(old @images).size..] == places_among(@pages, scanned, first, end)
  claim every image in (old @images).size..@images.size {
    if @places[image] is some(place) { first <= place.page < end }
  }

  // Only the pages in that range are affected, and none whose image an archivist chose.
  claim every page in 0..@pages.size {
    @outcomes[page] == (old @outcomes)[page]
      or (first <= page < end
        and not ((old @outcomes)[page] is :chosen(image)
          and (old @places)[image]?.by_archivist == true))
  }

  // No page that has an image is left without one.
  claim every page in 0..@pages.size {
    if (old @outcomes)[page] is :chosen(_) { @outcomes[page] is :chosen(_) }
  }

  // No older image is newly chosen.
  claim every page, outcome in @outcomes {
    if outcome is :chosen(image) {
      image >= (old @images).size or outcome == (old @outcomes)[page]
    }
  }

  // An unnumbered image is only placed on the one page that the images beside it leave for it.
  claim every image in (old @images).size..@images.size {
    if @images[image].number is none and @places[image] is some(place) {
      (if image == (old @images).size {
        place.page == first
      } else {
        @places[image - 1] is some(left) and left.page == place.page - 1
      })
        and if image == @images.size - 1 {
          place.page == end - 1
        } else {
          @places[image + 1] is some(right) and right.page == place.page + 1
        }
    }
  }

  // A scan never passes for an archivist's decision.
  claim every image in (old @images).size..@images.size { @places[image]?.by_archivist != true }
  claim every page in 0..@pages.size {
    if @outcomes[page] is :lost(_) { @outcomes[page] == (old @outcomes)[page] }
  }

  // A page that gets a legible image is left with one of this scan's, or an archivist's choice.
  claim every image in (old @images).size..@images.size { @is_served(image, (old @images).size) }

  start = @images.size
  @images.extend(scanned)
  @places.append(places_among(@pages, scanned, first, end))

  // A clerk who repeats a page usually didn't like the earlier try, so the last offer wins. But an
  // image that shows its number is surer than one that was placed by its neighbors.
  @offer_all(start, false)
  @offer_all(start, true)
}

// Where the images from a scan of the pages `first..end` go.
pub fn places_among(pages: [Page], scanned: [Image], first: Size, end: Size) -> List<Place?> {
  require first <= end <= pages.size
  claim result.size == scanned.size
  claim every place in result {
    if place is some(it) { first <= it.page < end }
  }

  printed = pages[first..end].map(page => printed_label(page))
  found = align(printed, scanned.map(image => seen_label(image)))
  found.map(at => at.map(page => Place { page: first + page }))
}

fn printed_label(page: Page) -> Label? {
  Label { number: try page.printed_number(), run: page.name.part }
}

fn seen_label(image: Image) -> Label? { Label { number: try image.number, run: image.run } }

// Offers their pages the images from `start` on that are numbered, or those that aren't.
fn Collation.offer_all(edit self, start: Size, is_numbered: Bool) {
  require start <= @images.size
  claim every image in start..@images.size {
    if (@images[image].number is not none) == is_numbered or (old self).is_served(image, start) {
      @is_served(image, start)
    }
  }

  claim every image in start..@images.size {
    if (@images[image].number is not none) == is_numbered and @places[image] is some(place) {
      @outcomes[place.page] != :wanted(:missed)
    }
  }

  claim every page, outcome in @outcomes {
    outcome == (old @outcomes)[page]
      or (outcome is :chosen(image) and image >= start)
      or (outcome == :wanted(:illegible) and @has_image_on(page, legible: false))
  }

  for image in start..@images.size {
    if (@images[image].number is not none) == is_numbered { @offer(image) }
  }
}

spec fn Collation.is_served(self, image: Int, start: Int) -> Bool {
  if @images[image].legible and @places[image] is some(place) {
    @outcomes[place.page] is :chosen(chosen)
      and (chosen >= start or @places[chosen]?.by_archivist == true)
  } else {
    true
  }
}

fn Collation.offer(edit self, image: Size) {
  place = @places[image] else return
  if @is_archivists_choice(place.page) { return }
  if @images[image].legible {
    @outcomes[place.page] = :chosen(image)
  } else if @outcomes[place.page] is :wanted(_) {
    @outcomes[place.page] = :wanted(:illegible)
  }
}

fn Collation.is_archivists_choice(self, page: Size) -> Bool {
  @outcomes[page] is :chosen(image) and @places[image]?.by_archivist == true
}

// Offers a page the last legible image that's on it, if there is one.
pub fn Collation.offer_another(edit self, page: Size) {
  for image in reverse 0..@images.size {
    if @images[image].legible and @places[image]?.page == page { return @offer(image) }
  }
}

// Chooses a legible image for the page that it's on, unless that page has one.
pub fn Collation.fall_back_on(edit self, image: Size) {
  place = @places[image] else return
  if @images[image].legible and @outcomes[place.page] is not :chosen(_) {
    @outcomes[place.page] = :chosen(image)
  }
}

// ## An archivist's decisions

// If the image stood for another page, that page wants an image again. And if it was why another
// page is illegible, that one may now want an image for another reason.
pub fn Collation.choose(edit self, page: Size, image: Size) {
  require page < @pages.size and image < @images.size
  claim @outcomes[page] == :chosen(image)
  claim @pages == old @pages and @images == old @images
  claim @places[image] == Place { page, by_archivist: true }
  claim every other in 0..@images.size { other == image or @places[other] == (old @places)[other] }

  claim every other, was in old @outcomes {
    other == page
      or if (old self).rests_on(other, image) {
        @outcomes[other] is :wanted(_)
      } else {
        @outcomes[other] == was
      }
  }

  left = @places[image]?.page
  @places[image] = Place { page, by_archivist: true }
  if left is some(other) {
    if @outcomes[other] == :chosen(image) or @outcomes[other] == :wanted(:illegible) {
      @outcomes[other] = :wanted(lack_of(other, @images, @places))
    }
  }

  @outcomes[page] = :chosen(image)
}

spec fn Collation.rests_on(self, page: Int, image: Size) -> Bool {
  @outcomes[page] == :chosen(image)
    or (@outcomes[page] == :wanted(:illegible) and @places[image]?.page == page)
}

// A page that wants an image can only have a legible one if that was set aside.
fn lack_of(page: Size, images: [Image], places: [Place?]) -> Lack {
  require images.size == places.size
  claim if result is :missed {
    every place in places { place?.page != page }
  }

  claim if result is :illegible {
    any image, place in places { place?.page == page and not images[image].legible }
  }

  var lack = Lack.missed
  for image, place in places {
    if place?.page != page { continue }
    if not images[image].legible { return :illegible }
    lack = :ordered
  }

  lack
}

pub fn Collation.note_loss(edit self, page: Size, note: Note) {
  proved require page < @pages.size and @outcomes[page] is not :chosen(_)

  @outcomes[page] = :lost(note)
}

pub fn Collation.order_rescan(edit self, page: Size) { @outcomes[page] = :wanted(:ordered) }

// ## Looking things up

pub fn Collation.page_that_chose(self, image: Size) -> Size? {
  place = try @places[image]
  if @outcomes[place.page] == :chosen(image) { place.page } else { none }
}

// Whether an archivist chose the page's image, or noted it as lost.
pub fn Collation.is_decided(self, page: Size) -> Bool {
  @outcomes[page] is :lost(_) or @is_archivists_choice(page)
}

pub spec fn Collation.has_image_on(self, page: Int, legible: Bool) -> Bool {
  any image, place in @places { place?.page == page and @images[image].legible == legible }
}

pub fn Collation.images_on(self, page: Size) -> List<Size> {
  claim every image: Size {
    result.has(image) == (image < @images.size and @places[image]?.page == page)
  }

  var images = List<Size>()
  for image, place in @places {
    if place?.page == page { images.push(image) }
  }

  images
}

pub fn Collation.find_page(self, name: PageName) -> Size? {
  @pages.find_where(page => page.name == name)
}

pub fn Collation.find_image(self, file: Str) -> Size? {
  @images.find_where(image => image.file == file)
}

// Returns none past either end of the volume.
pub fn Collation.name_at(self, page: Int) -> PageName? { @pages.get(page)?.name }

pub fn Collation.chosen_image(self, page: Int) -> Size? {
  if @outcomes.get(page) is some(:chosen(image)) { image } else { none }
}

// What a job records of a neighboring page: its chosen image, or else the first that's on it.
pub fn Collation.image_to_go_by(self, page: Int) -> Size? {
  claim if result is some(image) { image < @images.size and @places[image]?.page == page }
  claim if result is none {
    every place in @places { place?.page != page }
  }

  claim if @outcomes.get(page) is some(:chosen(image)) { result == image }

  @chosen_image(page) else @places.find_where(place => place?.page == page)
}

pub fn Collation.chosen_file(self, page: Size) -> Text? {
  if @outcomes[page] is :chosen(image) { @images[image].file } else { none }
}

pub fn Collation.wanted_count(self) -> Int { @outcomes.count(outcome => outcome is :wanted(_)) }
