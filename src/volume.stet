// A bound volume, from its registration until it's closed.
import error
import json { Json }
import server/store
import ./layout { Layout, Page }

pub type ShelfMark = Text where not it.is_blank() and it.char_count() <= 60
pub type Title = Text where not it.is_blank() and it.char_count() <= 200

// What an archivist registers.
pub data Description is Json { shelf_mark: ShelfMark, title: Title, layout: Layout }

pub type Volume {
  pub readonly description: Description,
  pub readonly pages: List<Page>,

  // A volume is one physical book, so one claim covers its first scan and its rescans.
  pub readonly holder: Text? = none,
  pub readonly moved_at: Moment,  // when it was last registered, claimed or returned
}

pub Volume is store.Row

pub fn Volume.new(description: Description, now: Moment) -> Volume {
  Volume { description, pages: description.layout.pages(), moved_at: now }
}

// ## Claiming

pub fn Volume.lend(edit self, clerk: Str, now: Moment) {
  claim if succeeds { @holder == clerk }
  claim if old @holder is some(holder) { @holder == holder }

  if @holder == clerk { return }
  if @holder is not none {
    fail error.conflict("another clerk has this volume", code: "claimed")
  }

  @holder = clerk
  @moved_at = now
}

pub fn Volume.shelve(edit self, now: Moment) {
  if @holder is none { return }
  @holder = none
  @moved_at = now
}

pub fn Volume.check_holder(self, clerk: Str) {
  if @holder != clerk {
    fail error.forbidden("you haven't claimed this volume", code: "not_yours")
  }
}

// ## The catalog card

// What lists show of a volume, so that they needn't read its pages.
pub data Card { shelf_mark: Text, title: Text, holder: Text?, moved_at: Moment, pages: Int }

pub Card is Json { writes_null = true }

pub fn Volume.card(self) -> Card {
  Card {
    shelf_mark: @description.shelf_mark,
    title: @description.title,
    holder: @holder,
    moved_at: @moved_at,
    pages: @pages.size,
  }
}
