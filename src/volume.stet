// A bound volume, from its registration until it's closed.
import json
import server/store
import ./layout { Layout, Page }

pub type ShelfMark = Text where not it.is_blank() and it.char_count() <= 60
pub type Title = Text where not it.is_blank() and it.char_count() <= 200

// What an archivist registers.
pub data Description is json.Json { shelf_mark: ShelfMark, title: Title, layout: Layout }

pub type Volume { pub readonly description: Description, pub readonly pages: List<Page> }
pub Volume is store.Row

pub fn Volume.new(description: Description) -> Volume {
  Volume { description, pages: description.layout.pages() }
}
