// A bound volume, from its registration until it's closed.
import server/store

pub type ShelfMark = Text where not it.is_blank() and it.char_count() <= 60
pub type Title = Text where not it.is_blank() and it.char_count() <= 200

pub type Volume { pub readonly shelf_mark: ShelfMark, pub readonly title: Title }
pub Volume is store.Row

pub fn Volume.new(shelf_mark: ShelfMark, title: Title) -> Volume { Volume { shelf_mark, title } }
