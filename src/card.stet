// What lists show of a volume, so that they needn't read its pages.
import json { Json }
import ./volume { Status, Volume }

pub data Card {
  shelf_mark: Text,
  title: Text,
  status: Status,
  holder: Text?,
  moved_at: Moment,
  pages: Int,
  pages_wanted: Int,
}

pub Card is Json { writes_null = true }

pub fn Card.new(volume: Volume) -> Card {
  Card {
    shelf_mark: volume.description.shelf_mark,
    title: volume.description.title,
    status: volume.status(),
    holder: volume.holder,
    moved_at: volume.moved_at,
    pages: volume.collation.pages.size,
    pages_wanted: volume.collation.wanted_count(),
  }
}
