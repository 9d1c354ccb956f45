// The record of what was done to a volume, by whom and when.
import json { Json }
import ./layout { Note }

pub data Entry is Json { by: Text, at: Moment, event: Event }

pub type Event = scan(Scan)
pub Event is Json { tag = :member("type") }

// A clerk's report, which added `images` images to the end of the volume's.
pub data Scan { images: Size, remark: Note? }
