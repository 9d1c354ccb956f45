// What ties an archivist's decisions in a volume's history to its pages.
import ./collation { Collation, Outcome }
import ./history { Entry, Spot }
import ./layout { Note, Page, PageName }
import ./placements { are_inserted }

// Where a page is. For an insert's page, that's the insert's `after`.
pub fn spot_of(pages: [Page], at: Size) -> Spot {
  require at < pages.size
  claim match result {
    :in_run => not pages[at].is_inserted
    :after(none) => are_inserted(pages, 0, at + 1)
    :after(some(name)) => any numbered in 0..at {
      pages[numbered].name == name
        and not pages[numbered].is_inserted
        and are_inserted(pages, numbered + 1, at + 1)
    }
  }

  if not pages[at].is_inserted { return :in_run }
  :after(pages[..at].last_where(page => not page.is_inserted)?.name)
}

// A page counts as lost, or an image as placed by an archivist, only if the history has that very
// decision. So neither a scan nor a correction can invent one, or move one to another page, unless
// it's a choice that was made over another image. Nor does a note of loss follow an insert to where
// nobody looked for it.
pub spec fn decisions_are_recorded(collation: Collation, history: [Entry]) -> Bool {
  (every page, outcome in collation.outcomes {
    if outcome is :lost(note) {
      has_loss(history, collation.pages[page].name, spot_of(collation.pages, page), note)
    }
  })
    and every image, place in collation.places {
      if place is some(it) and it.by_archivist {
        has_choice(history, collation.pages[it.page].name, image, collation.images[image].file)
      }
    }
}

pub spec fn has_loss(history: [Entry], page: PageName, spot: Spot, note: Note) -> Bool {
  last = history.last() else return false
  (last.event is :loss(loss)
      and loss.page == page
      and loss.note == note
      and (loss.spot is none or loss.spot == spot))
    or has_loss(history[..history.size - 1], page, spot, note)
}

spec fn has_choice(history: [Entry], page: PageName, image: Size, file: Str) -> Bool {
  last = history.last() else return false
  (last.event is :choice(choice)
      and choice.file == file
      and (choice.page == page
        or (choice.among is some(among) and any other in among { other != image })))
    or has_choice(history[..history.size - 1], page, image, file)
}

// No page but the one with this name has another outcome than it had.
pub spec fn changes_only(was: Collation, now: Collation, name: PageName) -> Bool {
  now.pages == was.pages and every page in 0..was.pages.size {
    was.pages[page].name == name or now.outcomes[page] == was.outcomes[page]
  }
}

// The same, except that a page which wanted an image may still want one for another reason.
pub spec fn settles_only(was: Collation, now: Collation, name: PageName) -> Bool {
  now.pages == was.pages and every page in 0..was.pages.size {
    was.pages[page].name == name
      or now.outcomes[page] == was.outcomes[page]
      or (was.outcomes[page] is :wanted(_) and now.outcomes[page] is :wanted(_))
  }
}

pub spec fn outcome_of(collation: Collation, name: PageName) -> Outcome? {
  collation.outcomes[try collation.pages.find_where(page => page.name == name)]
}
