// The stored data, and the rules that every change to it has to follow.
import error
import unicode
import server/saved_state { Tx }
import server/store
import ./access
import ./card { Card }
import ./collation { keeps_images }
import ./layout { PageName }
import ./volume { Volume, upgraded }

pub data CardIndexes {
  shelf_mark: store.Index<Text>,
  status: store.Index<Text>,
  holder: store.Index<Text>,
  waiting_since: store.Index<Moment>,  // only the volumes that a clerk could claim
}

pub CardIndexes is store.Indexes<Text, Card> {
  fn add_keys(edit self, _id: Text, card: Card) {
    @shelf_mark.add_unique(shelf_key(card.shelf_mark))
    @status.add(card.status.name)
    if card.holder is some(holder) {
      @holder.add(holder)
    } else if card.status.needs_clerk() {
      @waiting_since.add(card.moved_at)
    }
  }
}

// Two shelf marks are the same if they have the same key.
fn shelf_key(mark: Str) -> Text {
  unicode.name_key(mark.char_list().map(c => narrowed(c)).join(""))
}

// A Chinese keyboard may type full-width letters and digits. NFKC makes those ordinary, but it
// can't be given the whole mark, since it also turns ① into 1.
fn narrowed(c: Char) -> Text {
  match c {
    '￣' => "¯"  // NFKC would go on to take this apart.
    '\u{3000}' | '！'..='｠' | '￠'..='￦' => unicode.nfkc("{c}")
    else => "{c}"
  }
}

// Volumes are large and are never removed, so they're kept on disk. Both tables are by volume id.
pub type State {
  volumes: store.Table<Text, Volume, store.OnDisk> = store.Table(),
  pub readonly cards: store.Table<Text, Card, store.InMemory, CardIndexes> = store.Table(),
}

pub State is store.Tables

pub const database = saved_state.Database<State>.new()

pub fn State.new() -> State { State {} }

pub fn State.volume(self, id: Str) -> Volume { upgraded(error.found(@volumes.get(id))) }

pub fn State.save(edit self, id: Str, volume: Volume) {
  card = Card(volume)
  if @cards.has_conflict(id, card) {
    fail error.conflict("another volume has that shelf mark", code: "shelf_mark_taken")
  }

  @cards.put(id, card)
  @volumes.put(id, volume)
}

// Edits a volume, and returns it as it was saved.
pub fn State.change<E>(edit self, id: Str, make_edit: fn(edit Volume) fails E) -> Volume {
  var volume = @volume(id)
  make_edit(edit volume)
  @save(id, volume)
  volume
}

// A card that was saved before there were doubts may show a volume as waiting for a clerk when it
// needs an archivist (see old_data.stet). This brings such cards up to date, so that they don't
// hold up the queue.
pub fn State.longest_waiting(edit self) -> Text? {
  loop {
    id = try @cards.all_by(it => it.waiting_since).limit(1).keys().first()
    card = Card(@volume(id))
    if card.status.needs_clerk() { return id }
    @cards.put(id, card)
  }
}

pub State is saved_state.Stored {
  keeps_members = true

  fn rules(before: State, after: State, edit tx: Tx) {
    State { volumes, cards } = after

    is_allowed = volumes.all_changes(before.volumes, (_, was, now) => {
      now is some(volume) and may_change(tx, was, volume)
    })

    tx.guard_rule("a volume is never removed, and changes only as its rules allow", is_allowed)

    cards_match = volumes.all_changes(
      before.volumes,
      (id, _, now) => cards.get(id) == now.map(it => Card(it)),
    )
      and cards.all_changes(
        before.cards,
        (id, _, now) => now == volumes.get(id).map(it => Card(upgraded(it))),
      )
    tx.guard_rule("a volume's card is up to date", cards_match)

    // No route can save a volume that isn't sound, however it came by it.
    if not tx.skips_proof {
      proved require if before.has_sound_volumes() { after.has_sound_volumes() }
    }
  }
}

spec fn State.has_sound_volumes(self) -> Bool {
  every id: Text {
    if @volumes.row(id) is some(volume) { volume.is_sound() }
  }
}

pub proof fn new_state_is_sound() { claim State {}.has_sound_volumes() }

// The routes refuse all of these themselves. This is for the day that one of them has a bug.
fn may_change(tx: Tx, earlier: Volume?, now: Volume) -> Bool {
  is_archivist = access.is_archivist(tx)
  was = upgraded(earlier else return is_archivist)

  is_fair_move = match (was.holder, now.holder) {
    (none, none) => true
    (none, some(taker)) => taker == tx.user_id
    (some(holder), none) => holder == tx.user_id or is_archivist
    (some(holder), some(taker)) => holder == taker
  }

  is_fair_move
    and was.stage is not :closed
    and (now.stage is not :closed or is_archivist)
    and (is_archivist or is_clerks_work(was, now))
    and keeps_images(was.collation, now.collation)
    and (was.holder == tx.user_id or was.collation.images.size == now.collation.images.size)
    and now.history.first_items(was.history.size) == was.history
    and (was.holder == tx.user_id or rejected_pages(was, now).is_empty())
}

fn rejected_pages(was: Volume, now: Volume) -> List<PageName> {
  var pages = List<PageName>()
  for at in was.history.size..now.history.size {
    if now.history[at].event is :rejection(order) { pages.push(order.page) }
  }

  pages
}

// A clerk only supplies images for pages that want one, and rejects those that the service chose.
// Nor may they add a decision to the history, which the next correction would carry out.
fn is_clerks_work(was: Volume, now: Volume) -> Bool {
  (before, after) = (was.collation, now.collation)
  rejected = rejected_pages(was, now)
  was.description == now.description
    and before.pages == after.pages
    and (every at in was.history.size..now.history.size {
      now.history[at].event is :scan(_) | :rejection(_)
    })
    and after.places.first_items(before.places.size) == before.places
    and every page in 0..before.pages.size {
      if rejected.has(before.pages[page].name) {
        not before.is_decided(page) and after.outcomes[page] == :wanted(:ordered)
      } else {
        before.outcomes[page] == after.outcomes[page]
          or (before.outcomes[page] is :wanted(_) and after.outcomes[page] is not :lost(_))
      }
    }
}
