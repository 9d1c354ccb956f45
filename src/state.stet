// The stored data, and the rules that every change to it has to follow.
import error
import server/saved_state { Tx }
import server/store
import ./access { Role }
import ./volume { Volume }

// Volumes are large and are never removed, so they're kept on disk.
pub type State { volumes: store.Table<Text, Volume, store.OnDisk> = store.Table() }
pub State is store.Tables

pub const database = saved_state.Database<State>.new()

pub fn State.volume(self, id: Str) -> Volume { error.found(@volumes.get(id)) }

pub fn State.add_volume(edit self, id: Str, take volume: Volume) { @volumes.insert(id, volume) }

pub State is saved_state.Stored {
  keeps_members = true

  fn rules(before: State, after: State, edit tx: Tx) {
    State { volumes } = after
    is_archivist = tx.role >= Role.archivist.rank

    by_archivist =
      volumes.all_changes(before.volumes, (_, was, _) => was is not none or is_archivist)
    tx.guard_rule("only an archivist registers a volume", by_archivist)
  }
}
