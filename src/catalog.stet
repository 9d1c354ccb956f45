// The routes that register volumes.
import json { Json }
import server/http { Created, Reply, Request, Response }
import server/verbs { Verbs }
import ./access { Archivist }
import ./state { database }
import ./volume { ShelfMark, Title, Volume }

pub fn add_routes(edit router: http.Router<Text>) { router.write("POST /volumes", register) }

data NewVolume is Json { shelf_mark: ShelfMark, title: Title }
data VolumeView is Json { id: Text, shelf_mark: Text, title: Text }

fn register(caller: Archivist, request: Request, new: NewVolume) -> Response {
  database.write(request, caller, (state, tx) => {
    id = tx.new_id()
    state.add_volume(id, Volume(new.shelf_mark, new.title))
    Created(VolumeView { id, shelf_mark: new.shelf_mark, title: new.title }).respond()
  })
}
