// The routes that register volumes and show them.
import json { Json }
import server/http { Created, Reply, Request, Response }
import server/verbs { Verbs }
import ./access { Archivist, Clerk }
import ./layout { Layout }
import ./state { database }
import ./volume { Description, Volume }

pub fn add_routes(edit router: http.Router<Text>) {
  router.read("GET /volumes/:id", show)
  router.with(http.Options { max_body: 2 << 20 }, group => {
    group.write("POST /volumes", register)
  })
}

data VolumeView is Json { id: Text, shelf_mark: Text, title: Text, layout: Layout, pages: Int }

fn view(id: Str, volume: Volume) -> VolumeView {
  Description { shelf_mark, title, layout } = volume.description
  VolumeView { id, shelf_mark, title, layout, pages: volume.pages.size }
}

fn register(caller: Archivist, request: Request, description: Description) -> Response {
  volume = Volume(description)
  database.write(request, caller, (state, tx) => {
    id = tx.new_id()
    state.add_volume(id, volume)
    Created(view(id, volume)).respond()
  })
}

fn show(_: Clerk, request: Request, id: Str) -> VolumeView {
  database.read(request, state => view(id, state.volume(id)))
}
