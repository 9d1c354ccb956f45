// The routes that register and correct volumes, list them and lend them to clerks.
import error
import format
import json { Json }
import server/http { Created, Reply, Request, Response }
import server/saved_state { Tx }
import server/verbs { Verbs }
import ../access { Archivist, Clerk }
import ../card { Card }
import ../layout { Layout }
import ../state { database, State }
import ../volume { Description, Status, Volume }

pub fn add_routes(edit router: http.Router<Text>) {
  router.read("GET /volumes", list)
  router.read("GET /volumes/:id", show)
  router.write("POST /claims", claim_next)
  router.write("POST /volumes/:id/claim", claim_volume)
  router.write("DELETE /volumes/:id/claim", return_volume)
  router.with(http.Options { max_body: 2 << 20 }, group => {
    group.write("POST /volumes", register)
    group.write("PUT /volumes/:id", correct)
  })
}

data VolumeView is Json { id: Text, card: format.Flat<Card>, layout: Layout? = none }

fn view(id: Str, volume: Volume) -> VolumeView {
  VolumeView { id, card: format.Flat { value: Card(volume) }, layout: volume.description.layout }
}

fn register(caller: Archivist, request: Request, description: Description) -> Response {
  database.write(request, caller, (state, tx) => {
    (id, volume) = (tx.new_id(), Volume(description, tx.now))
    state.save(id, volume)
    Created(view(id, volume)).respond()
  })
}

fn correct(caller: Archivist, request: Request, id: Str, description: Description) -> Response {
  database.write(request, caller, (state, tx) => {
    volume = state.change(id, it => it.correct(description, tx.user_id, tx.now))
    http.json_of(200, view(id, volume))
  })
}

fn show(_: Clerk, request: Request, id: Str) -> VolumeView {
  database.read(request, state => view(id, state.volume(id)))
}

type PageSize = Int where 1 <= it <= 200
data Wanted is http.Query { status: Status?, holder: Text?, from: Text = "", limit: PageSize = 50 }
data Volumes is Json { volumes: List<VolumeView>, next: Text? }

fn list(_: Clerk, request: Request, wanted: Wanted) -> Volumes {
  database.read(request, state => {
    (cards, from, limit) = (state.cards, wanted.from, wanted.limit)
    page = match (wanted.status, wanted.holder) {
      (none, none) => cards.all().page(from, limit, summary)
      (some(status), none) =>
        cards.all_with_key(it => it.status, status.name).page(from, limit, summary)
      (none, some(holder)) => cards.all_with_key(it => it.holder, holder).page(from, limit, summary)
      (some(_), some(_)) => fail error.bad_request("ask by status or by holder, and not by both")
    }

    Volumes { volumes: page.items, next: page.next }
  })
}

fn summary(id: Text, card: Card) -> VolumeView {
  VolumeView { id, card: format.Flat { value: card } }
}

fn claim_next(caller: Clerk, request: Request) -> Response {
  database.write(request, caller, (state, tx) => {
    id = state.longest_waiting()
      else fail error.conflict("no volume is waiting for a clerk", code: "none_waiting")
    lend(edit state, tx, id)
  })
}

fn claim_volume(caller: Clerk, request: Request, id: Str) -> Response {
  database.write(request, caller, (state, tx) => lend(edit state, tx, id))
}

fn lend(edit state: State, tx: Tx, id: Str) -> Response {
  http.json_of(200, view(id, state.change(id, volume => volume.lend(tx.user_id, tx.now))))
}

// An archivist may take a volume back from any clerk, such as one who has left.
fn return_volume(caller: Clerk, request: Request, id: Str) -> Response {
  database.write(request, caller, (state, tx) => {
    _ = state.change(id, volume => {
      if not access.is_archivist(tx) { volume.check_holder(tx.user_id) }
      volume.shelve(tx.now)
    })

    http.empty(204)
  })
}
