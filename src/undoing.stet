// The routes by which members look back at a playlist's changes.
import format { Flat }
import json { Json }
import server/http { Request, SignedIn }
import server/verbs { Verbs }
import ./access
import ./accounts
import ./history { Change }
import ./hosting { PageSize }
import ./state { database }
import ./tracks { Changes, Effect }

pub fn add_routes(edit router: http.Router<Text>) {
  router.read("GET /playlists/:id/history", list_changes)
  router.read("GET /playlists/:id/history/:number", show_change)
}

// `by` is a name, which a member who has deleted their account no longer has.
data ChangeResponse { number: Int, at: Moment, by: Text?, changes: Changes, undoes: Int? }
ChangeResponse is Json { writes_null = true }

fn describe(number: Int, change: Change) -> ChangeResponse {
  Change { at, by, changes, undoes } = change
  ChangeResponse { number, at, by: accounts.name_of(by), changes, undoes }
}

data Wanted is http.Query { before: Int? = none, limit: PageSize = 100 }
data HistoryResponse is Json { history: List<ChangeResponse>, more: Bool }

fn list_changes(caller: SignedIn<Text>, id: Str, wanted: Wanted) -> HistoryResponse {
  state = database.state()
  viewer = access.viewer_for(state, caller.id, id)
  found = viewer.changes_before(state, wanted.before else Int.max_value(), wanted.limit + 1)
  HistoryResponse {
    history: found.first_items(wanted.limit).map(((number, change)) => describe(number, change)),
    more: found.size > wanted.limit,
  }
}

data DetailsResponse { change: Flat<ChangeResponse>, effect: Flat<Effect> }
DetailsResponse is Json { writes_null = true }

fn show_change(caller: SignedIn<Text>, request: Request, id: Str, number: Int) -> DetailsResponse {
  (change, effect) = database.read(request, state => {
    viewer = access.viewer_for(state, caller.id, id)
    (viewer.change(state, number), viewer.tracks(state).effect_of(number))
  })

  DetailsResponse { change: Flat(describe(number, change)), effect: Flat(effect) }
}
