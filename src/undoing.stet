// The routes by which members look back at a playlist's changes.
import json { Json }
import server/http { SignedIn }
import server/verbs { Verbs }
import ./access
import ./accounts
import ./history { Change }
import ./hosting { PageSize }
import ./state { database }
import ./tracks { Changes }

pub fn add_routes(edit router: http.Router<Text>) {
  router.read("GET /playlists/:id/history", list_changes)
}

// `by` is a name, which a member who has deleted their account no longer has.
data ChangeResponse { number: Int, at: Moment, by: Text?, changes: Changes, undoes: Int? }
ChangeResponse is Json { writes_null = true }

fn describe(number: Int, change: Change) -> ChangeResponse {
  Change { at, by, changes, undoes } = change
  ChangeResponse { number, at, by: accounts.name_of(by), changes, undoes }
}

data Wanted is http.Query { before: Int? = none, limit: PageSize = 100 }
data HistoryResponse is Json { history: List<ChangeResponse>, more: Bool }

fn list_changes(caller: SignedIn<Text>, id: Str, wanted: Wanted) -> HistoryResponse {
  state = database.state()
  viewer = access.viewer_for(state, caller.id, id)
  found = viewer.changes_before(state, wanted.before else Int.max_value(), wanted.limit + 1)
  HistoryResponse {
    history: found.first_items(wanted.limit).map(((number, change)) => describe(number, change)),
    more: found.size > wanted.limit,
  }
}
