// The routes by which members look back at a playlist's changes, and undo them.
import format { Flat }
import json { Json }
import server/http { Request, Response, SignedIn }
import server/verbs { Verbs }
import ./access
import ./accounts
import ./history { Change }
import ./lists { Songs, WholeList }
import ./paging { EventsPerPage }
import ./state { database }
import ./tracks { Changes, Effect, Skipped, Undone }
import ./turns { Turn }

pub fn add_routes(edit router: http.Router<Text>) {
  router.read("GET /playlists/:id/history", list_changes)

  // Their replies can be longer than the longest list.
  router.with(http.Options { cpu: 2s }, group => {
    group.read("GET /playlists/:id/history/:number", show_change)
    group.write("POST /playlists/:id/history/:number/undo", undo)
  })
}

// `by` is a name, which a member who has deleted their account no longer has.
data ChangeResponse { number: Int, at: Moment, by: Text?, changes: Changes, undoes: Int? }
ChangeResponse is Json { writes_null = true }

fn describe(number: Int, change: Change) -> ChangeResponse {
  Change { at, by, changes, undoes } = change
  ChangeResponse { number, at, by: accounts.name_of(by), changes, undoes }
}

data Wanted is http.Query { before: Int? = none, limit: EventsPerPage = 100 }
data HistoryResponse is Json { history: List<ChangeResponse>, more: Bool }

fn list_changes(caller: SignedIn<Text>, id: Str, wanted: Wanted) -> HistoryResponse {
  state = database.state()
  viewer = access.viewer_for(state, caller.id, id)
  found = viewer.changes_before(state, wanted.before else Int.max_value(), wanted.limit + 1)
  HistoryResponse {
    history: found.first_items(wanted.limit).map(((number, change)) => describe(number, change)),
    more: found.size > wanted.limit,
  }
}

data DetailsResponse { change: Flat<ChangeResponse>, effect: Flat<Effect> }
DetailsResponse is Json { writes_null = true }

fn show_change(caller: SignedIn<Text>, request: Request, id: Str, number: Int) -> DetailsResponse {
  (change, effect) = database.read(request, state => {
    viewer = access.viewer_for(state, caller.id, id)
    (viewer.change(state, number), viewer.tracks(state).effect_of(number))
  })

  DetailsResponse { change: Flat(describe(number, change)), effect: Flat(effect) }
}

data UndoResponse is Json { version: Text, songs: Songs, changes: Changes, skipped: List<Skipped> }

fn undo(caller: SignedIn<Text>, request: Request, id: Str, number: Int) -> Response {
  turns.take_turn(caller.id, id, turn => undo_in_turn(caller, request, turn, number))
}

fn undo_in_turn(caller: SignedIn<Text>, request: Request, turn: Turn, number: Int) -> Response {
  database.write(request, caller, (state, tx) => {
    viewer = access.viewer_for(state, tx.user_id, turn.playlist_id)
    viewer.require_self_or_host(viewer.change(state, number).by)
    var tracks = viewer.tracks(state).value
    Undone { changes, skipped } = tracks.undo(number, tx.user_id)
    undone = Frozen.of(tracks)
    if changes != Changes {} {
      viewer.save_version(edit state, turn, undone, changes, tx.now, undoes: number)
    }

    WholeList { version, songs } = lists.latest_list(turn.playlist_id, undone)
    http.json_of(200, UndoResponse { version, songs, changes, skipped })
  })
}
