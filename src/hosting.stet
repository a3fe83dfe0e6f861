// The routes by which a host looks after the list.
import error
import json { Json }
import server/http { Request, Response, SignedIn }
import server/verbs { Verbs }
import ./access
import ./state { database }

pub fn add_routes(edit router: http.Router<Text>) {
  router.read("GET /playlists/:id/entries", list_entries)
  router.write("PUT /playlists/:id/entries/:entry/pin", pin)
  router.write("DELETE /playlists/:id/entries/:entry/pin", unpin)
}

data EntryResponse { id: Int, song: Text, pinned: Bool }
data EntriesResponse is Json { entries: List<EntryResponse> }

// Friends may see this too, to learn what's pinned.
fn list_entries(caller: SignedIn<Text>, request: Request, id: Str) -> EntriesResponse {
  database.read(request, state => {
    tracks = access.viewer_for(state, caller.id, id).tracks(state)
    entries = tracks.entries().map(entry => {
      EntryResponse { id: entry.id, song: entry.song, pinned: tracks.pinned.has(entry.id) }
    })

    EntriesResponse { entries }
  })
}

fn pin(caller: SignedIn<Text>, request: Request, id: Str, entry: Int) -> Response {
  set_pinned(caller, request, id, entry, true)
}

fn unpin(caller: SignedIn<Text>, request: Request, id: Str, entry: Int) -> Response {
  set_pinned(caller, request, id, entry, false)
}

fn set_pinned(
  caller: SignedIn<Text>,
  request: Request,
  id: Str,
  entry: Int,
  is_pinned: Bool,
) -> Response {
  database.write(request, caller, (state, tx) => {
    viewer = access.viewer_for(state, tx.user_id, id)
    viewer.require_host()
    var tracks = viewer.tracks(state).value
    if not tracks.set_pinned(entry, is_pinned) { fail error.not_found() }
    viewer.save_tracks(edit state, tracks)
    http.empty(204)
  })
}
