// The routes that manage playlists, and who shares them.
import error
import json { Json }
import server/http { Created, Reply, Request, Response, SignedIn }
import server/verbs { Verbs }
import ./access
import ./accounts
import ./paging { PlaylistsPerPage }
import ./state { database, Name, Playlist }

pub fn add_routes(edit router: http.Router<Text>) {
  router.write("POST /playlists", create)
  router.read("GET /playlists", list)
  router.read("GET /playlists/:id", show)
  router.write("DELETE /playlists/:id", delete)
  router.write("PUT /playlists/:id/friends/:name", add_friend)
  router.write("DELETE /playlists/:id/friends/:name", remove_friend)
}

data NewPlaylist is Json { name: Name }
data PlaylistResponse is Json { id: Text, name: Text }

fn create(caller: SignedIn<Text>, request: Request, new: NewPlaylist) -> Response {
  database.write(request, caller, (state, tx) => {
    id = tx.new_id()
    state.add_playlist(id, Playlist { name: new.name, host: tx.user_id })
    Created(PlaylistResponse { id, name: new.name }).respond()
  })
}

data Wanted is http.Query { from: Text = "", limit: PlaylistsPerPage = 50 }

data PlaylistsResponse { playlists: List<PlaylistResponse>, next: Text? }
PlaylistsResponse is Json { writes_null = true }

fn list(caller: SignedIn<Text>, request: Request, wanted: Wanted) -> PlaylistsResponse {
  database.read(request, state => {
    rows = state.playlists.all_with_key(it => it.member, caller.id)
    page =
      rows.page(wanted.from, wanted.limit, (id, row) => PlaylistResponse { id, name: row.name })
    PlaylistsResponse { playlists: page.items, next: page.next }
  })
}

data DetailsResponse is Json { id: Text, name: Text, host: Text, friends: List<Text> }

fn show(caller: SignedIn<Text>, id: Str) -> DetailsResponse {
  playlist = access.viewer_for(database.state(), caller.id, id).playlist

  // A deleted account's rows go a moment after its name does.
  host = error.found(accounts.name_of(playlist.host))
  friends = playlist.friends.filter_map(friend => accounts.name_of(friend))
  DetailsResponse { id, name: playlist.name, host, friends }
}

fn delete(caller: SignedIn<Text>, request: Request, id: Str) -> Response {
  database.write(request, caller, (state, tx) => {
    access.viewer_for(state, tx.user_id, id).require_host()
    state.remove_playlist(id)
    http.empty(204)
  })
}

fn add_friend(caller: SignedIn<Text>, request: Request, id: Str, name: Str) -> Response {
  database.write(request, caller, (state, tx) => {
    viewer = access.viewer_for(state, tx.user_id, id)
    viewer.require_host()
    friend = error.found(tx.members.by_name(name))
    if not viewer.playlist.is_shared_by(friend.id) { state.add_friend(id, friend.id) }

    http.empty(204)
  })
}

fn remove_friend(caller: SignedIn<Text>, request: Request, id: Str, name: Str) -> Response {
  database.write(request, caller, (state, tx) => {
    viewer = access.viewer_for(state, tx.user_id, id)
    friend = error.found(tx.members.by_name(name))
    viewer.require_self_or_host(friend.id)
    if not viewer.playlist.friends.has(friend.id) { fail error.not_found() }
    state.remove_friend(id, friend.id)
    http.empty(204)
  })
}
