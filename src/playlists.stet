// The routes that manage playlists.
import json { Json }
import server/http { Created, Reply, Request, Response, SignedIn }
import server/verbs { Verbs }
import ./state { database, Name, Playlist }

pub fn add_routes(edit router: http.Router<Text>) { router.write("POST /playlists", create) }

data NewPlaylist is Json { name: Name }
data PlaylistResponse is Json { id: Text, name: Text }

fn create(caller: SignedIn<Text>, request: Request, new: NewPlaylist) -> Response {
  database.write(request, caller, (state, tx) => {
    id = tx.new_id()
    state.add_playlist(id, Playlist { name: new.name, host: tx.user_id })
    Created(PlaylistResponse { id, name: new.name }).respond()
  })
}
