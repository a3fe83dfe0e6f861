// Who may do what. Handlers reach a playlist's contents only through a Viewer.
import error
import server/private_rows { Private, Reader }
import ./state { State }
import ./tracks { Tracks }

// A member who shares a playlist.
pub check Viewer { reader: Reader }

// To anyone else, the playlist doesn't exist.
pub fn viewer_for(state: State, member_id: Str, playlist_id: Str) -> Viewer {
  playlist = error.found(state.playlists.get(playlist_id))
  if playlist.host != member_id { fail error.not_found() }
  Viewer { reader: private_rows.read_as(playlist_id) }
}

pub fn Viewer.tracks(self, state: State) -> Frozen<Tracks> {
  stored = state.tracks.get(@reader.owner) else panic("every playlist has tracks")
  stored.read(@reader) else panic("tracks belong to the playlist that they're saved under")
}

pub fn Viewer.save_tracks(self, edit state: State, take tracks: Tracks) {
  state.tracks.put(@reader.owner, Private(@reader.owner, Frozen.of(tracks)))
}
