// Changes to one playlist's tracks take turns.
//
// Reading an upload can take too long to do while every other writer waits. But the reading depends
// on which entries are pinned or gone, so those mustn't change until it has been merged.
import error
import server/http { Response }
import server/slots
import ./access
import ./state { database }

// While a request has this, no other one changes the playlist's tracks.
pub check Turn { pub readonly playlist_id: Text }

// A request has 30 s in all.
const max_wait = 25s

pub fn take_turn<E>(
  member_id: Str,
  playlist_id: Str,
  change: fn(Turn) -> Response fails E,
) -> Response {
  // A stranger can't join the queue, or tell how long it is.
  _ = access.viewer_for(database.state(), member_id, playlist_id)
  slots.run_when_free("tracks {playlist_id}", () => 1, max_wait, () => change(Turn { playlist_id }))
    else fail error.unavailable("The playlist is busy. Try again.", code: "busy")
}
