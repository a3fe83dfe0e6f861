// Who changed a playlist, and when. What each change did to the entries is in the tracks.
import ./tracks { Changes, Tracks }

const max_changes = 1_000

// An upload or an undo that altered the list. Its number is that of the version that it made. `by`
// is a member's id, and `undoes` is the number of the change that an undo took back.
pub data Change { at: Moment, by: Text, changes: Changes, undoes: Int? = none }

// The number of the oldest change that the history may keep.
pub fn first_kept(tracks: Tracks) -> Int {
  max(tracks.version - max_changes, tracks.oldest_version) + 1
}
