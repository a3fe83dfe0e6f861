// Helpers for tests that write a playlist as a word, in which each letter is a song.
import ./inference { Song }
import ./merge { Outcome }
import ./tracks { Changes, Entry, Tracks }

pub fn songs(letters: Str) -> List<Song> { letters.char_list().map(letter => Song("{letter}")) }

pub fn spelled(tracks: Tracks) -> Text { tracks.entries().map(entry => entry.song).join("") }

pub fn appearances(entries: [Entry], song: Str) -> Int {
  entries.count(entry => entry.song == song)
}

pub fn outcome_of(edit tracks: Tracks, sender: Str, base: Int, letters: Str) -> Outcome {
  merge.merge(edit tracks, merge.interpret(tracks, sender, base, songs(letters)))
}

pub fn send(edit tracks: Tracks, sender: Str, base: Int, letters: Str) -> ignorable Changes {
  outcome_of(edit tracks, sender, base, letters).changes
}

// A playlist at version 1, whose entries have the ids 1, 2, 3 and so on.
pub fn tracks_of(letters: Str) -> Tracks {
  var tracks = Tracks()
  send(edit tracks, "host", 0, letters)
  tracks
}

// Ann and Bo both fetch `base`, and Ann's upload arrives first.
pub fn merged(base: Str, ann: Str, bo: Str) -> Text {
  var tracks = tracks_of(base)
  send(edit tracks, "ann", 1, ann)
  send(edit tracks, "bo", 1, bo)
  spelled(tracks)
}

// The sender has changed `base` to `word` in change 2, and `undoer` has undone that.
pub fn after_undo(base: Str, word: Str, sender: Str = "bo", undoer: Str = "ann") -> Tracks {
  var tracks = tracks_of(base)
  send(edit tracks, sender, 1, word)
  expect tracks.undo(2, undoer).skipped.is_empty()
  tracks
}
