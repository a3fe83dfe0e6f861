// Helpers for tests that write a playlist as a word, in which each letter is a song.
import ./inference { Song }
import ./merge
import ./tracks { Changes, Tracks }

pub fn songs(letters: Str) -> List<Song> { letters.char_list().map(letter => Song("{letter}")) }

pub fn spelled(tracks: Tracks) -> Text { tracks.entries().map(entry => entry.song).join("") }

pub fn send(edit tracks: Tracks, sender: Str, base: Int, letters: Str) -> ignorable Changes {
  merge.merge(edit tracks, merge.interpret(tracks, sender, base, songs(letters))).changes
}

// A playlist at version 1, whose entries have the ids 1, 2, 3 and so on.
pub fn tracks_of(letters: Str) -> Tracks {
  var tracks = Tracks()
  send(edit tracks, "host", 0, letters)
  tracks
}
