import ./letters { send, songs, spelled, tracks_of }

test "a version is either remembered exactly or known to be forgotten" {
  words = ["", "abcd", "bcda", "bcdax", "dax", "xda"]
  var tracks = Tracks()
  for word in words[1..] { send(edit tracks, "ann", tracks.version, word) }

  // Versions 2 and 5 each vacated one slot, and version 4 vacated two.
  (max_vacated, oldest) = each((4, 0), (3, 2), (2, 4), (1, 4), (0, 5))
  tracks.forget_old_versions(max_vacated)
  expect tracks.slots.count(slot => not slot.is_current()) <= max_vacated
  for version, word in words {
    expect tracks.has_version(version) == (version >= oldest)
    if version >= oldest { expect tracks.songs_in(version) == songs(word) }
  }
}

// Each of these words is uploaded from the version before it, so the first is change 2.
fn after_uploads(start: Str, words: [Str]) -> Tracks {
  var tracks = tracks_of(start)
  for word in words { send(edit tracks, "bo", tracks.version, word) }
  tracks
}

// Spells the list after the undo, and then each entry that it skipped.
fn Tracks.undone(edit self, number: Int) -> Text {
  skipped = @undo(number, "ann").skipped
  spelled(self) + skipped.map(it => ", {it.entry.song} {it.reason.name}").join("")
}

test "an undo removes, restores and moves back, and the entries are the same ones" {
  var tracks = after_uploads("abcde", ["cdaxyz"])
  expect tracks.undo(2, "ann")
    == Undone { changes: Changes { added: 2, removed: 3, moved: 1 }, skipped: [] }
  expect tracks.entries() == tracks_of("abcde").entries() and tracks.version == 3
  expect tracks.undone(3) == "cdaxyz" and tracks.songs_in(3) == songs("abcde")
}

test "an entry goes back to its place, though its neighbors have moved or gone" {
  (later, expected) = each(("aefg", "acefg"), ("aefgbd", "acefgbd"), ("baefgd", "bacefgd"))
  var tracks = after_uploads("abcdefg", ["abdefg", later])
  expect tracks.undone(2) == expected
}

test "a restored entry comes before a track put in its gap, unless that one's sender saw it there" {
  (base, word, expected) = each((2, "axc", "abxc"), (1, "axbc", "axbc"), (1, "abxc", "abxc"))
  var tracks = after_uploads("abc", ["ac"])
  send(edit tracks, "cy", base, word)
  expect tracks.undone(2) == expected
}

test "an undo puts an entry back in the same place, however often it has left it" {
  var tracks = after_uploads("abc", ["ac"])
  expect tracks.undone(2) == "abc"
  send(edit tracks, "cy", 3, "axbc")
  send(edit tracks, "di", 1, "aybc")
  expect tracks.undone(3) == "axyc" and tracks.undone(2) == "axybc"
}

test "an entry that a later upload has removed again stays out until that's undone" {
  var tracks = after_uploads("abc", ["ac"])
  expect tracks.undone(2) == "abc"
  send(edit tracks, "bo", 3, "ac")
  expect tracks.undone(2) == "ac, b changed_since" and tracks.undone(3) == "ac, b changed_since"
  expect tracks.undone(4) == "abc" and tracks.undone(5) == "ac"
  expect tracks.undone(2) == "ac, b changed_since" and tracks.undone(4) == "abc"
}

test "an entry that uploads have moved away and back has changed" {
  var tracks = after_uploads("abcd", ["bcda", "abcd", "bcda"])
  expect tracks.undone(2) == "bcda, a changed_since" and tracks.version == 4
}

test "an entry that has changed is skipped for that, even if it's pinned too" {
  var tracks = after_uploads("abc", ["abcxy", "xabcy"])
  expect tracks.set_pinned(4, true) and tracks.set_pinned(5, true)
  expect tracks.undone(2) == "xabcy, x changed_since, y pinned"
}

test "a removal or a move that found its work done doesn't stop an undo, and isn't made after it" {
  var tracks = after_uploads("abcde", ["bcda"])
  send(edit tracks, "cy", 1, "bcdax")
  expect tracks.undone(2) == "abcdex"
}

test "an undo's moves and removals count toward forgetting, and its restorations don't" {
  var tracks = after_uploads("abcd", ["bca"])
  for number in 2..5 { _ = tracks.undo(number, "ann") }

  // Versions 2 and 4 each move a and remove d, and versions 3 and 5 move a and restore d.
  (limit, oldest) = each((6, 0), (5, 2), (4, 2), (3, 3), (2, 4), (1, 4), (0, 5))
  for allowed in [limit, limit, 9] { tracks.forget_old_versions(allowed) }
  expect tracks.oldest_version == oldest
  for version in max(oldest, 1)..=5 {
    expect tracks.songs_in(version) == songs(["bca", "abcd"][version % 2])
  }

  if oldest == 5 { expect tracks.slots == tracks_of("abcd").slots }
}
