import ./letters { send, songs }

test "a version is either remembered exactly or known to be forgotten" {
  words = ["", "abcd", "bcda", "bcdax", "dax", "xda"]
  var tracks = Tracks()
  for word in words[1..] { send(edit tracks, "ann", tracks.version, word) }

  // Versions 2 and 5 each vacated one slot, and version 4 vacated two.
  (max_vacated, oldest) = each((4, 0), (3, 2), (2, 4), (1, 4), (0, 5))
  tracks.forget_old_versions(max_vacated)
  expect tracks.slots.count(slot => not slot.is_current()) <= max_vacated
  for version, word in words {
    expect tracks.has_version(version) == (version >= oldest)
    if version >= oldest { expect tracks.songs_in(version) == songs(word) }
  }
}
