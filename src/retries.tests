import ./letters { send, songs, spelled, tracks_of }

const nothing_done = Outcome { changes: Changes {}, conflicts: [] }

fn Receipts.send(
  edit self,
  edit tracks: Tracks,
  sender: Str,
  base: Int,
  word: Str,
) -> ignorable Outcome {
  upload = merge.interpret(tracks, sender, base, songs(word))
  @merge_once(edit tracks, upload, digest_of(songs(word)))
}

test "a late retry doesn't remove a song's other appearance" {
  var tracks = tracks_of("abcdea"), receipts = Receipts()
  receipts.send(edit tracks, "ann", 1, "deabc")
  send(edit tracks, "bo", 2, "dea")
  expect receipts.send(edit tracks, "ann", 1, "deabc") == nothing_done and spelled(tracks) == "dea"
}

test "a late retry does nothing even if a friend had made its change first" {
  var tracks = tracks_of("abcd"), receipts = Receipts()
  send(edit tracks, "bo", 1, "bcda")
  receipts.send(edit tracks, "ann", 1, "bcda")
  send(edit tracks, "bo", 2, "abcd")
  expect receipts.send(edit tracks, "ann", 1, "bcda") == nothing_done and spelled(tracks) == "abcd"
}

test "a retry doesn't move an added song that it could now match in another way" {
  var tracks = tracks_of("cab"), receipts = Receipts()
  send(edit tracks, "bo", 1, "bc")
  receipts.send(edit tracks, "host", 0, "bbca")
  expect receipts.send(edit tracks, "host", 0, "bbca") == nothing_done
}

test "a retry doesn't choose again among the appearances that its sender had removed" {
  var tracks = tracks_of("aabbcaacb"), receipts = Receipts()
  send(edit tracks, "bo", 1, "abbb")
  expect tracks.set_pinned(1, true) and tracks.set_pinned(3, true)
  receipts.send(edit tracks, "bo", 1, "acaba")
  expect receipts.send(edit tracks, "bo", 1, "acaba") == nothing_done
}

test "other songs, or the same songs from another version, aren't a retry" {
  var tracks = tracks_of("a"), receipts = Receipts()
  for (base, word) in [(1, "ab"), (1, "abc"), (3, "ab")] {
    receipts.send(edit tracks, "ann", base, word)
    expect spelled(tracks) == word
  }
}

test "a digest depends on the songs' order, and on where each one ends" {
  lists: List<List<Song>> = [[], ["a"], ["a", "a"], ["a", "b"], ["b", "a"], ["ab"]]
  expect Set.of(lists.map(list => digest_of(list))).size == lists.size
}

test "an upload that a pin stopped can be sent again once it's lifted" {
  var tracks = tracks_of("ab"), receipts = Receipts()
  for (is_pinned, expected) in [(true, "ab"), (false, "b")] {
    expect tracks.set_pinned(1, is_pinned)
    receipts.send(edit tracks, "ann", 1, "b")
    expect spelled(tracks) == expected
  }
}

test "a member's latest 100 uploads are remembered" {
  var tracks = Tracks(), receipts = Receipts()
  for base in 0..101 {
    receipts.send(edit tracks, "ann", base, "a".repeat(base + 1))
  }

  expect receipts.latest.map(it => it.base) == List.filled_by(100, at => at + 1)
}
