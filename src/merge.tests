// What any merge does. Its special cases are in lost_replies.tests, agreeing.tests, pinning.tests
// and undoing.tests.
import ./letters { appearances, merged, outcome_of, send, spelled, tracks_of }
import ./tracks { Entry }

test "an upload leaves the tracks that its sender hadn't seen" {
  expect merged("abc", "axbc", "") == "x"
  expect merged("ab", "aba", "b") == "ba"
}

test "removing one appearance of a song leaves the others" {
  var tracks = tracks_of("abaca")
  expect send(edit tracks, "ann", 1, "abca") == Changes { removed: 1 }
  expect tracks.entries().map(entry => entry.id) == [1, 2, 4, 5]
  expect merged("abaca", "abca", "abca") == "abca"
  expect merged("abaca", "baca", "abac") == "bac"
  expect merged("aa", "a", "a") == "a"
}

test "an old list doesn't undo what others have done" {
  expect merged("abcd", "acd", "abcdx") == "acdx"
  expect merged("abcd", "dabc", "axbcd") == "daxbc"
  expect merged("abcdef", "bcadef", "abcfde") == "bcafde"
}

test "an addition keeps its place when its neighbors have gone" {
  expect merged("abcd", "ad", "abxcd") == "axd"
}

test "additions to the same place are in the order that they arrived" {
  expect merged("a", "axy", "azx") == "axyzx"
}

test "the later of two moves wins, and a removal beats a move" {
  expect merged("abcde", "cabde", "abdec") == "abdec"
  expect merged("abcde", "abde", "abdec") == "abde"
  expect merged("abcde", "abdec", "abde") == "abde"
}

test "a move that a friend has made too changes nothing" {
  var tracks = tracks_of("abcd")
  send(edit tracks, "ann", 1, "bcda")
  expect send(edit tracks, "bo", 1, "bcda") == Changes {} and tracks.version == 2
}

type Letter = a | b | c
type Friend = ann | bo
data Sent { sender: Friend, age: u8, letters: List<Letter>, pin: u8 }

test "any uploads from any versions keep the rules" (uploads: [Sent]) {
  var tracks = Tracks(), versions: List<List<Entry>> = [[]], used_ids = Set<Int>()
  var additions = List<(Friend, Int, Text)>()
  for sent in uploads {
    _ = tracks.set_pinned(sent.pin, not tracks.pinned.has(sent.pin))
    base = tracks.version - Int(sent.age) % versions.size
    word = sent.letters.map(letter => letter.name).join("")
    (seen, before, was_latest) = (versions[base], tracks.entries(), base == tracks.version)
    has_added = additions.any(
      ((by, version, song)) => by == sent.sender and version > base and word.contains(song)
    )
    gone = seen.filter(entry => not before.has(entry))
    is_contested = Letter.all.any(letter => {
      0 < appearances(seen, letter.name) - word.count(letter.name) < appearances(gone, letter.name)
    })

    Outcome { changes, conflicts: found } = outcome_of(edit tracks, sent.sender.name, base, word)
    was_refused = found.any(conflict => conflict.kind is :moved_pinned | :removed_pinned)
    after = tracks.entries()
    if was_latest and tracks.pinned.is_empty() { expect spelled(tracks) == word }
    expect tracks.pinned.all(id => after.any(entry => entry.id == id))

    // A retry changes nothing, even without its receipt. But it may be read in another way if its
    // sender had added its songs before, if more of one had gone than it lacks, or if a pin refused
    // part of it and the moves that were made now decide a tie.
    var retried = copy tracks
    again = send(edit retried, sent.sender.name, base, word)
    expect again.added == 0
    expect again.removed == 0 or is_contested or was_refused
    expect again.moved == 0 or is_contested or has_added or was_refused

    removed = before.filter(entry => not after.has(entry))
    expect removed.size == changes.removed and removed.all(entry => seen.has(entry))
    added = after.filter(entry => not before.has(entry))
    expect added.size == changes.added and after.size == before.size + added.size - removed.size
    for entry in added {
      expect used_ids.add(entry.id)
      additions.push((sent.sender, tracks.version, entry.song))
    }

    lost_by_retry = after.filter(entry => not retried.entries().has(entry))
    for letter in Letter.all {
      growth = word.count(letter.name) - appearances(seen, letter.name)
      expect appearances(removed, letter.name) + appearances(lost_by_retry, letter.name)
        <= max(-growth, 0)
      expect appearances(added, letter.name) <= max(growth, 0)
    }

    if tracks.version == versions.size { versions.push(after) } else { expect after == before }
  }

  for version, entries in versions {
    expect tracks.slots.filter(slot => slot.is_in(version)).map(slot => slot.entry) == entries
  }
}
