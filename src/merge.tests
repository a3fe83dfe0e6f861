import random
import ./drags { Drag, after_drags, drags_of, shortest_readings }
import ./letters { after_undo, appearances, merged, outcome_of, send, spelled, tracks_of }
import ./tracks { Entry }

test "an upload leaves the tracks that its sender hadn't seen" {
  expect merged("abc", "axbc", "") == "x"
  expect merged("ab", "aba", "b") == "ba"
}

test "removing one appearance of a song leaves the others" {
  var tracks = tracks_of("abaca")
  expect send(edit tracks, "ann", 1, "abca") == Changes { removed: 1 }
  expect tracks.entries().map(entry => entry.id) == [1, 2, 4, 5]
  expect merged("abaca", "abca", "abca") == "abca"
  expect merged("abaca", "baca", "abac") == "bac"
  expect merged("aa", "a", "a") == "a"
}

test "a removal that's sent again doesn't take the song's other appearance" {
  var tracks = tracks_of("abcdea")
  send(edit tracks, "ann", 1, "deabc")
  send(edit tracks, "bo", 2, "dea")

  // Cy has made the same edit as Ann, or Ann's player missed its reply and she has added a song.
  (sender, word, expected) = each(("cy", "deabc", "dea"), ("ann", "xdeabc", "xdea"))
  send(edit tracks, sender, 1, word)
  expect spelled(tracks) == expected
}

test "an old list doesn't undo what others have done" {
  expect merged("abcd", "acd", "abcdx") == "acdx"
  expect merged("abcd", "dabc", "axbcd") == "daxbc"
  expect merged("abcdef", "bcadef", "abcfde") == "bcafde"
}

test "an addition keeps its place when its neighbors have gone" {
  expect merged("abcd", "ad", "abxcd") == "axd"
}

test "additions to the same place are in the order that they arrived" {
  expect merged("a", "axy", "azx") == "axyzx"
}

test "the later of two moves wins, and a removal beats a move" {
  expect merged("abcde", "cabde", "abdec") == "abdec"
  expect merged("abcde", "abde", "abdec") == "abde"
  expect merged("abcde", "abdec", "abde") == "abde"
}

test "a move that a friend has made too changes nothing" {
  var tracks = tracks_of("abcd")
  send(edit tracks, "ann", 1, "bcda")
  expect send(edit tracks, "bo", 1, "bcda") == Changes {} and tracks.version == 2
}

test "an upload in today's order has its additions among the tracks as they are now" {
  (bo, expected) =
    each(("xcaeb", "xcaeb"), ("caxeb", "caxeb"), ("caexb", "caexb"), ("cacebc", "cacebc"))
  expect merged("abcde", "cdaeb", bo) == expected
  expect merged("abc", "cab", "cacb") == "cacb"
}

test "an addition goes by a neighbor that has gone, if that fits the agreed order" {
  var tracks = tracks_of("abcdefg")
  send(edit tracks, "ann", 1, "cdaebfg")
  send(edit tracks, "ann", 2, "cdaebyg")
  send(edit tracks, "bo", 1, "caebxfg")
  expect spelled(tracks) == "caebxyg"
}

test "a move that only passes tracks that have gone is still made" {
  expect merged("abcd", "xyd", "dabc") == "dxy"
}

test "a move past tracks that have gone doesn't pass a pinned one whose own move is refused" {
  var tracks = tracks_of("abcde")
  send(edit tracks, "ann", 1, "de")
  expect tracks.set_pinned(4, true)
  outcome = outcome_of(edit tracks, "bo", 1, "deabc")
  expect spelled(tracks) == "de" and outcome.conflicts.map(it => it.kind) == [:moved_pinned]
}

test "going on from an upload that agreed with today's order moves nothing" {
  var tracks = tracks_of("abbbc")
  send(edit tracks, "ann", 1, "ba")
  send(edit tracks, "bo", 1, "ccbbcacb")
  expect send(edit tracks, "bo", 1, "ccbbcacbx") == Changes { added: 1 }
}

test "going on from an upload that moved entries which had gone moves nothing" {
  var tracks = tracks_of("cbaaaa")
  send(edit tracks, "ann", 1, "ab")
  send(edit tracks, "bo", 1, "aabcaaa")
  expect send(edit tracks, "bo", 1, "aabcaaax") == Changes { added: 1 }
}

test "a move of a song isn't lost because an appearance that has gone was there" {
  expect merged("abacd", "acd", "bacda") == "cda"
}

test "a player that goes on from its old version doesn't add its songs twice" {
  var tracks = tracks_of("a")
  for letters in ["axy", "axyx", "ayxyx"] {
    send(edit tracks, "ann", 1, letters)
    expect spelled(tracks) == letters
  }
}

test "a player's songs aren't added twice if its member's other one has added many in that place" {
  var tracks = Tracks(), rng = random.new(1)
  [mine, other] =
    [0, 1].map(_ => List.filled_by(3_000, _ => ["a", "b"][rng.below(2)]).join("")) else return
  send(edit tracks, "ann", 0, mine)
  send(edit tracks, "ann", 0, other)
  expect send(edit tracks, "ann", 0, mine + "x") == Changes { added: 1 }
}

test "however much has been added since, going on from an upload adds only what's new" (seed: u64) {
  var tracks = tracks_of("yz"), rng = random.new(seed), words = List<Text>()
  (variety, longest) = (2 + rng.below(20), [5, 100, 3_000][rng.below(3)])
  for sender in ["ann", "bo", "ann"] {
    added = List.filled_by(rng.below(longest), _ => "{Char(u8(97 + rng.below(variety)))}")
    words.push("y{added.join("")}z")
    send(edit tracks, sender, 1, words[words.size - 1])
  }

  var word = copy words[2 * rng.below(2)]
  word.insert(rng.below(word.size + 1), "x")
  expect send(edit tracks, "ann", 1, word) == Changes { added: 1 }
}

test "a song is added even where its sender has since moved a friend's entry of it" {
  var tracks = tracks_of("abc")
  (adder, expected) = each(("bo", "xxabc"), ("ann", "xabc"))
  send(edit tracks, adder, 1, "abcx")
  send(edit tracks, "ann", 2, "xabc")
  send(edit tracks, "ann", 1, "xabc")
  expect spelled(tracks) == expected
}

test "one earlier addition doesn't stand for two, though it has been in both places" {
  var tracks = tracks_of("abc")
  send(edit tracks, "ann", 1, "abcx")
  send(edit tracks, "ann", 2, "xabc")
  expect send(edit tracks, "ann", 1, "xabcx") == Changes { added: 1 }
}

test "a player that misses every reply can go on adding songs and moving them" {
  var tracks = tracks_of("abc")
  for word in ["abcx", "xabc", "xabcx", "xabcxwy", "xabcyxw", "xabcxyw", "xxabcyw"] {
    send(edit tracks, "ann", 1, word)
    expect spelled(tracks) == word
  }
}

test "a song that's sent in a place where its sender has put it before is a retry" {
  var tracks = tracks_of("abc")
  (last, expected) = each(("abcxyz", "axbcyz"), ("xabcyz", "axbcyz"), ("yabcx", "yaxbc"))
  for word in ["abcxy", "xabcy", "axbcy", last] { send(edit tracks, "ann", 1, word) }
  expect spelled(tracks) == expected
}

test "an added song that's sent where a friend has since moved it changes nothing" {
  var tracks = tracks_of("abc")
  send(edit tracks, "ann", 1, "abcxyx")
  send(edit tracks, "bo", 2, "xabcyx")
  expect send(edit tracks, "ann", 1, "xabcyx") == Changes {}
}

test "an added song stays in its place when a fetched appearance is moved past it" {
  var tracks = tracks_of("abcd")
  send(edit tracks, "ann", 1, "abcad")
  expect tracks.set_pinned(5, each(false, true))
  expect send(edit tracks, "ann", 1, "bcada") == Changes { moved: 1 }
  expect send(edit tracks, "ann", 1, "bcadax") == Changes { added: 1 }
  expect tracks.entries().map(entry => entry.id) == [2, 3, 5, 4, 1, 6]
}

test "of a song's added entries, one that's still there is moved first" {
  var tracks = tracks_of("abc")
  send(edit tracks, "ann", 1, "xabcx")
  send(edit tracks, "bo", 2, each("abcx", "xabc"))
  expect send(edit tracks, "ann", 1, "axbc") == Changes { moved: 1 }
}

test "a late retry doesn't redo what a friend has undone" {
  var tracks = tracks_of("abcd")
  send(edit tracks, "ann", 1, "bcdax")
  send(edit tracks, "bo", 2, "abcd")
  expect send(edit tracks, "ann", 1, "bcdax") == Changes {}
}

// The host pins the entry with this id after Bo has fetched `base`.
fn past_a_pin(base: Str, id: Int, bo: Str) -> Text {
  var tracks = tracks_of(base)
  expect tracks.set_pinned(id, true)
  send(edit tracks, "bo", 1, bo)
  spelled(tracks)
}

test "a pinned entry stays, and the rest of the upload is applied" {
  expect past_a_pin("abcd", 2, "adx") == "abdx"
  expect past_a_pin("abcd", 1, "bcdax") == "abcdx"
}

test "an upload that could have left a pin alone is read that way" {
  expect past_a_pin("aa", each(1, 2), "a") == "a"
  expect past_a_pin("abab", each(1, 2, 3, 4), "ab") == "ab"
  expect past_a_pin("ab", each(1, 2), "ba") == "ba"
}

test "an upload that reorders its sender's added songs leaves a pin alone if it can" {
  (id, word, expected) = each((2, "ayxz", "ayxz"), (3, "ayxz", "ayxz"), (2, "ayzx", "axyz"))
  var tracks = tracks_of("a")
  send(edit tracks, "bo", 1, "axyz")
  expect tracks.set_pinned(id, true)
  send(edit tracks, "bo", 1, word)
  expect spelled(tracks) == expected
}

test "an upload is read as leaving a pin alone even if the pin's neighbors have gone" {
  var tracks = tracks_of("abcdef")
  expect tracks.set_pinned(1, true)
  send(edit tracks, "ann", 1, "adef")
  send(edit tracks, "bo", 1, "defabc")
  expect spelled(tracks) == "defa"
}

test "a player that goes on from an undone upload doesn't repeat any of it" {
  var tracks = after_undo("abcde", "cdaxb", undoer: each("ann", "bo"))
  expect send(edit tracks, "bo", 1, "cdaxby") == Changes { added: 1 }
    and spelled(tracks) == "abcdey"

  // Once it has fetched the list, it means what it sends.
  send(edit tracks, "bo", 4, "cdaxb")
  expect spelled(tracks) == "cdaxb"
}

test "an undone move isn't made again when a pin has come or gone, and it could be read as another" {
  (word, id, was_pinned) = (each("bacd", "cdab"), each(1..=4), each(false, true))
  var tracks = tracks_of("abcd")
  expect tracks.set_pinned(id, was_pinned)
  send(edit tracks, "bo", 1, word)
  expect tracks.undo(2, "ann").skipped.is_empty() and tracks.set_pinned(id, not was_pinned)
  send(edit tracks, "bo", 1, "{word}x")
  expect spelled(tracks) == "abcdx"
}

test "an undone move isn't known again in an upload that can be read with fewer" {
  var tracks = after_undo("abcde", "cdeab")
  expect send(edit tracks, "bo", 1, "eab") == Changes { removed: 2, moved: 1 }
}

test "a new move is read as leaving a pin alone, unless its sender has moved the pinned track" {
  (first, expected) = each(("abdc", "bacd"), ("bcda", "abcd"))
  var tracks = after_undo("abcd", first)
  expect tracks.set_pinned(1, true)
  send(edit tracks, "bo", 1, "bacd")
  expect spelled(tracks) == expected
}

test "a move isn't made again when its sender drags a track beside it" {
  var tracks = tracks_of("abcde")
  send(edit tracks, "bo", 1, "acdbe")
  send(edit tracks, "ann", 2, "bacde")
  expect send(edit tracks, "bo", 1, "acbed") == Changes { moved: 1 } and spelled(tracks) == "baced"
}

test "a move isn't made again when its sender adds or moves another appearance of its song" {
  (base, first, second, changes) = each(
    ("abc", "bca", "baca", Changes { added: 1 }),
    ("aabcd", "abcda", "bcada", Changes { moved: 1 }),
  )

  var tracks = tracks_of(base)
  send(edit tracks, "bo", 1, first)
  expect tracks.set_pinned(tracks.effect_of(2).moved[0].id, each(false, true))
  expect send(edit tracks, "bo", 1, second) == changes and spelled(tracks) == second
}

test "a pin refuses a new move that could only get around it by making an earlier one again" {
  var tracks = tracks_of("abcde")
  send(edit tracks, "bo", 1, "acdbe")
  send(edit tracks, "ann", 2, "bacde")
  expect tracks.set_pinned(4, true)
  expect send(edit tracks, "bo", 1, "acbed") == Changes {}
}

test "a move that today's order made needless isn't made later, over one of the host's" {
  (first, second, anns) = each(("bdace", "bdce", "bced"), ("cdaeb", "caeb", "bcae"))
  var tracks = tracks_of("abcde")
  for word in [first, second] { send(edit tracks, "bo", 1, word) }
  send(edit tracks, "ann", 3, anns)
  expect send(edit tracks, "bo", 1, "{second}x") == Changes { added: 1 }
}

test "a drag that a friend had made first counts as the sender's too" {
  var tracks = tracks_of("abcde")
  for sender in ["cy", "bo"] { send(edit tracks, sender, 1, "acdeb") }
  send(edit tracks, "bo", 1, "adebc")
  expect spelled(tracks) == "adebc"
}

test "an appearance whose removal was undone is still the one that's missing" {
  var tracks = after_undo("abca", "abc")
  expect send(edit tracks, "bo", 1, "bca") == Changes { moved: 1 } and spelled(tracks) == "bcaa"
}

test "whoever had removed a restored entry can move it, and is read as leaving a pin alone" {
  var tracks = after_undo("ab", "")
  expect tracks.set_pinned(each(1, 2), true)
  send(edit tracks, "bo", 1, "ba")
  expect spelled(tracks) == "ba"
}

test "of the appearances that its sender had removed, one that's still restored is moved first" {
  var tracks = after_undo("abcdea", "bcde")
  send(edit tracks, "cy", 3, each("abcde", "bcdea"))
  send(edit tracks, "bo", 1, "bcade")
  expect spelled(tracks) == "bcade"
}

test "what an undo removes doesn't count toward its maker's uploads" {
  var tracks = after_undo("ab", "aba")
  expect send(edit tracks, "ann", 2, "ba") == Changes { removed: 1 } and spelled(tracks) == "b"
}

test "what an undo restores doesn't count toward its maker's uploads" {
  var tracks = after_undo("ab", "a")
  expect send(edit tracks, "ann", 2, "ab") == Changes { added: 1 } and spelled(tracks) == "abb"
}

test "what an undo moves doesn't count toward its maker's uploads" {
  var tracks = after_undo("abcd", "bcda")
  send(edit tracks, "cy", 3, "bcad")
  expect send(edit tracks, "ann", 2, "abcd") == Changes { moved: 1 } and spelled(tracks) == "abcd"
}

test "a second edit gives just its list, unless forgetting the first is shorter" (seed: u64) {
  var rng = random.new(seed)
  for _ in 0..30 {
    base = "abcdefg"[..3 + rng.below(5)]
    first = after_drags(edit rng, base)
    second = after_drags(edit rng, first)
    var tracks = tracks_of(base)
    if send(edit tracks, "bo", 1, first) == Changes {} { continue }
    moved = tracks.effect_of(2).moved
    send(edit tracks, "bo", 1, second)
    if shortest_readings(second).any(kept => moved.all(it => not kept.contains(it.song))) {
      expect spelled(tracks) == second
    }
  }
}

test "a drag that has been undone isn't made again along with any drag of another track" {
  for Drag { word: first, .. } in drags_of("abcdef") {
    undone = after_undo("abcdef", first)
    moved = undone.effect_of(2).moved[0]
    for Drag { dragged, word: second, .. } in drags_of(first) {
      if dragged == moved.song or shortest_readings(second)[0].size > 4 { continue }
      var tracks = copy undone
      expect send(edit tracks, "bo", 1, second) == Changes { moved: 1 }
      expect not tracks.effect_of(4).moved.has(moved)
    }
  }
}

test "after any two drags among repeated songs, going on from them moves nothing" {
  base = each("abacb", "aabab", "abcada")
  for Drag { word: first, .. } in drags_of(base) {
    for Drag { word: second, .. } in drags_of(first) {
      var tracks = tracks_of(base)
      for word in [first, second] { send(edit tracks, "bo", 1, word) }
      expect send(edit tracks, "bo", 1, "{second}x") == Changes { added: 1 }
    }
  }
}

test "going on from any shuffle and a removal moves nothing, after a move of the host's" (
  seed: u64,
) {
  var rng = random.new(seed)
  for _ in 0..100 {
    var tracks = tracks_of("abcdef")
    first = after_drags(edit rng, after_drags(edit rng, "abcdef"))
    second = first.replace(["a", "b", "c", "d", "e", "f"][rng.below(6)], "")
    for word in [first, second] { send(edit tracks, "bo", 1, word) }
    send(edit tracks, "ann", tracks.version, after_drags(edit rng, second))
    expect send(edit tracks, "bo", 1, "{second}x") == Changes { added: 1 }
  }
}

test "going on from any one upload moves nothing, whatever the host has done since" (seed: u64) {
  var rng = random.new(seed)
  for _ in 0..100 {
    base = List.filled_by(2 + rng.below(7), _ => Text(["a", "b", "c"][rng.below(3)])).join("")
    var tracks = tracks_of(base)
    word = after_drags(edit rng, after_drags(edit rng, base))
    send(edit tracks, "bo", 1, word)
    send(edit tracks, "ann", tracks.version, after_drags(edit rng, word)[rng.below(2)..])
    for entry in tracks.entries() { expect tracks.set_pinned(entry.id, rng.below(3) == 0) }
    outcome = outcome_of(edit tracks, "bo", 1, "{word}x")
    expect outcome == Outcome { changes: Changes { added: 1 }, conflicts: [] }
  }
}

type Letter = a | b | c
type Friend = ann | bo
data Sent { sender: Friend, age: u8, letters: List<Letter>, pin: u8 }

test "any uploads from any versions keep the rules" (uploads: [Sent]) {
  var tracks = Tracks(), versions: List<List<Entry>> = [[]], used_ids = Set<Int>()
  var additions = List<(Friend, Int, Text)>()
  for sent in uploads {
    _ = tracks.set_pinned(sent.pin, not tracks.pinned.has(sent.pin))
    base = tracks.version - Int(sent.age) % versions.size
    word = sent.letters.map(letter => letter.name).join("")
    (seen, before, was_latest) = (versions[base], tracks.entries(), base == tracks.version)
    has_added = additions.any(
      ((by, version, song)) => by == sent.sender and version > base and word.contains(song)
    )
    gone = seen.filter(entry => not before.has(entry))
    is_contested = Letter.all.any(letter => {
      0 < appearances(seen, letter.name) - word.count(letter.name) < appearances(gone, letter.name)
    })

    Outcome { changes, conflicts: found } = outcome_of(edit tracks, sent.sender.name, base, word)
    was_refused = found.any(conflict => conflict.kind is :moved_pinned | :removed_pinned)
    after = tracks.entries()
    if was_latest and tracks.pinned.is_empty() { expect spelled(tracks) == word }
    expect tracks.pinned.all(id => after.any(entry => entry.id == id))

    // A retry changes nothing, even without its receipt. But it may be read in another way if its
    // sender had added its songs before, if more of one had gone than it lacks, or if a pin refused
    // part of it and the moves that were made now decide a tie.
    var retried = copy tracks
    again = send(edit retried, sent.sender.name, base, word)
    expect again.added == 0
    expect again.removed == 0 or is_contested or was_refused
    expect again.moved == 0 or is_contested or has_added or was_refused

    removed = before.filter(entry => not after.has(entry))
    expect removed.size == changes.removed and removed.all(entry => seen.has(entry))
    added = after.filter(entry => not before.has(entry))
    expect added.size == changes.added and after.size == before.size + added.size - removed.size
    for entry in added {
      expect used_ids.add(entry.id)
      additions.push((sent.sender, tracks.version, entry.song))
    }

    lost_by_retry = after.filter(entry => not retried.entries().has(entry))
    for letter in Letter.all {
      growth = word.count(letter.name) - appearances(seen, letter.name)
      expect appearances(removed, letter.name) + appearances(lost_by_retry, letter.name)
        <= max(-growth, 0)
      expect appearances(added, letter.name) <= max(growth, 0)
    }

    if tracks.version == versions.size { versions.push(after) } else { expect after == before }
  }

  for version, entries in versions {
    expect tracks.slots.filter(slot => slot.is_in(version)).map(slot => slot.entry) == entries
  }
}
