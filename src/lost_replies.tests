// A player that loses an upload's reply still holds its old version, and sends its next edit from
// that. What its member has done since counts toward the upload.
import random
import tasks
import server/scenarios
import ./drags { Drag, after_drags, drags_of, shortest_readings }
import ./letters { outcome_of, send, spelled, tracks_of }
import ./merge { Outcome }
import ./players { host_playlist, Player, starting_from, with_server, word_in }
import ./tracks { Changes, Tracks }

// Earlier removals.

test "an appearance that the sender has removed is the one that's missing" with scenarios {
  starting_from("aba", (ann, bo, _, fetched) => {
    expect word_in(bo.upload(fetched, "ab")) == "ab"
    reply = bo.upload(fetched, "ba")
    expect word_in(reply) == "ba"
      and reply.json_at("changes") == `{"added":0,"removed":0,"moved":1}`
    expect ann.client.get("{ann.path}/entries").int_at("entries.1.id") == 1
  })
}

test "different members' removals count separately" with scenarios {
  starting_from("aba", (ann, bo, cy, fetched) => {
    expect word_in(bo.upload(fetched, "ab")) == "ab" and word_in(cy.upload(fetched, "ba")) == "b"
  })
}

test "an upload that lacks more appearances removes the rest" with scenarios {
  starting_from("abcad", (ann, bo, _, fetched) => {
    for word in ["bcad", "bcd"] { expect word_in(bo.upload(fetched, word)) == word }
  })
}

test "a removal that's sent again doesn't take the song's other appearance" {
  var tracks = tracks_of("abcdea")
  send(edit tracks, "ann", 1, "deabc")
  send(edit tracks, "bo", 2, "dea")

  // Cy has made the same edit as Ann, or Ann's player missed its reply and she has added a song.
  (sender, word, expected) = each(("cy", "deabc", "dea"), ("ann", "xdeabc", "xdea"))
  send(edit tracks, sender, 1, word)
  expect spelled(tracks) == expected
}

// Earlier additions.

// Bo has sent "abcx" from "abc", and missed the reply. The scene gets Ann, Bo, Cy and Bo's version.
fn after_adding_x(scene: fn(Player, Player, Player, Str)) {
  starting_from("abc", (ann, bo, cy, fetched) => {
    expect word_in(bo.upload(fetched, "abcx")) == "abcx"
    scene(ann, bo, cy, fetched)
  })
}

test "a song that the sender has added in another place is moved" with scenarios {
  after_adding_x((ann, bo, cy, fetched) => {
    for _ in 0..4 { expect cy.next(:shuffled).json_at("playing") != "null" }
    scenarios.power_loss()
    scenarios.start([])

    reply = bo.upload(fetched, "xabc")
    expect word_in(reply) == "xabc" and ann.ids() == [4, 1, 2, 3]
    expect reply.json_at("changes") == `{"added":0,"removed":0,"moved":1}`
    expect reply.json_at("conflicts") == "[]" and cy.next(:shuffled).json_at("playing") == "null"
  })
}

test "an added song's further appearances are new, and it stays if the next upload leaves it out"
    with scenarios {
  after_adding_x((ann, bo, _, fetched) => {
    (word, list, ids) =
      each(("xabcx", "xabcx", [5, 1, 2, 3, 4]), ("abcy", "abcxy", [1, 2, 3, 4, 5]))
    expect word_in(bo.upload(fetched, word)) == list and ann.ids() == ids
  })
}

test "different members' additions count separately" with scenarios {
  after_adding_x((_, _, cy, fetched) => { expect word_in(cy.upload(fetched, "xabc")) == "xabcx" })
}

test "moving an added song can meet a friend's removal or move" with scenarios {
  after_adding_x((ann, bo, cy, fetched) => {
    (cys, list, line) = each(
      ("abc", "abc", "moved_after_removal x by bo against cy"),
      ("axbc", "xabc", "moved_twice x by bo against cy"),
    )
    cy.set_list(cys)
    expect word_in(bo.upload(fetched, "xabc")) == list and ann.report() == [line]
  })
}

test "a member's two players count together, even if they upload at the same time" with scenarios {
  with_server(() => {
    ann = host_playlist("ann", "aba")
    (fetched, words) = (ann.version(), ["abx", "xba"])
    _ = simulate(only: [], () => tasks.map_index(2, i => ann.upload(fetched, words[i])))
    expect word_in(ann.fetch()).char_list().sorted() == ['a', 'b', 'x'] and ann.report().is_empty()
  })
}

test "a player that goes on from its old version doesn't add its songs twice" {
  var tracks = tracks_of("a")
  for letters in ["axy", "axyx", "ayxyx"] {
    send(edit tracks, "ann", 1, letters)
    expect spelled(tracks) == letters
  }
}

test "a player's songs aren't added twice if its member's other one has added many in that place" {
  var tracks = Tracks(), rng = random.new(1)
  [mine, other] =
    [0, 1].map(_ => List.filled_by(3_000, _ => ["a", "b"][rng.below(2)]).join("")) else return
  send(edit tracks, "ann", 0, mine)
  send(edit tracks, "ann", 0, other)
  expect send(edit tracks, "ann", 0, mine + "x") == Changes { added: 1 }
}

test "however much has been added since, going on from an upload adds only what's new" (seed: u64) {
  var tracks = tracks_of("yz"), rng = random.new(seed), words = List<Text>()
  (variety, longest) = (2 + rng.below(20), [5, 100, 3_000][rng.below(3)])
  for sender in ["ann", "bo", "ann"] {
    added = List.filled_by(rng.below(longest), _ => "{Char(u8(97 + rng.below(variety)))}")
    words.push("y{added.join("")}z")
    send(edit tracks, sender, 1, words[words.size - 1])
  }

  var word = copy words[2 * rng.below(2)]
  word.insert(rng.below(word.size + 1), "x")
  expect send(edit tracks, "ann", 1, word) == Changes { added: 1 }
}

test "a song is added even where its sender has since moved a friend's entry of it" {
  var tracks = tracks_of("abc")
  (adder, expected) = each(("bo", "xxabc"), ("ann", "xabc"))
  send(edit tracks, adder, 1, "abcx")
  send(edit tracks, "ann", 2, "xabc")
  send(edit tracks, "ann", 1, "xabc")
  expect spelled(tracks) == expected
}

test "one earlier addition doesn't stand for two, though it has been in both places" {
  var tracks = tracks_of("abc")
  send(edit tracks, "ann", 1, "abcx")
  send(edit tracks, "ann", 2, "xabc")
  expect send(edit tracks, "ann", 1, "xabcx") == Changes { added: 1 }
}

test "a player that misses every reply can go on adding songs and moving them" {
  var tracks = tracks_of("abc")
  for word in ["abcx", "xabc", "xabcx", "xabcxwy", "xabcyxw", "xabcxyw", "xxabcyw"] {
    send(edit tracks, "ann", 1, word)
    expect spelled(tracks) == word
  }
}

test "a song that's sent in a place where its sender has put it before is a retry" {
  var tracks = tracks_of("abc")
  (last, expected) = each(("abcxyz", "axbcyz"), ("xabcyz", "axbcyz"), ("yabcx", "yaxbc"))
  for word in ["abcxy", "xabcy", "axbcy", last] { send(edit tracks, "ann", 1, word) }
  expect spelled(tracks) == expected
}

test "an added song that's sent where a friend has since moved it changes nothing" {
  var tracks = tracks_of("abc")
  send(edit tracks, "ann", 1, "abcxyx")
  send(edit tracks, "bo", 2, "xabcyx")
  expect send(edit tracks, "ann", 1, "xabcyx") == Changes {}
}

test "an added song stays in its place when a fetched appearance is moved past it" {
  var tracks = tracks_of("abcd")
  send(edit tracks, "ann", 1, "abcad")
  expect tracks.set_pinned(5, each(false, true))
  expect send(edit tracks, "ann", 1, "bcada") == Changes { moved: 1 }
  expect send(edit tracks, "ann", 1, "bcadax") == Changes { added: 1 }
  expect tracks.entries().map(entry => entry.id) == [2, 3, 5, 4, 1, 6]
}

test "of a song's added entries, one that's still there is moved first" {
  var tracks = tracks_of("abc")
  send(edit tracks, "ann", 1, "xabcx")
  send(edit tracks, "bo", 2, each("abcx", "xabc"))
  expect send(edit tracks, "ann", 1, "axbc") == Changes { moved: 1 }
}

// Earlier moves.

test "a second drag is read along with the first, where that's as short" with scenarios {
  starting_from("abcde", (ann, bo, _, fetched) => {
    (first, second, list) = each(
      ("acdeb", "adebc", "adebc"),
      ("acdbe", "acbed", "acbed"),
      ("bcdea", "bacde", "bacde"),
      ("bcdea", "abdce", "bdcea"),
      ("bcdea", "abcde", "bcdea"),
    )

    expect word_in(bo.upload(fetched, first)) == first
    expect word_in(bo.upload(fetched, second)) == list and ann.report().is_empty()
  })
}

test "a late retry doesn't redo what a friend has undone" {
  var tracks = tracks_of("abcd")
  send(edit tracks, "ann", 1, "bcdax")
  send(edit tracks, "bo", 2, "abcd")
  expect send(edit tracks, "ann", 1, "bcdax") == Changes {}
}

test "a move isn't made again when its sender drags a track beside it" {
  var tracks = tracks_of("abcde")
  send(edit tracks, "bo", 1, "acdbe")
  send(edit tracks, "ann", 2, "bacde")
  expect send(edit tracks, "bo", 1, "acbed") == Changes { moved: 1 } and spelled(tracks) == "baced"
}

test "a move isn't made again when its sender adds or moves another appearance of its song" {
  (base, first, second, changes) = each(
    ("abc", "bca", "baca", Changes { added: 1 }),
    ("aabcd", "abcda", "bcada", Changes { moved: 1 }),
  )

  var tracks = tracks_of(base)
  send(edit tracks, "bo", 1, first)
  expect tracks.set_pinned(tracks.effect_of(2).moved[0].id, each(false, true))
  expect send(edit tracks, "bo", 1, second) == changes and spelled(tracks) == second
}

test "a drag that a friend had made first counts as the sender's too" {
  var tracks = tracks_of("abcde")
  for sender in ["cy", "bo"] { send(edit tracks, sender, 1, "acdeb") }
  send(edit tracks, "bo", 1, "adebc")
  expect spelled(tracks) == "adebc"
}

// README.md gives this as a limit.
test "a move that only repeated a friend's is forgotten once its track is moved again"
    with scenarios {
  starting_from("abcd", (ann, bo, cy, fetched) => {
    for player in [cy, bo] { expect word_in(player.upload(fetched, "bcda")) == "bcda" }
    ann.set_list("abcd")
    reply = bo.upload(fetched, "bcdax")
    expect word_in(reply) == "bcdax"
    expect reply.json_at("changes") == `{"added":1,"removed":0,"moved":1}`
    expect ann.report() == ["moved_twice a by bo against ann"]
  })
}

test "a second edit gives just its list, unless forgetting the first is shorter" (seed: u64) {
  var rng = random.new(seed)
  for _ in 0..30 {
    base = "abcdefg"[..3 + rng.below(5)]
    first = after_drags(edit rng, base)
    second = after_drags(edit rng, first)
    var tracks = tracks_of(base)
    if send(edit tracks, "bo", 1, first) == Changes {} { continue }
    moved = tracks.effect_of(2).moved
    send(edit tracks, "bo", 1, second)
    if shortest_readings(second).any(kept => moved.all(it => not kept.contains(it.song))) {
      expect spelled(tracks) == second
    }
  }
}

test "after any two drags among repeated songs, going on from them moves nothing" {
  base = each("abacb", "aabab", "abcada")
  for Drag { word: first, .. } in drags_of(base) {
    for Drag { word: second, .. } in drags_of(first) {
      var tracks = tracks_of(base)
      for word in [first, second] { send(edit tracks, "bo", 1, word) }
      expect send(edit tracks, "bo", 1, "{second}x") == Changes { added: 1 }
    }
  }
}

test "going on from any one upload moves nothing, whatever the host has done since" (seed: u64) {
  var rng = random.new(seed)
  for _ in 0..100 {
    base = List.filled_by(2 + rng.below(7), _ => Text(["a", "b", "c"][rng.below(3)])).join("")
    var tracks = tracks_of(base)
    word = after_drags(edit rng, after_drags(edit rng, base))
    send(edit tracks, "bo", 1, word)
    send(edit tracks, "ann", tracks.version, after_drags(edit rng, word)[rng.below(2)..])
    for entry in tracks.entries() { expect tracks.set_pinned(entry.id, rng.below(3) == 0) }
    outcome = outcome_of(edit tracks, "bo", 1, "{word}x")
    expect outcome == Outcome { changes: Changes { added: 1 }, conflicts: [] }
  }
}

// Conflicts with the sender's earlier moves.

test "a member isn't their own rival in the report, though the reply tells them" with scenarios {
  starting_from("abcde", (ann, bo, cy, fetched) => {
    expect word_in(bo.upload(fetched, "bcade")) == "bcade"
    reply = bo.upload(fetched, "bcdea")
    expect word_in(reply) == "bcdea" and reply.text_at("conflicts.0.kind") == "moved_twice"
    expect ann.report().is_empty()

    expect word_in(cy.upload(fetched, "bcade")) == "bcade"
    expect ann.report() == ["moved_twice a by cy against bo"]
  })
}

test "a move that crosses a friend's is reported, though its sender had moved that entry"
    with scenarios {
  starting_from("abcdef", (ann, bo, cy, fetched) => {
    expect word_in(bo.upload(fetched, "cabdef")) == "cabdef"
    expect word_in(cy.upload(fetched, "abcfde")) == "cabfde"
    expect word_in(bo.upload(fetched, "abdefc")) == "abfdec"
    expect ann.report() == ["crossed c by bo against cy"]
  })
}

test "overruling one's own move is reported if a friend had made that move too" with scenarios {
  starting_from("abcde", (ann, bo, cy, fetched) => {
    for player in [bo, cy] { expect word_in(player.upload(fetched, "bcade")) == "bcade" }
    scenarios.power_loss()
    scenarios.start([])

    (word, line) = each(
      ("bcdea", "moved_twice a by bo against cy"),
      ("bcde", "removed_after_move a by bo against cy"),
    )
    expect word_in(bo.upload(fetched, word)) == word and ann.report() == [line]
  })
}
