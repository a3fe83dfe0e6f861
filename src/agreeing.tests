// An upload that has the entries that it shares with today's list in today's order, or in the order
// that its sender left them in.
import random
import server/scenarios
import ./drags { after_drags }
import ./letters { merged, outcome_of, send, spelled, tracks_of }
import ./players { starting_from, word_in }
import ./tracks { Changes }

// Today's order, which moves have made.

test "friends who agree get their order, and aren't reported" with scenarios {
  (start, bos, cys) = each(("abcde", "cdaeb", "caeb"), ("abcd", "dbca", "dca"))
  starting_from(start, (ann, bo, cy, fetched) => {
    expect word_in(bo.upload(fetched, bos)) == bos and cy.upload(fetched, cys).status() == 200
    expect word_in(ann.fetch()) == cys and ann.report().is_empty()
  })
}

test "friends who agree get their order if the one who removed a track is first" with scenarios {
  starting_from("abcde", (ann, bo, cy, fetched) => {
    expect word_in(bo.upload(fetched, "caeb")) == "caeb"
      and cy.upload(fetched, "cdaeb").status() == 200
    expect word_in(ann.fetch()) == "caeb"
    expect ann.report().all(line => line.starts_with("moved_after_removal d"))
  })
}

test "an order that differs from a friend's, or a removal of their moved track, is reported"
    with scenarios {
  (cys, line) = each(
    ("bdca", "moved_twice d by cy against bo"),
    ("bca", "removed_after_move d by cy against bo"),
  )
  starting_from("abcd", (ann, bo, cy, fetched) => {
    expect word_in(bo.upload(fetched, "dbca")) == "dbca" and cy.upload(fetched, cys).status() == 200
    expect word_in(ann.fetch()) == cys and ann.report() == [line]
  })
}

test "a removal after a lost reply leaves a repeated song in its order" with scenarios {
  starting_from("bcd", (ann, bo, _, fetched) => {
    expect word_in(bo.upload(fetched, "dbdc")) == "dbdc"
    reply = bo.upload(fetched, "dbd")
    expect word_in(reply) == "dbd"
    expect reply.json_at("changes") == `{"added":0,"removed":1,"moved":0}`
  })
}

test "an upload in today's order has its additions among the tracks as they are now" {
  (bo, expected) =
    each(("xcaeb", "xcaeb"), ("caxeb", "caxeb"), ("caexb", "caexb"), ("cacebc", "cacebc"))
  expect merged("abcde", "cdaeb", bo) == expected
  expect merged("abc", "cab", "cacb") == "cacb"
}

test "an addition goes by a neighbor that has gone, if that fits the agreed order" {
  var tracks = tracks_of("abcdefg")
  send(edit tracks, "ann", 1, "cdaebfg")
  send(edit tracks, "ann", 2, "cdaebyg")
  send(edit tracks, "bo", 1, "caebxfg")
  expect spelled(tracks) == "caebxyg"
}

test "a move of a song isn't lost because an appearance that has gone was there" {
  expect merged("abacd", "acd", "bacda") == "cda"
}

// Today's order, which nobody has changed.

test "a move that only passes tracks that have gone is still made" {
  expect merged("abcd", "xyd", "dabc") == "dxy"
}

test "a move past tracks that have gone doesn't pass a pinned one whose own move is refused" {
  var tracks = tracks_of("abcde")
  send(edit tracks, "ann", 1, "de")
  expect tracks.set_pinned(4, true)
  outcome = outcome_of(edit tracks, "bo", 1, "deabc")
  expect spelled(tracks) == "de" and outcome.conflicts.map(it => it.kind) == [:moved_pinned]
}

// The sender's own order.

test "going on from an upload that agreed with today's order moves nothing" {
  var tracks = tracks_of("abbbc")
  send(edit tracks, "ann", 1, "ba")
  send(edit tracks, "bo", 1, "ccbbcacb")
  expect send(edit tracks, "bo", 1, "ccbbcacbx") == Changes { added: 1 }
}

test "going on from an upload that moved entries which had gone moves nothing" {
  var tracks = tracks_of("cbaaaa")
  send(edit tracks, "ann", 1, "ab")
  send(edit tracks, "bo", 1, "aabcaaa")
  expect send(edit tracks, "bo", 1, "aabcaaax") == Changes { added: 1 }
}

test "a move that today's order made needless isn't made later, over one of the host's" {
  (first, second, anns) = each(("bdace", "bdce", "bced"), ("cdaeb", "caeb", "bcae"))
  var tracks = tracks_of("abcde")
  for word in [first, second] { send(edit tracks, "bo", 1, word) }
  send(edit tracks, "ann", 3, anns)
  expect send(edit tracks, "bo", 1, "{second}x") == Changes { added: 1 }
}

test "going on from any shuffle and a removal moves nothing, after a move of the host's" (
  seed: u64,
) {
  var rng = random.new(seed)
  for _ in 0..100 {
    var tracks = tracks_of("abcdef")
    first = after_drags(edit rng, after_drags(edit rng, "abcdef"))
    second = first.replace(["a", "b", "c", "d", "e", "f"][rng.below(6)], "")
    for word in [first, second] { send(edit tracks, "bo", 1, word) }
    send(edit tracks, "ann", tracks.version, after_drags(edit rng, second))
    expect send(edit tracks, "bo", 1, "{second}x") == Changes { added: 1 }
  }
}
