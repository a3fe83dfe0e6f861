// Uploads that meet a pin, or go around one.
import server/scenarios
import ./letters { after_undo, send, spelled, tracks_of }
import ./players { host_playlist, starting_from, with_server, word_in }
import ./tracks { Changes }

// The host pins the entry with this id after Bo has fetched `base`.
fn past_a_pin(base: Str, id: Int, bo: Str) -> Text {
  var tracks = tracks_of(base)
  expect tracks.set_pinned(id, true)
  send(edit tracks, "bo", 1, bo)
  spelled(tracks)
}

test "a pinned entry stays, and the rest of the upload is applied" {
  expect past_a_pin("abcd", 2, "adx") == "abdx"
  expect past_a_pin("abcd", 1, "bcdax") == "abcdx"
}

test "an upload that could have left a pin alone is read that way" {
  expect past_a_pin("aa", each(1, 2), "a") == "a"
  expect past_a_pin("abab", each(1, 2, 3, 4), "ab") == "ab"
  expect past_a_pin("ab", each(1, 2), "ba") == "ba"
}

test "an upload is read as leaving a pin alone even if the pin's neighbors have gone" {
  var tracks = tracks_of("abcdef")
  expect tracks.set_pinned(1, true)
  send(edit tracks, "ann", 1, "adef")
  send(edit tracks, "bo", 1, "defabc")
  expect spelled(tracks) == "defa"
}

test "a pin's refusal is reported even if the host ran into it" with scenarios {
  with_server(() => {
    ann = host_playlist("ann", "abc")
    ann.pin(1)
    for word in ["bca", "bc"] { expect word_in(ann.upload(ann.version(), word)) == "abc" }
    expect ann.report() == ["moved_pinned a by ann", "removed_pinned a by ann"]
  })
}

// Pins on what the sender has added or moved since their version.

test "moving a song that the sender has added can meet a pin" with scenarios {
  starting_from("abc", (ann, bo, _, fetched) => {
    expect word_in(bo.upload(fetched, "abcx")) == "abcx"
    ann.pin(4)
    expect word_in(bo.upload(fetched, "xabc")) == "abcx"
    expect ann.report() == ["moved_pinned x by bo"]
  })
}

test "an upload that reorders its sender's added songs leaves a pin alone if it can" {
  (id, word, expected) = each((2, "ayxz", "ayxz"), (3, "ayxz", "ayxz"), (2, "ayzx", "axyz"))
  var tracks = tracks_of("a")
  send(edit tracks, "bo", 1, "axyz")
  expect tracks.set_pinned(id, true)
  send(edit tracks, "bo", 1, word)
  expect spelled(tracks) == expected
}

const one_addition = `{"added":1,"removed":0,"moved":0}`

test "an order that's repeated after a pin stays as it is" with scenarios {
  (start, word) = each(("abcd", "cadb"), ("baa", "aba"))
  starting_from(start, (ann, bo, cy, fetched) => {
    expect word_in(bo.upload(fetched, word)) == word
    ann.pin(ann.ids()[0])
    if each(true, false) {
      reply = bo.upload(fetched, "{word}x")
      expect word_in(reply) == "{word}x" and reply.json_at("changes") == one_addition
      expect reply.json_at("conflicts") == "[]"
    } else {
      expect word_in(cy.upload(fetched, word)) == word
    }

    expect ann.report().is_empty()
  })
}

test "an order that's repeated after a pin doesn't override a later move" with scenarios {
  starting_from("abc", (ann, bo, _, fetched) => {
    expect word_in(bo.upload(fetched, "bac")) == "bac"
    ann.set_list("abc")
    ann.pin(2)
    reply = bo.upload(fetched, "bacx")
    expect word_in(reply) == "abcx" and reply.json_at("changes") == one_addition
    expect reply.json_at("conflicts") == "[]" and ann.report().is_empty()
  })
}

test "a new move is read as leaving a pin alone, unless its sender has moved the pinned track" {
  (first, expected) = each(("abdc", "bacd"), ("bcda", "abcd"))
  var tracks = after_undo("abcd", first)
  expect tracks.set_pinned(1, true)
  send(edit tracks, "bo", 1, "bacd")
  expect spelled(tracks) == expected
}

test "a pin refuses a new move that could only get around it by making an earlier one again" {
  var tracks = tracks_of("abcde")
  send(edit tracks, "bo", 1, "acdbe")
  send(edit tracks, "ann", 2, "bacde")
  expect tracks.set_pinned(4, true)
  expect send(edit tracks, "bo", 1, "acbed") == Changes {}
}
