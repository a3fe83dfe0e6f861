// A player that loses an upload's reply still holds its old version, and sends its next edit from
// that. What its member has done since counts toward the upload.
import tasks
import server/scenarios
import ./players { host_playlist, starting_from, Player, with_server, word_in }

test "an appearance that the sender has removed is the one that's missing" with scenarios {
  starting_from("aba", (ann, bo, _, fetched) => {
    expect word_in(bo.upload(fetched, "ab")) == "ab"
    reply = bo.upload(fetched, "ba")
    expect word_in(reply) == "ba"
      and reply.json_at("changes") == `{"added":0,"removed":0,"moved":1}`
    expect ann.client.get("{ann.path}/entries").int_at("entries.1.id") == 1
  })
}

test "different members' removals count separately" with scenarios {
  starting_from("aba", (ann, bo, cy, fetched) => {
    expect word_in(bo.upload(fetched, "ab")) == "ab" and word_in(cy.upload(fetched, "ba")) == "b"
  })
}

test "an upload that lacks more appearances removes the rest" with scenarios {
  starting_from("abcad", (ann, bo, _, fetched) => {
    for word in ["bcad", "bcd"] { expect word_in(bo.upload(fetched, word)) == word }
  })
}

// Bo has sent "abcx" from "abc", and missed the reply. The scene gets Ann, Bo, Cy and Bo's version.
fn after_adding_x(scene: fn(Player, Player, Player, Str)) {
  starting_from("abc", (ann, bo, cy, fetched) => {
    expect word_in(bo.upload(fetched, "abcx")) == "abcx"
    scene(ann, bo, cy, fetched)
  })
}

test "a song that the sender has added in another place is moved" with scenarios {
  after_adding_x((ann, bo, cy, fetched) => {
    for _ in 0..4 { expect cy.next(:shuffled).json_at("playing") != "null" }
    scenarios.power_loss()
    scenarios.start([])

    reply = bo.upload(fetched, "xabc")
    expect word_in(reply) == "xabc" and ann.ids() == [4, 1, 2, 3]
    expect reply.json_at("changes") == `{"added":0,"removed":0,"moved":1}`
    expect reply.json_at("conflicts") == "[]" and cy.next(:shuffled).json_at("playing") == "null"
  })
}

test "an added song's further appearances are new, and it stays if the next upload leaves it out"
    with scenarios {
  after_adding_x((ann, bo, _, fetched) => {
    (word, list, ids) =
      each(("xabcx", "xabcx", [5, 1, 2, 3, 4]), ("abcy", "abcxy", [1, 2, 3, 4, 5]))
    expect word_in(bo.upload(fetched, word)) == list and ann.ids() == ids
  })
}

test "different members' additions count separately" with scenarios {
  after_adding_x((_, _, cy, fetched) => { expect word_in(cy.upload(fetched, "xabc")) == "xabcx" })
}

test "moving an added song can meet a friend's removal or move" with scenarios {
  after_adding_x((ann, bo, cy, fetched) => {
    (cys, list, line) = each(
      ("abc", "abc", "moved_after_removal x by bo against cy"),
      ("axbc", "xabc", "moved_twice x by bo against cy"),
    )
    cy.set_list(cys)
    expect word_in(bo.upload(fetched, "xabc")) == list and ann.report() == [line]
  })
}

test "moving a song that the sender has added can meet a pin" with scenarios {
  after_adding_x((ann, bo, _, fetched) => {
    ann.pin(4)
    expect word_in(bo.upload(fetched, "xabc")) == "abcx"
    expect ann.report() == ["moved_pinned x by bo"]
  })
}

test "a member's two players count together, even if they upload at the same time" with scenarios {
  with_server(() => {
    ann = host_playlist("ann", "aba")
    (fetched, words) = (ann.version(), ["abx", "xba"])
    _ = simulate(only: [], () => tasks.map_index(2, i => ann.upload(fetched, words[i])))
    expect word_in(ann.fetch()).char_list().sorted() == ['a', 'b', 'x'] and ann.report().is_empty()
  })
}

test "a member isn't their own rival in the report, though the reply tells them" with scenarios {
  starting_from("abcde", (ann, bo, cy, fetched) => {
    expect word_in(bo.upload(fetched, "bcade")) == "bcade"
    reply = bo.upload(fetched, "bcdea")
    expect word_in(reply) == "bcdea" and reply.text_at("conflicts.0.kind") == "moved_twice"
    expect ann.report().is_empty()

    expect word_in(cy.upload(fetched, "bcade")) == "bcade"
    expect ann.report() == ["moved_twice a by cy against bo"]
  })
}

test "a move that crosses a friend's is reported, though its sender had moved that entry"
    with scenarios {
  starting_from("abcdef", (ann, bo, cy, fetched) => {
    expect word_in(bo.upload(fetched, "cabdef")) == "cabdef"
    expect word_in(cy.upload(fetched, "abcfde")) == "cabfde"
    expect word_in(bo.upload(fetched, "abdefc")) == "abfdec"
    expect ann.report() == ["crossed c by bo against cy"]
  })
}

test "overruling one's own move is reported if a friend had made that move too" with scenarios {
  starting_from("abcde", (ann, bo, cy, fetched) => {
    for player in [bo, cy] { expect word_in(player.upload(fetched, "bcade")) == "bcade" }
    scenarios.power_loss()
    scenarios.start([])

    (word, line) = each(
      ("bcdea", "moved_twice a by bo against cy"),
      ("bcde", "removed_after_move a by bo against cy"),
    )
    expect word_in(bo.upload(fetched, word)) == word and ann.report() == [line]
  })
}

test "a pin's refusal is reported even if the host ran into it" with scenarios {
  with_server(() => {
    ann = host_playlist("ann", "abc")
    ann.pin(1)
    for word in ["bca", "bc"] { expect word_in(ann.upload(ann.version(), word)) == "abc" }
    expect ann.report() == ["moved_pinned a by ann", "removed_pinned a by ann"]
  })
}

const one_addition = `{"added":1,"removed":0,"moved":0}`

test "an order that's repeated after a pin stays as it is" with scenarios {
  (start, word) = each(("abcd", "cadb"), ("baa", "aba"))
  starting_from(start, (ann, bo, cy, fetched) => {
    expect word_in(bo.upload(fetched, word)) == word
    ann.pin(ann.ids()[0])
    if each(true, false) {
      reply = bo.upload(fetched, "{word}x")
      expect word_in(reply) == "{word}x" and reply.json_at("changes") == one_addition
      expect reply.json_at("conflicts") == "[]"
    } else {
      expect word_in(cy.upload(fetched, word)) == word
    }

    expect ann.report().is_empty()
  })
}

test "an order that's repeated after a pin doesn't override a later move" with scenarios {
  starting_from("abc", (ann, bo, _, fetched) => {
    expect word_in(bo.upload(fetched, "bac")) == "bac"
    ann.set_list("abc")
    ann.pin(2)
    reply = bo.upload(fetched, "bacx")
    expect word_in(reply) == "abcx" and reply.json_at("changes") == one_addition
    expect reply.json_at("conflicts") == "[]" and ann.report().is_empty()
  })
}

test "a second drag is read along with the first, where that's as short" with scenarios {
  starting_from("abcde", (ann, bo, _, fetched) => {
    (first, second, list) = each(
      ("acdeb", "adebc", "adebc"),
      ("acdbe", "acbed", "acbed"),
      ("bcdea", "bacde", "bacde"),
      ("bcdea", "abdce", "bdcea"),
      ("bcdea", "abcde", "bcdea"),
    )

    expect word_in(bo.upload(fetched, first)) == first
    expect word_in(bo.upload(fetched, second)) == list and ann.report().is_empty()
  })
}

// README.md gives this as a limit.
test "a move that only repeated a friend's is forgotten once its track is moved again"
    with scenarios {
  starting_from("abcd", (ann, bo, cy, fetched) => {
    for player in [cy, bo] { expect word_in(player.upload(fetched, "bcda")) == "bcda" }
    ann.set_list("abcd")
    reply = bo.upload(fetched, "bcdax")
    expect word_in(reply) == "bcdax"
    expect reply.json_at("changes") == `{"added":1,"removed":0,"moved":1}`
    expect ann.report() == ["moved_twice a by bo against ann"]
  })
}
