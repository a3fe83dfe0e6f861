import json
import tasks
import server/scenarios { Reply, kill, power_loss, start, stored_rows }
import ./drags { Drag, drags_of, shortest_readings }
import ./letters { after_undo, send, spelled, tracks_of }
import ./players { host_playlist, Player, sign_up, starting_from, with_server, word_in }

// The history.

// A line for each change on a page of the history, and a last one if there are more.
fn Player.history(self, query: Str = "") -> List<Text> {
  reply = @client.get("{@path}/history{query}")
  var lines = List.filled_by(reply.int_at("history.size"), at => {
    row = "history.{at}"
    (number, undoes) = (reply.int_at("{row}.number"), reply.json_at("{row}.undoes"))
    counts = ["added", "removed", "moved"].map(field => reply.int_at("{row}.changes.{field}"))
    line = "{number} by {reply.text_at("{row}.by")}: +{counts[0]} -{counts[1]} ~{counts[2]}"
    if undoes == "null" { line } else { "{line}, undoes {undoes}" }
  })

  if reply.json_at("more") != "false" { lines.push("more") }
  lines
}

test "the history has each upload that altered the list, newest first" with scenarios {
  starting_from("abcde", (ann, bo, cy, fetched) => {
    for _ in 0..2 { expect word_in(bo.upload(fetched, "bcdax")) == "bcdax" }
    ann.pin(2)

    // These find their work done already, or are stopped by the pin.
    for word in ["bcda", "acde"] { expect word_in(cy.upload(fetched, word)) == "bcdax" }
    power_loss()
    start([])

    (first, second) = ("1 by ann: +5 -0 ~0", "2 by bo: +1 -1 ~1")
    expect cy.history() == [second, first] and cy.history("?before=&limit=2") == [second, first]
    expect cy.history("?limit=1") == [second, "more"] and cy.history("?before=2") == [first]
    expect cy.history("?before=1").is_empty() and cy.history("?before=-1").is_empty()
    for limit in [0, 1_001] {
      expect cy.client.get("{cy.path}/history?limit={limit}").status() == 400
    }
  })
}

fn Player.change(self, number: Int) -> Reply { @client.get("{@path}/history/{number}") }

test "a change lists the entries that it added, removed and moved" with scenarios {
  starting_from("abcde", (ann, bo, cy, fetched) => {
    expect word_in(bo.upload(fetched, "bcdax")) == "bcdax"
    ann.set_list("dcb")

    summary = cy.client.get("{cy.path}/history").json_at("history.1")
    expect cy.change(2).body
      == summary.trim_suffix("}")
        + `,"added":[{"id":6,"song":"x"}],"removed":[{"id":5,"song":"e"}],`
        + `"moved":[{"id":1,"song":"a"}]}`
    expect cy.change(1).int_at("added.size") == 5
    for number in [Int.min_value(), 0, 4, Int.max_value()] {
      expect cy.change(number).status() == 404
    }
  })
}

test "a change has its time and its maker's name as the report gives them" with scenarios {
  starting_from("abc", (ann, bo, _, fetched) => {
    ann.pin(1)
    expect word_in(bo.upload(fetched, "")) == "a"
    expect bo.client.delete("/me").status() == 204

    at = ann.client.get("{ann.path}/conflicts").json_at("conflicts.0.at")
    expect ann.client.get("{ann.path}/history").json_at("history.0")
      == `{"number":2,"at":`
        + at
        + `,"by":null,`
        + `"changes":{"added":0,"removed":2,"moved":0},"undoes":null}`
  })
}

test "each playlist has a history of its own, which is deleted with it" with scenarios {
  with_server(() => {
    (ann, bo) = (host_playlist("ann", "a"), host_playlist("bo", "ab"))
    expect ann.history() == ["1 by ann: +1 -0 ~0"] and bo.history() == ["1 by bo: +2 -0 ~0"]
    expect ann.client.delete(ann.path).status() == 204
    expect stored_rows("history").size == 1
  })
}

test "the history keeps the latest 1,000 changes" with scenarios {
  set_time_limit(120s)
  with_server(() => {
    ann = host_playlist("ann", "a")
    var version = ann.version()
    for number in 2..=1_002 {
      version = ann.upload(version, ["", "a"][number % 2]).text_at("version")
    }

    expect ann.history("?before=5") == ["4 by ann: +0 -1 ~0", "3 by ann: +1 -0 ~0"]
    expect stored_rows("history").size == 1_000 and ann.history().size == 101
    expect ann.change(2).status() == 404 and ann.change(3).int_at("added.size") == 1
    expect ann.undo(2).status() == 404
  })
}

test "the history drops a change whose preceding version is too old to upload" with scenarios {
  with_server(() => {
    ann = host_playlist("ann", "x")
    for _ in 0..2 {
      ann.set_list("")
      ann.set_list("a".repeat(10_000))
    }

    ann.set_list("a")
    expect ann.history().size == 6
    ann.set_list("")
    expect ann.history("?before=4") == ["3 by ann: +10000 -0 ~0"]
    expect ann.change(2).status() == 404 and ann.change(3).int_at("added.size") == 10_000
    expect ann.undo(2).status() == 404 and ann.undo(3).status() == 200
  })
}

test "a run of undos can push out the change that it's working back to" with scenarios {
  with_server(() => {
    ann = host_playlist("ann", "a".repeat(10_000))
    ann.set_list("b".repeat(10_000))
    ann.set_list("c".repeat(10_000))
    expect ann.change(2).status() == 200
    expect ann.undo(3).status() == 200 and ann.undo(2).status() == 404
  })
}

// Undoing a change. tracks.tests has more on where its entries go.

// Spells the list that an undo gives, and then each entry that it skipped.
fn Player.undone(self, number: Int) -> Text {
  reply = @undo(number)
  expect reply.text_at("version") == @version()
  word_in(reply)
    + List
      .filled_by(reply.int_at("skipped.size"), at => {
        ", {reply.text_at("skipped.{at}.entry.song")} {reply.text_at("skipped.{at}.reason")}"
      })
      .join("")
}

test "an undo is a change of its own, and repeating it does nothing" with scenarios {
  starting_from("abcde", (ann, bo, cy, fetched) => {
    for _ in 0..2 { expect word_in(bo.upload(fetched, "bcdax")) == "bcdax" }
    ann.pin(2)
    expect bo.undone(2) == "abcde" and ann.ids() == [1, 2, 3, 4, 5]

    (version, history) = (cy.version(), cy.history())
    expect history == ["3 by bo: +1 -1 ~1, undoes 2", "2 by bo: +1 -1 ~1", "1 by ann: +5 -0 ~0"]
    expect cy.change(3).body.ends_with(
      `"undoes":2,"added":[{"id":5,"song":"e"}],"removed":[{"id":6,"song":"x"}],`
        + `"moved":[{"id":1,"song":"a"}]}`
    )

    expect bo.undone(2) == "abcde, x changed_since, e changed_since, a changed_since"
    expect cy.version() == version and cy.history() == history
  })
}

test "a round plays a restored entry unless it has already, even after a restart" with scenarios {
  starting_from("abcd", (ann, bo, cy, fetched) => {
    shuffled = cy.play(:shuffled, 2)
    expect cy.play(:ordered, 2) == "ab" and word_in(bo.upload(fetched, "")) == ""
    ann.set_list("x")
    kill()
    start([])

    reply = ann.undo(2)
    expect word_in(reply) == "abcdx"
    expect reply.json_at("changes") == `{"added":4,"removed":0,"moved":0}`
    expect cy.play(:ordered, 3) == "cdx"
    expect (shuffled + cy.play(:shuffled, 3)).bytes.sorted() == "abcdx".bytes
    expect cy.next(:shuffled).json_at("playing") == "null"
  })
}

test "an entry that a later change moved is left alone until that's undone" with scenarios {
  starting_from("abcde", (ann, bo, cy, fetched) => {
    expect word_in(bo.upload(fetched, "bcdaex")) == "bcdaex"
    cy.set_list("bcdexa")
    expect ann.undone(2) == "bcdea, a changed_since" and ann.undone(3) == "bcdae"
    expect ann.undone(2) == "abcde, x changed_since" and ann.report().is_empty()
  })
}

test "an upload that agreed with an order has no moves to show, or to undo" with scenarios {
  starting_from("abcde", (ann, bo, cy, fetched) => {
    expect word_in(bo.upload(fetched, "cdaeb")) == "cdaeb"
    expect word_in(cy.upload(fetched, "caeb")) == "caeb"
    expect ann.change(3).body.ends_with(`"added":[],"removed":[{"id":4,"song":"d"}],"moved":[]}`)
    expect ann.undone(2) == "abce" and ann.undone(3) == "abcde" and ann.ids() == [1, 2, 3, 4, 5]
  })
}

test "a pinned entry is left alone until the pin is lifted" with scenarios {
  starting_from("abc", (ann, bo, _, fetched) => {
    expect word_in(bo.upload(fetched, "abcxy")) == "abcxy"
    ann.pin(4)
    reply = bo.undo(2)
    expect word_in(reply) == "abcx" and ann.report().is_empty()
    expect reply.json_at("skipped") == `[{"entry":{"id":4,"song":"x"},"reason":"pinned"}]`

    ann.unpin(4)
    expect bo.undone(2) == "abc, y changed_since"
  })
}

test "the host may undo any change, and a friend only their own" with scenarios {
  starting_from("abc", (ann, bo, cy, fetched) => {
    expect word_in(bo.upload(fetched, "ac")) == "ac"
    expect cy.undo(2).status() == 403 and ann.undo(9).status() == 404
    eve = Player { ..ann, client: sign_up("eve") }
    for reply in [eve.client.get("{eve.path}/history"), eve.change(2), eve.undo(2)] {
      expect reply.status() == 404
    }

    expect ann.undone(2) == "abc" and bo.undo(3).status() == 403
    expect ann.undone(3) == "ac" and bo.undone(2) == "abc" and ann.ids() == [1, 2, 3]
  })
}

test "an undo that would pass 10,000 entries changes nothing" with scenarios {
  starting_from("", (ann, bo, cy, empty) => {
    songs = List.filled_by(10_000, at => "song {at}")
    body = json.object().put("version", empty).put("songs", songs).finish()
    fetched = ann.client.put("{ann.path}/songs", body).text_at("version")
    entries = ann.client.get("{ann.path}/entries").body
    expect word_in(bo.upload(fetched, "")) == ""
    cy.set_list("x")

    before = ann.fetch().body
    refusal = ann.undo(2)
    expect refusal.status() == 409 and refusal.contains(`"full"`)
    expect ann.fetch().body == before and ann.history().size == 3
    expect ann.undone(3) == "" and ann.undo(2).int_at("changes.added") == 10_000
    expect ann.client.get("{ann.path}/entries").body == entries
  })
}

test "whatever fails, an undo is saved with its place in the history or not at all" with scenarios {
  starting_from("abc", (ann, bo, _, fetched) => {
    expect word_in(bo.upload(fetched, "cax")) == "cax"
    first_try = simulate(() => ann.undo(2))
    saved = (word_in(ann.fetch()), ann.history().size)
    expect saved == ("abc", 3) or (saved == ("cax", 2) and first_try.end is not :status(200))
    expect word_in(ann.undo(2)) == "abc" and ann.history().size == 3
  })
}

test "undos of one change that race each other and an upload make one change" with scenarios {
  starting_from("abc", (ann, bo, cy, fetched) => {
    expect word_in(bo.upload(fetched, "")) == ""
    _ = simulate(only: [], () => {
      tasks.all(() => ann.undo(2), () => bo.undo(2), () => cy.upload(fetched, "axbc"))
    })

    expect word_in(ann.fetch()) == "axbc" and ann.history().size == 4
  })
}

// Uploads from a version before an undo.

test "to a player that hasn't seen it, an undo's move is that of the member who undid"
    with scenarios {
  starting_from("abcde", (ann, bo, cy, fetched) => {
    expect word_in(bo.upload(fetched, "bcdea")) == "bcdea" and ann.undone(2) == "abcde"
    expect word_in(bo.upload(fetched, "bcdeax")) == "abcdex"
    expect word_in(cy.upload(fetched, "bcade")) == "bcadex"
    expect ann.report() == ["moved_twice a by cy against ann"]
  })
}

test "an undone removal isn't made again by its sender's player, but a friend's is made"
    with scenarios {
  starting_from("abac", (ann, bo, cy, fetched) => {
    expect word_in(bo.upload(fetched, "")) == ""
    empty = cy.version()
    expect ann.undone(2) == "abac"
    power_loss()
    start([])

    expect word_in(bo.upload(fetched, "")) == "abac" and word_in(bo.upload(fetched, "y")) == "abacy"
    expect word_in(cy.upload(empty, "z")) == "abacyz"
    expect word_in(cy.upload(fetched, "abc")) == "abcyz" and ann.report().is_empty()
  })
}

test "a player that goes on from an undone upload doesn't repeat any of it" {
  var tracks = after_undo("abcde", "cdaxb", undoer: each("ann", "bo"))
  expect send(edit tracks, "bo", 1, "cdaxby") == Changes { added: 1 }
    and spelled(tracks) == "abcdey"

  // Once it has fetched the list, it means what it sends.
  send(edit tracks, "bo", 4, "cdaxb")
  expect spelled(tracks) == "cdaxb"
}

test "an undone move isn't made again though a pin has come or gone, and changes its reading" {
  (word, id, was_pinned) = (each("bacd", "cdab"), each(1..=4), each(false, true))
  var tracks = tracks_of("abcd")
  expect tracks.set_pinned(id, was_pinned)
  send(edit tracks, "bo", 1, word)
  expect tracks.undo(2, "ann").skipped.is_empty() and tracks.set_pinned(id, not was_pinned)
  send(edit tracks, "bo", 1, "{word}x")
  expect spelled(tracks) == "abcdx"
}

test "an undone move isn't known again in an upload that can be read with fewer" {
  var tracks = after_undo("abcde", "cdeab")
  expect send(edit tracks, "bo", 1, "eab") == Changes { removed: 2, moved: 1 }
}

test "a drag that has been undone isn't made again along with any drag of another track" {
  for Drag { word: first, .. } in drags_of("abcdef") {
    undone = after_undo("abcdef", first)
    moved = undone.effect_of(2).moved[0]
    for Drag { dragged, word: second, .. } in drags_of(first) {
      if dragged == moved.song or shortest_readings(second)[0].size > 4 { continue }
      var tracks = copy undone
      expect send(edit tracks, "bo", 1, second) == Changes { moved: 1 }
      expect not tracks.effect_of(4).moved.has(moved)
    }
  }
}

test "an appearance whose removal was undone is still the one that's missing" {
  var tracks = after_undo("abca", "abc")
  expect send(edit tracks, "bo", 1, "bca") == Changes { moved: 1 } and spelled(tracks) == "bcaa"
}

test "whoever had removed a restored entry can move it, and is read as leaving a pin alone" {
  var tracks = after_undo("ab", "")
  expect tracks.set_pinned(each(1, 2), true)
  send(edit tracks, "bo", 1, "ba")
  expect spelled(tracks) == "ba"
}

test "of the appearances that its sender had removed, one that's still restored is moved first" {
  var tracks = after_undo("abcdea", "bcde")
  send(edit tracks, "cy", 3, each("abcde", "bcdea"))
  send(edit tracks, "bo", 1, "bcade")
  expect spelled(tracks) == "bcade"
}

test "what an undo removes doesn't count toward its maker's uploads" {
  var tracks = after_undo("ab", "aba")
  expect send(edit tracks, "ann", 2, "ba") == Changes { removed: 1 } and spelled(tracks) == "b"
}

test "what an undo restores doesn't count toward its maker's uploads" {
  var tracks = after_undo("ab", "a")
  expect send(edit tracks, "ann", 2, "ab") == Changes { added: 1 } and spelled(tracks) == "abb"
}

test "what an undo moves doesn't count toward its maker's uploads" {
  var tracks = after_undo("abcd", "bcda")
  send(edit tracks, "cy", 3, "bcad")
  expect send(edit tracks, "ann", 2, "abcd") == Changes { moved: 1 } and spelled(tracks) == "abcd"
}
