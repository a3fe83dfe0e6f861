import json
import tasks
import server/scenarios { power_loss, start, stored_rows }
import ./players { host_playlist, starting_from, with_server, word_in }

test "a version that was fetched before a power failure can be uploaded after it" with scenarios {
  with_server(() => {
    ann = host_playlist("ann", "abacd")
    fetched = ann.version()
    ann.set_list("abacdx")
    power_loss()
    start([])

    reply = ann.upload(fetched, "dabyc")
    expect word_in(reply) == "dabycx" and reply.text_at("version") == ann.version()
    expect reply.json_at("changes") == `{"added":1,"removed":1,"moved":1}`
  })
}

test "a version that was never handed out is refused" with scenarios {
  with_server(() => {
    ann = host_playlist("ann", "ab")
    miscounted = "2" + ann.version().trim_prefix("1")
    ann.set_list("abc")
    another_lists = host_playlist("bo", "xy").version()
    for tag in [miscounted, another_lists, "2", "", "-1", "99999999999999999999-0"] {
      reply = ann.upload(tag, "a")
      expect reply.status() == 409 and reply.contains("unknown_version")
    }

    expect word_in(ann.fetch()) == "abc"
  })
}

test "another playlist's version is refused, even if it has the same songs" with scenarios {
  with_server(() => {
    (ann, bo) = (host_playlist("ann", "ab"), host_playlist("bo", "ab"))
    expect ann.upload(bo.version(), "a").contains("unknown_version")
  })
}

test "a version in the first release's form, which left the playlist's id out, is refused"
    with scenarios {
  with_server(() => {
    ann = host_playlist("ann", "abc")
    before = ann.fetch().body
    reply = ann.upload("1-9a3aa8b34355c324", "ac")
    expect reply.status() == 409 and reply.contains("unknown_version")
    expect ann.fetch().body == before
  })
}

test "a tag keeps its form, since players hold theirs across a release" {
  expect version_tag("trip", 1, ["a", "b", "c"]) == "1-f854bb97ac9ea782"
}

test "a reply can be uploaded as it is, but missing songs aren't taken for an empty list"
    with scenarios {
  with_server(() => {
    ann = host_playlist("ann", "a")
    reply = ann.upload(ann.version(), "ab")
    expect word_in(ann.client.put("{ann.path}/songs", reply.body)) == "ab"
    for songs in ["", `,"songs":null`, `,"tracks":["a"]`, `,"songs":[""]`] {
      body = `{"version":` + json.quote(ann.version()) + songs + "}"
      expect ann.client.put("{ann.path}/songs", body).status() == 400
    }
  })
}

test "songs that differ only in case are different songs" with scenarios {
  starting_from("ab", (ann, bo, _, fetched) => {
    expect bo.upload(fetched, "Ab").json_at("changes") == `{"added":1,"removed":1,"moved":0}`
    expect ann.ids() == [3, 2]
  })
}

test "a song has at most 200 bytes, however few letters that is" with scenarios {
  starting_from("ab", (_, bo, _, fetched) => {
    longest = "é".repeat(100)
    for (song, status) in [(longest, 200), (longest + "a", 400), (longest + "é", 400)] {
      body = json.object().put("version", fetched).put("songs", [song]).finish()
      expect bo.client.put("{bo.path}/songs", body).status() == status
    }
  })
}

test "a list has at most 10,000 entries, counting what others have added" with scenarios {
  with_server(() => {
    ann = host_playlist("ann", "")
    empty = ann.version()
    expect ann.upload(empty, "a".repeat(10_001)).status() == 400
    expect ann.upload(empty, "a".repeat(10_000)).status() == 200
    expect ann.upload(empty, "b").status() == 409
    expect ann.fetch().int_at("songs.size") == 10_000
  })
}

test "whatever fails, an acknowledged upload is kept and a retry adds nothing twice"
    with scenarios {
  with_server(() => {
    ann = host_playlist("ann", "ab")
    fetched = ann.version()
    first_try = simulate(() => ann.upload(fetched, "bax"))
    saved = word_in(ann.fetch())
    expect saved == "bax" or (saved == "ab" and first_try.end is not :status(200))
    expect word_in(ann.upload(fetched, "bax")) == "bax"
  })
}

test "a retry is known after a friend's upload and a power failure" with scenarios {
  starting_from("abcdea", (ann, bo, _, fetched) => {
    expect word_in(bo.upload(fetched, "deabc")) == "deabc"
    ann.set_list("dea")
    power_loss()
    start([])
    expect word_in(bo.upload(fetched, "deabc")) == "dea" and ann.report().is_empty()

    // What it's known by goes with the sender's share in the playlist.
    expect ann.client.delete("{ann.path}/friends/bo").status() == 204
    expect stored_rows("receipts").size == 1
    expect ann.client.delete(ann.path).status() == 204
    expect stored_rows("receipts").is_empty()
  })
}

test "a retry is known though a friend had made its move first, and has taken it back since"
    with scenarios {
  starting_from("abcd", (ann, bo, _, fetched) => {
    for player in [ann, bo] { expect word_in(player.upload(fetched, "bcda")) == "bcda" }
    ann.set_list("abcd")
    power_loss()
    start([])
    expect word_in(bo.upload(fetched, "bcda")) == "abcd" and ann.report().is_empty()
  })
}

test "an upload that races its own retries is merged and reported once" with scenarios {
  starting_from("abcdef", (ann, bo, _, fetched) => {
    ann.set_list("abdef")
    replies = simulate(only: [], () => tasks.map_index(3, _ => bo.upload(fetched, "xabdefc")))
    expect replies.all(reply => word_in(reply) == "xabdef")
    expect ann.report() == ["moved_after_removal c by bo against ann"]
  })
}

test "friends who upload at the same time all get their changes" with scenarios {
  with_server(() => {
    ann = host_playlist("ann", "abacde")
    friends = [ann, ann.invite("bo"), ann.invite("cy")]
    (fetched, words) = (ann.version(), ["abcde", "eabacd", "axbacde"])
    replies =
      simulate(only: [], () => tasks.map_index(3, i => friends[i].upload(fetched, words[i])))
    expect replies.all(reply => reply.status() == 200)
    expect word_in(ann.fetch()) == "eaxbcd"
  })
}

test "an upload that races a pin ends as if one of them had come first" with scenarios {
  starting_from("aa", (ann, bo, _, fetched) => {
    _ = simulate(only: [], () => {
      tasks.all(() => bo.upload(fetched, "a"), () => ann.ask_to_pin(2))
    })

    expect word_in(ann.fetch()) == "a"
  })
}

test "a version is refused once over 20,000 entries have been moved or removed since"
    with scenarios {
  with_server(() => {
    ann = host_playlist("ann", "x")
    fetched = ann.version()
    for _ in 0..2 {
      ann.set_list("")
      ann.set_list("a".repeat(10_000))
    }

    ann.set_list("a")
    expect word_in(ann.upload(fetched, "xy")) == "ay"
    ann.set_list("y")
    expect ann.upload(fetched, "xz").contains("unknown_version")
  })
}
