import json
import server/scenarios { becomes_true, stored_rows }
import ./players { host_playlist, Player, sign_up, starting_from, with_server, word_in }

test "a friend shares the playlist from when they're added until they're removed" with scenarios {
  with_server(() => {
    ann = host_playlist("ann", "ab")
    bo = Player { client: sign_up("bo"), path: ann.path }
    expect bo.fetch().status() == 404

    for _ in 0..2 {
      expect ann.client.put("{ann.path}/friends/bo", "").status() == 204
    }

    expect bo.client.get(bo.path).json_at("friends") == `["bo"]`
    expect bo.client.get("/playlists").text_at("playlists.0.name") == "ann's trip"
    bo.set_list("abc")

    expect each(ann, bo).client.delete("{ann.path}/friends/bo").status() == 204
    expect bo.upload(ann.version(), "").status() == 404
    expect bo.client.get("/playlists").int_at("playlists.size") == 0
    expect word_in(ann.fetch()) == "abc"
  })
}

test "a friend who is added again has a new round, and may undo their earlier change"
    with scenarios {
  starting_from("abcd", (ann, bo, _, fetched) => {
    expect word_in(bo.upload(fetched, "abcdx")) == "abcdx"
    expect bo.play(:ordered, 1) == "a" and bo.pick(:ordered, 3).status() == 200
    expect ann.client.delete("{ann.path}/friends/bo").status() == 204
    expect bo.undo(2).status() == 404

    expect ann.client.put("{ann.path}/friends/bo", "").status() == 204
    expect bo.place(:ordered).body == `{"playing":null,"heard":0,"remaining":5,"pick":null}`
    expect word_in(bo.undo(2)) == "abcd"
  })
}

test "a member's playlists come in pages of at most 200" with scenarios {
  with_server(() => {
    ann = sign_up("ann")
    ids = [0, 1, 2].map(_ => ann.post("/playlists", `{"name":"Trip"}`).text_at("id"))
    first = ann.get("/playlists?limit=2")
    last = ann.get("/playlists?limit=2&from={first.text_at("next")}")
    expect first.int_at("playlists.size") == 2
    expect last.int_at("playlists.size") == 1 and last.json_at("next") == "null"
    listed = [0, 1].map(at => first.text_at("playlists.{at}.id")) + [last.text_at("playlists.0.id")]
    expect listed.sorted() == ids.sorted()

    expect ann.get("/playlists?limit=200").int_at("playlists.size") == 3
    for limit in [0, 201] { expect ann.get("/playlists?limit={limit}").status() == 400 }
  })
}

test "only the host adds friends, removes others or deletes the playlist" with scenarios {
  with_server(() => {
    ann = host_playlist("ann", "ab")
    (bo, _, _) = (ann.invite("bo"), ann.invite("cy"), sign_up("eve"))
    expect bo.client.put("{bo.path}/friends/eve", "").status() == 403
    expect bo.client.delete("{bo.path}/friends/cy").status() == 403
    expect bo.client.delete(bo.path).status() == 403

    expect ann.client.put("{ann.path}/friends/nobody", "").status() == 404
    expect ann.client.delete("{ann.path}/friends/ann").status() == 404
    expect ann.client.delete(ann.path).status() == 204
    expect bo.fetch().status() == 404
  })
}

test "a playlist outlasts a friend's account, but not its host's" with scenarios {
  with_server(() => {
    ann = host_playlist("ann", "a")
    (bo, cy) = (ann.invite("bo"), ann.invite("cy"))
    bo.set_list("ab")
    expect bo.client.delete("/me").status() == 204
    expect ann.client.get(ann.path).json_at("friends") == `["cy"]` and word_in(cy.fetch()) == "ab"

    expect ann.client.delete("/me").status() == 204
    expect becomes_true(1m, () => cy.fetch().status() == 404)
    expect stored_rows("tracks").is_empty()
  })
}

test "no request that's repeated under its key shows a song once the sharing has ended"
    with scenarios {
  with_server(() => {
    ann = host_playlist("ann", "")
    (bo, song) = (ann.invite("bo"), "Moon River")
    list = json.object().put("version", ann.version()).put("songs", [song]).finish()
    var requests: List<(Text, Text, Text)> = [
      ("PUT", "songs", list),
      ("GET", "songs", ""),
      ("GET", "entries", ""),
    ]
    for order in ["ordered", "shuffled"] {
      requests.push(("PUT", "rounds/{order}/pick", `{"entry":1}`))
      requests.append([("POST", "rounds/{order}/next", ""), ("GET", "rounds/{order}", "")])
      requests.push(("DELETE", "rounds/{order}/pick", ""))
    }

    for is_shared in [true, false] {
      if not is_shared {
        expect ann.client.delete(each("{ann.path}/friends/bo", ann.path)).status() == 204
      }

      for key, (method, path, body) in requests {
        keyed = bo.client.with_header("idempotency-key", "{key}")
        expect keyed.call(method, "{bo.path}/{path}", body).contains(song) == is_shared
      }
    }
  })
}
