import tasks
import server/scenarios { kill, power_loss, start, stored_rows }
import ./players { host_playlist, starting_from, Player, sign_up, with_server }

test "each listener has a place in each order, which outlasts a power failure" with scenarios {
  with_server(() => {
    ann = host_playlist("ann", "abcd")
    bo = ann.invite("bo")
    expect ann.play(:ordered, 2) == "ab" and bo.play(:ordered, 1) == "a"
    expect ann.next(:shuffled).int_at("remaining") == 3
    bo.set_list("bxcd")
    power_loss()
    start([])

    expect ann.client.get("{ann.path}/rounds/ordered").body
      == `{"playing":{"id":2,"song":"b"},"heard":2,"remaining":3,"pick":null}`
    expect ann.play(:ordered, 3) == "xcd" and bo.play(:ordered, 4) == "bxcd"
  })
}

test "a finished round plays only what's added, until it's started again" with scenarios {
  with_server(() => {
    (ann, order) = (host_playlist("ann", "aa"), each(Order.all))
    expect ann.play(order, 2) == "aa" and ann.next(order).json_at("playing") == "null"
    ann.set_list("xaa")
    expect ann.play(order, 1) == "x"
    expect ann.client.delete("{ann.path}/rounds/{order.name}").status() == 204
    expect ann.next(order).int_at("remaining") == 2
  })
}

test "shuffles are personal" with scenarios {
  with_server(() => {
    word = "abcdefghijklmno"
    ann = host_playlist("ann", word)
    shuffles = [ann, ann.invite("bo")].map(listener => listener.play(:shuffled, word.size))
    expect shuffles[0] != shuffles[1]
    expect shuffles.all(heard => heard != word and heard.bytes.sorted() == word.bytes)
  })
}

test "two of a listener's players get different entries, even during an upload" with scenarios {
  with_server(() => {
    ann = host_playlist("ann", "ab")
    bo = ann.invite("bo")
    (first, second, _) = simulate(only: [], () => {
      tasks.all(
        () => ann.play(:shuffled, 1),
        () => ann.play(:shuffled, 1),
        () => bo.set_list("cba"),
      )
    })

    expect (first + second + ann.play(:shuffled, 1)).bytes.sorted() == "abc".bytes
  })
}

test "whatever fails, asking again under the same key skips no track" with scenarios {
  with_server(() => {
    ann = host_playlist("ann", "abc")
    keyed = Player { ..ann, client: ann.client.with_header("idempotency-key", "first") }
    _ = simulate(() => keyed.next(:ordered))
    expect keyed.play(:ordered, 1) == "a" and ann.play(:ordered, 2) == "bc"
  })
}

test "a friend who has been removed can't get a track by repeating a key" with scenarios {
  with_server(() => {
    ann = host_playlist("ann", "a")
    bo = ann.invite("bo")
    keyed = Player { ..bo, client: bo.client.with_header("idempotency-key", "first") }
    expect keyed.play(:ordered, 1) == "a"
    expect ann.client.delete("{ann.path}/friends/bo").status() == 204
    expect keyed.next(:ordered).status() == 404
  })
}

test "a listener's rounds are deleted with their share in the playlist" with scenarios {
  with_server(() => {
    ann = host_playlist("ann", "a")
    for listener in [ann, ann.invite("bo"), ann.invite("cy")] {
      expect listener.play(:ordered, 1) == "a"
    }

    expect ann.client.delete("{ann.path}/friends/bo").status() == 204
    expect stored_rows("rounds").size == 2
    expect ann.client.delete(ann.path).status() == 204
    expect stored_rows("rounds").is_empty()
  })
}

test "a pick plays next, and the listener goes on from it" with scenarios {
  starting_from("abcde", (_, _, cy, _) => {
    expect cy.play(:ordered, 1) == "a"
    place = `{"playing":{"id":1,"song":"a"},"heard":1,"remaining":4,"pick":{"id":4,"song":"d"}}`
    expect cy.pick(:ordered, 4).body == place and cy.place(:ordered).body == place
    expect cy.next(:ordered).body
      == `{"playing":{"id":4,"song":"d"},"heard":2,"remaining":3,"pick":null}`
    expect cy.play(:ordered, 3) == "ebc"
  })
}

test "a pick is of one appearance of a song, and outlasts a restart" with scenarios {
  starting_from("abac", (_, _, cy, _) => {
    expect cy.pick(:shuffled, 3).status() == 200
    kill()
    start([])

    expect cy.place(:shuffled).body
      == `{"playing":null,"heard":0,"remaining":4,"pick":{"id":3,"song":"a"}}`
    expect cy.next(:shuffled).body
      == `{"playing":{"id":3,"song":"a"},"heard":1,"remaining":3,"pick":null}`
  })
}

test "a pick can be replaced or cleared, and a new round has none" with scenarios {
  starting_from("abcde", (ann, bo, cy, _) => {
    for id in [3, 5] { expect cy.pick(:ordered, id).int_at("pick.id") == id }
    expect cy.play(:ordered, 1) == "e"

    expect bo.pick(:ordered, 4).status() == 200
    for _ in 0..2 {
      expect bo.clear_pick(:ordered).body == `{"playing":null,"heard":0,"remaining":5,"pick":null}`
    }

    expect bo.play(:ordered, 1) == "a"

    expect ann.pick(:ordered, 4).status() == 200
    expect ann.client.delete("{ann.path}/rounds/ordered").status() == 204
    expect ann.play(:ordered, 1) == "a"
  })
}

test "a pick changes nothing in the playlist, in the other round or for anyone else"
    with scenarios {
  starting_from("abcde", (ann, bo, cy, _) => {
    (list, history) = (ann.fetch().body, ann.client.get("{ann.path}/history").body)
    expect cy.pick(:shuffled, 3).status() == 200
    expect bo.place(:shuffled).json_at("pick") == "null"
    expect cy.place(:ordered).json_at("pick") == "null"
    expect ann.fetch().body == list and ann.client.get("{ann.path}/history").body == history
    expect cy.play(:ordered, 1) == "a" and cy.play(:shuffled, 1) == "c"
  })
}

test "a pick follows its entry when that's moved" with scenarios {
  starting_from("abcde", (_, bo, cy, _) => {
    expect cy.pick(:ordered, 5).status() == 200
    bo.set_list("aebcd")
    expect cy.play(:ordered, 2) == "eb"
  })
}

test "a pick is hidden while its entry is out of the list, and a next then drops it"
    with scenarios {
  starting_from("abcde", (ann, bo, cy, _) => {
    expect cy.pick(:ordered, 4).status() == 200
    bo.set_list("abce")
    expect cy.place(:ordered).json_at("pick") == "null"
    expect ann.undo(2).status() == 200 and cy.place(:ordered).text_at("pick.song") == "d"
    expect ann.undo(3).status() == 200 and cy.play(:ordered, 1) == "a"
    expect ann.undo(4).status() == 200 and ann.ids().has(4)
    expect cy.place(:ordered).json_at("pick") == "null" and cy.play(:ordered, 1) == "b"
  })
}

test "a pick that's refused changes nothing" with scenarios {
  starting_from("abcde", (ann, _, cy, _) => {
    place = cy.pick(:ordered, 3).body
    for id in [99, 0, Int.min_value(), Int.max_value()] {
      refusal = cy.pick(:ordered, id)
      expect refusal.status() == 409 and refusal.contains(`"cannot_play"`)
    }

    path = "{cy.path}/rounds/ordered/pick"
    eve = Player { ..ann, client: sign_up("eve") }
    for body in ["", `{}`, `{"entry":"c"}`, `{"entry":"2"}`, `{"entry":2.5}`, `{"entry":null}`] {
      expect cy.client.put(path, body).status() == 400
        and eve.client.put(path, body).status() == 404
    }

    expect eve.pick(:ordered, 2).status() == 404 and eve.clear_pick(:ordered).status() == 404
    expect cy.place(:ordered).body == place and cy.play(:ordered, 1) == "c"
  })
}

test "an entry that the round has played can't be picked until there's a new round" with scenarios {
  starting_from("abc", (_, _, cy, _) => {
    order = each(Order.all)
    played = [0, 1].map(_ => cy.next(order).int_at("playing.id"))
    for id in played {
      refusal = cy.pick(order, id)
      expect refusal.status() == 409 and refusal.contains(`"cannot_play"`)
    }

    expect cy.client.delete("{cy.path}/rounds/{order.name}").status() == 204
    expect cy.pick(order, played[0]).int_at("pick.id") == played[0]
  })
}

test "two of a listener's players share a pick, and only one of them plays it" with scenarios {
  with_server(() => {
    ann = host_playlist("ann", "abcd")
    expect ann.pick(:ordered, 3).status() == 200
    (first, second) = simulate(only: [], () => {
      tasks.all(() => ann.play(:ordered, 1), () => ann.play(:ordered, 1))
    })

    expect (first + second).bytes.sorted() == "cd".bytes and ann.play(:ordered, 2) == "ab"
  })
}

test "a pick that races a next and an upload ends as if they had come one by one" with scenarios {
  starting_from("abc", (_, bo, cy, _) => {
    (picked, played, _) = simulate(only: [], () => {
      tasks.all(() => cy.pick(:ordered, 3), () => cy.play(:ordered, 1), () => bo.set_list("acb"))
    })

    came_first = picked.int_at("heard") == 0
    expect played + cy.play(:ordered, 2) == if came_first { "cba" } else { "acb" }
    expect cy.next(:ordered).json_at("playing") == "null"
  })
}

test "whatever fails, a pick that was confirmed is kept" with scenarios {
  with_server(() => {
    ann = host_playlist("ann", "abc")
    expect ann.pick(:shuffled, 2).status() == 200
    reply = simulate(() => ann.pick(:shuffled, 3))
    shown = ann.place(:shuffled).text_at("pick.song")
    expect shown == "c" or (shown == "b" and reply.end is not :status(200))
    expect ann.play(:shuffled, 1) == shown
  })
}
