import tasks
import server/scenarios { power_loss, start, stored_rows }
import ./players { host_playlist, Player, with_server }

test "each listener has a place in each order, which outlasts a power failure" with scenarios {
  with_server(() => {
    ann = host_playlist("ann", "abcd")
    bo = ann.invite("bo")
    expect ann.play(:ordered, 2) == "ab" and bo.play(:ordered, 1) == "a"
    expect ann.next(:shuffled).int_at("remaining") == 3
    bo.set_list("bxcd")
    power_loss()
    start([])

    expect ann.client.get("{ann.path}/rounds/ordered").body
      == `{"playing":{"id":2,"song":"b"},"heard":2,"remaining":3}`
    expect ann.play(:ordered, 3) == "xcd" and bo.play(:ordered, 4) == "bxcd"
  })
}

test "a finished round plays only what's added, until it's started again" with scenarios {
  with_server(() => {
    (ann, order) = (host_playlist("ann", "aa"), each(Order.all))
    expect ann.play(order, 2) == "aa" and ann.next(order).json_at("playing") == "null"
    ann.set_list("xaa")
    expect ann.play(order, 1) == "x"
    expect ann.client.delete("{ann.path}/rounds/{order.name}").status() == 204
    expect ann.next(order).int_at("remaining") == 2
  })
}

test "shuffles are personal" with scenarios {
  with_server(() => {
    word = "abcdefghijklmno"
    ann = host_playlist("ann", word)
    shuffles = [ann, ann.invite("bo")].map(listener => listener.play(:shuffled, word.size))
    expect shuffles[0] != shuffles[1]
    expect shuffles.all(heard => heard != word and heard.bytes.sorted() == word.bytes)
  })
}

test "two of a listener's players get different entries, even during an upload" with scenarios {
  with_server(() => {
    ann = host_playlist("ann", "ab")
    bo = ann.invite("bo")
    (first, second, _) = simulate(only: [], () => {
      tasks.all(
        () => ann.play(:shuffled, 1),
        () => ann.play(:shuffled, 1),
        () => bo.set_list("cba"),
      )
    })

    expect (first + second + ann.play(:shuffled, 1)).bytes.sorted() == "abc".bytes
  })
}

test "whatever fails, asking again under the same key skips no track" with scenarios {
  with_server(() => {
    ann = host_playlist("ann", "abc")
    keyed = Player { ..ann, client: ann.client.with_header("idempotency-key", "first") }
    _ = simulate(() => keyed.next(:ordered))
    expect keyed.play(:ordered, 1) == "a" and ann.play(:ordered, 2) == "bc"
  })
}

test "a friend who has been removed can't get a track by repeating a key" with scenarios {
  with_server(() => {
    ann = host_playlist("ann", "a")
    bo = ann.invite("bo")
    keyed = Player { ..bo, client: bo.client.with_header("idempotency-key", "first") }
    expect keyed.play(:ordered, 1) == "a"
    expect ann.client.delete("{ann.path}/friends/bo").status() == 204
    expect keyed.next(:ordered).status() == 404
  })
}

test "a listener's rounds are deleted with their share in the playlist" with scenarios {
  with_server(() => {
    ann = host_playlist("ann", "a")
    for listener in [ann, ann.invite("bo"), ann.invite("cy")] {
      expect listener.play(:ordered, 1) == "a"
    }

    expect ann.client.delete("{ann.path}/friends/bo").status() == 204
    expect stored_rows("rounds").size == 2
    expect ann.client.delete(ann.path).status() == 204
    expect stored_rows("rounds").is_empty()
  })
}
