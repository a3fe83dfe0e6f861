// An upload that has the entries that it shares with today's list in today's order.
import server/scenarios
import ./players { host_playlist, starting_from, Player, with_server, word_in }

test "friends who agree get their order, and aren't reported" with scenarios {
  (start, bos, cys) = each(("abcde", "cdaeb", "caeb"), ("abcd", "dbca", "dca"))
  starting_from(start, (ann, bo, cy, fetched) => {
    expect word_in(bo.upload(fetched, bos)) == bos and cy.upload(fetched, cys).status() == 200
    expect word_in(ann.fetch()) == cys and ann.report().is_empty()
  })
}

test "friends who agree get their order if the one who removed a track is first" with scenarios {
  starting_from("abcde", (ann, bo, cy, fetched) => {
    expect word_in(bo.upload(fetched, "caeb")) == "caeb"
      and cy.upload(fetched, "cdaeb").status() == 200
    expect word_in(ann.fetch()) == "caeb"
    expect ann.report().all(line => line.starts_with("moved_after_removal d"))
  })
}

test "an order that differs from a friend's, or a removal of their moved track, is reported"
    with scenarios {
  (cys, line) = each(
    ("bdca", "moved_twice d by cy against bo"),
    ("bca", "removed_after_move d by cy against bo"),
  )
  starting_from("abcd", (ann, bo, cy, fetched) => {
    expect word_in(bo.upload(fetched, "dbca")) == "dbca" and cy.upload(fetched, cys).status() == 200
    expect word_in(ann.fetch()) == cys and ann.report() == [line]
  })
}

test "a removal after a lost reply leaves a repeated song in its order" with scenarios {
  starting_from("bcd", (ann, bo, _, fetched) => {
    expect word_in(bo.upload(fetched, "dbdc")) == "dbdc"
    reply = bo.upload(fetched, "dbd")
    expect word_in(reply) == "dbd"
    expect reply.json_at("changes") == `{"added":0,"removed":1,"moved":0}`
  })
}
