import server/scenarios
import ./players { host_playlist, starting_from, with_server, word_in }

test "a pin holds against every upload until the host lifts it" with scenarios {
  with_server(() => {
    ann = host_playlist("ann", "aba")
    bo = ann.invite("bo")
    expect bo.ask_to_pin(3).status() == 403
    ann.pin(3)
    expect bo.ask_to_unpin(3).status() == 403

    for player in [bo, ann] {
      reply = player.upload(player.version(), "")
      expect word_in(reply) == "a" and reply.text_at("conflicts.0.kind") == "removed_pinned"
    }

    expect bo.client.get("{bo.path}/entries").json_at("entries")
      == `[{"id":3,"song":"a","pinned":true}]`

    ann.unpin(3)
    bo.set_list("")
    expect ann.ask_to_pin(3).status() == 404
  })
}

test "the host, and only the host, gets a report of who contradicted whom" with scenarios {
  starting_from("abcde", (ann, bo, cy, fetched) => {
    report_path = "{ann.path}/conflicts"
    expect word_in(bo.upload(fetched, "cabde")) == "cabde"
    expect ann.client.get(report_path).body == `{"conflicts":[],"more":false}`
    expect word_in(cy.upload(fetched, "abdec")) == "abdec"
    expect word_in(ann.upload(fetched, "abde")) == "abde"
    scenarios.power_loss()
    scenarios.start([])

    first = ann.client.get("{report_path}?limit=1")
    expect first.body.ends_with(
      `"kind":"moved_twice","entry":{"id":3,"song":"c"},"crossed":null,`
        + `"sender":"cy","rival":"bo","found_at":0,"wanted_at":4}],"more":true}`
    )

    rest = ann.client.get("{report_path}?after={first.int_at("conflicts.0.number")}")
    expect rest.text_at("conflicts.0.kind") == "removed_after_move"
      and rest.json_at("more") == "false"
    expect bo.client.get(report_path).status() == 403

    expect bo.client.delete("/me").status() == 204
    expect ann.client.get(report_path).json_at("conflicts.0.rival") == "null"
  })
}

test "the report names both entries of moves that crossed" with scenarios {
  starting_from("abcdef", (ann, bo, cy, fetched) => {
    expect word_in(bo.upload(fetched, "abcfde")) == "abcfde"
    expect word_in(cy.upload(fetched, "abdefc")) == "abfdec"
    report = ann.client.get("{ann.path}/conflicts")
    expect report.int_at("conflicts.size") == 1
    expect report.json_at("conflicts.0").ends_with(
      `"kind":"crossed","entry":{"id":3,"song":"c"},"crossed":{"id":6,"song":"f"},`
        + `"sender":"cy","rival":"bo","found_at":2,"wanted_at":5}`
    )
  })
}

test "a retry doesn't report its conflict again, even after a power failure" with scenarios {
  starting_from("abcdef", (ann, bo, cy, fetched) => {
    expect word_in(bo.upload(fetched, "abdef")) == "abdef"
    for _ in 0..2 { expect word_in(cy.upload(fetched, "abdefc")) == "abdef" }
    scenarios.power_loss()
    scenarios.start([])

    expect word_in(cy.upload(fetched, "abdefc")) == "abdef"
    expect ann.report() == ["moved_after_removal c by cy against bo"]

    // Nor does a player that goes on from its old version, but another friend's move is news.
    expect word_in(cy.upload(fetched, "abdefcx")) == "abdefx"
    expect word_in(ann.upload(fetched, "abdefc")) == "abdefx"
    expect ann.report()
      == ["moved_after_removal c by cy against bo", "moved_after_removal c by ann against bo"]
  })
}

test "a change that a pin stops is reported once for each version" with scenarios {
  with_server(() => {
    ann = host_playlist("ann", "abc")
    bo = ann.invite("bo")
    (word, line) = each(("bc", "removed_pinned a by bo"), ("bca", "moved_pinned a by bo"))
    ann.pin(1)
    for _ in 0..3 {
      expect bo.upload(bo.version(), word).int_at("conflicts.size") == 1
    }

    expect ann.report() == [line]

    ann.set_list("abcx")
    expect word_in(bo.upload(bo.version(), "{word}x")) == "abcx"
    expect ann.report() == [line, line]
  })
}
