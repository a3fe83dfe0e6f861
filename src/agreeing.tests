// An upload that has the entries that it shares with today's list in today's order.
import server/scenarios
import ./players { host_playlist, Player, with_server, word_in }

// Bo and Cy send these words from the same version, in this order. The scene gets the host.
fn after_uploads(start: Str, bos: Str, cys: Str, scene: fn(Player)) {
  with_server(() => {
    ann = host_playlist("ann", start)
    (bo, cy, fetched) = (ann.invite("bo"), ann.invite("cy"), ann.version())
    expect word_in(bo.upload(fetched, bos)) == bos
    expect cy.upload(fetched, cys).status() == 200
    scene(ann)
  })
}

test "friends who agree get their order, and aren't reported" with scenarios {
  (start, bos, cys) = each(("abcde", "cdaeb", "caeb"), ("abcd", "dbca", "dca"))
  after_uploads(start, bos, cys, ann => {
    expect word_in(ann.fetch()) == cys and ann.report().is_empty()
  })
}

test "it's the same if the one who removed a track is first" with scenarios {
  after_uploads("abcde", "caeb", "cdaeb", ann => {
    expect word_in(ann.fetch()) == "caeb"
    expect ann.report().all(line => line.starts_with("moved_after_removal d"))
  })
}

test "a different order, or the removal of a moved track, is still reported" with scenarios {
  (cys, line) = each(("bdca", "moved_twice d by cy"), ("bca", "removed_after_move d by cy"))
  after_uploads("abcd", "dbca", cys, ann => {
    expect word_in(ann.fetch()) == cys and ann.report() == [line]
  })
}

test "a removal after a lost reply leaves a repeated song in its order" with scenarios {
  with_server(() => {
    ann = host_playlist("ann", "bcd")
    (bo, fetched) = (ann.invite("bo"), ann.version())
    expect word_in(bo.upload(fetched, "dbdc")) == "dbdc"
    reply = bo.upload(fetched, "dbd")
    expect word_in(reply) == "dbd"
    expect reply.json_at("changes") == `{"added":0,"removed":1,"moved":0}`
  })
}
