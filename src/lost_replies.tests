// A player that loses an upload's reply still holds its old version, and sends its next edit from
// that. What its member has done since counts toward the upload.
import server/scenarios
import ./players { host_playlist, with_server, word_in }

test "an appearance that the sender has removed is the one that's missing" with scenarios {
  with_server(() => {
    ann = host_playlist("ann", "aba")
    (bo, fetched) = (ann.invite("bo"), ann.version())
    expect word_in(bo.upload(fetched, "ab")) == "ab"
    reply = bo.upload(fetched, "ba")
    expect word_in(reply) == "ba"
      and reply.json_at("changes") == `{"added":0,"removed":0,"moved":1}`
    expect ann.client.get("{ann.path}/entries").int_at("entries.1.id") == 1
  })
}

test "different members' removals count separately" with scenarios {
  with_server(() => {
    ann = host_playlist("ann", "aba")
    (bo, cy, fetched) = (ann.invite("bo"), ann.invite("cy"), ann.version())
    expect word_in(bo.upload(fetched, "ab")) == "ab" and word_in(cy.upload(fetched, "ba")) == "b"
  })
}

test "an upload that lacks more appearances removes the rest" with scenarios {
  with_server(() => {
    ann = host_playlist("ann", "abcad")
    (bo, fetched) = (ann.invite("bo"), ann.version())
    for word in ["bcad", "bcd"] { expect word_in(bo.upload(fetched, word)) == word }
  })
}
