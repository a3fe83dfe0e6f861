import server/scenarios
import ./players { host_playlist, with_server, word_in }

test "a pin holds against every upload until the host lifts it" with scenarios {
  with_server(() => {
    ann = host_playlist("ann", "aba")
    bo = ann.invite("bo")
    pin_path = "{ann.path}/entries/3/pin"
    expect bo.client.put(pin_path, "").status() == 403
    expect ann.client.put(pin_path, "").status() == 204
    expect bo.client.delete(pin_path).status() == 403

    for player in [bo, ann] {
      reply = player.upload(player.version(), "")
      expect word_in(reply) == "a" and reply.text_at("conflicts.0.kind") == "removed_pinned"
    }

    expect bo.client.get("{bo.path}/entries").json_at("entries")
      == `[{"id":3,"song":"a","pinned":true}]`

    expect ann.client.delete(pin_path).status() == 204
    bo.set_list("")
    expect ann.client.put(pin_path, "").status() == 404
  })
}
