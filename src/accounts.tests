import json
import server/scenarios { Reply, anonymous, as_user }
import ./players { host_playlist, Player, with_server, word_in }

fn send_name(path: Str, name: Str) -> Reply {
  anonymous()
    .post(path, json.object().put("name", name).put("password", "a long password").finish())
}

test "a name that looks like an email address is refused, and makes no account" with scenarios {
  with_server(() => {
    for name in ["di@example.com", "g@h", "a@"] {
      reply = send_name("/join", name)
      expect reply.status() == 400 and reply.text_at("error") == "bad_name"
      expect reply.text_at("message").contains("email address")
      expect send_name("/login", name).status() == 401
    }
  })
}

test "one that begins with an @ can join, and be added as a friend" with scenarios {
  with_server(() => {
    expect word_in(host_playlist("ann", "ab").invite(each("@ed", "@ed@home")).fetch()) == "ab"
  })
}
