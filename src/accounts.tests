import json
import server/scenarios { Reply, anonymous, as_user }
import ./players { host_playlist, Player, with_server, word_in }

fn send_name(path: Str, name: Str) -> Reply {
  anonymous()
    .post(path, json.object().put("name", name).put("password", "a long password").finish())
}

test "a name that looks like an email address is refused, and makes no account" with scenarios {
  with_server(() => {
    for name in ["di@example.com", "g@h", "a@"] {
      reply = send_name("/join", name)
      expect reply.status() == 400 and reply.text_at("error") == "bad_name"
      expect reply.text_at("message").contains("email address")
      expect send_name("/login", name).status() == 401
    }
  })
}

test "one that begins with an @ can join, and be added as a friend" with scenarios {
  with_server(() => {
    expect word_in(host_playlist("ann", "ab").invite(each("@ed", "@ed@home")).fetch()) == "ab"
  })
}

type NamePart = letter | at | dot | other(Char)

fn NamePart.text(self) -> Text {
  match self {
    :letter => "e"
    :at => "@"
    :dot => "."
    :other(char) => "{char}"
  }
}

type Name = List<NamePart> where it.size <= 6
type Names = List<Name> where it.size <= 12

test "anyone who can join can be added as a friend by that name, and removed" (names: Names)
    with scenarios {
  with_server(() => {
    ann = host_playlist("ann", "ab")
    for parts in names {
      name = parts.map(part => part.text()).join("")
      joined = send_name("/join", name)
      if joined.status() != 200 {
        expect joined.text_at("error") is "bad_name" | "taken"
        continue
      }

      friend = Player { client: as_user("friend").with_login(joined), path: ann.path }
      path = "{ann.path}/friends/{name.percent_encode()}"
      expect ann.client.put(path, "").status() == 204 and friend.fetch().status() == 200
      expect ann.client.delete(path).status() == 204 and friend.fetch().status() == 404
    }
  })
}
