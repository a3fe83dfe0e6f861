import json
import server/saved_state
import server/scenarios { Reply, anonymous, as_user }
import ./main
import ./players { host_playlist, Player, with_server, word_in }

fn send_name(path: Str, name: Str) -> Reply {
  anonymous()
    .post(path, json.object().put("name", name).put("password", "a long password").finish())
}

test "a name that looks like an email address is refused, and makes no account" with scenarios {
  with_server(() => {
    for name in ["di@example.com", "g@h", "a@"] {
      reply = send_name("/join", name)
      expect reply.status() == 400 and reply.text_at("error") == "bad_name"
      expect reply.text_at("message").contains("email address")
      expect send_name("/login", name).status() == 401
    }
  })
}

test "a request to join that has no name is refused as a bad name" with scenarios {
  with_server(() => {
    expect anonymous().post("/join", `{"password":"a long password"}`).text_at("error")
      == "bad_name"
  })
}

test "a name that begins with an @ can join, and be added as a friend" with scenarios {
  with_server(() => {
    expect word_in(host_playlist("ann", "ab").invite(each("@ed", "@ed@home")).fetch()) == "ab"
  })
}

fn either_server() -> u8 {
  if Env.get("OLD") != "yes" { return main.main() }
  old_server() catch _ { return 1 }
  0
}

// It only lets people join, by any name that earlier releases took.
fn old_server() {
  with saved_state.Store = database.open() {
    http.serve(
      "127.0.0.1",
      8090,
      http.Config {},
      request => members.identify_caller(request, database.members()),
      http.coded_errors,
      add_old_route,
      store: database.upkeep(),
    )
  }
}

fn add_old_route(edit router: http.Router<Text>) {
  router.write(
    "POST /join",
    (_: Anyone<NoLimit>, request: Request) => members.sign_up_by_name(request, database),
  )
}

test "a member who joined by an email address earlier can still log in, and host" with scenarios {
  scenarios.run(either_server, settings: ["OLD=yes"], () => {
    expect send_name("/join", "old@example.com").status() == 200
    scenarios.kill()
    scenarios.start(["OLD=no"])
    expect send_name("/join", "old@example.com").status() == 400

    client = as_user("old").with_login(send_name("/login", "old@example.com"))
    id = client.post("/playlists", `{"name":"Trip"}`).text_at("id")
    host = Player { client, path: "/playlists/{id}" }
    host.set_list("ab")
    expect word_in(host.invite("bo").fetch()) == "ab"
  })
}

type NamePart = letter | at | dot | other(Char)

fn NamePart.text(self) -> Text {
  match self {
    :letter => "e"
    :at => "@"
    :dot => "."
    :other(char) => "{char}"
  }
}

type Name = List<NamePart> where it.size <= 6
type Names = List<Name> where it.size <= 12

test "anyone who can join can be added as a friend by that name, and removed" (names: Names)
    with scenarios {
  with_server(() => {
    ann = host_playlist("ann", "ab")
    for parts in names {
      name = parts.map(part => part.text()).join("")
      joined = send_name("/join", name)
      if joined.status() != 200 {
        expect joined.text_at("error") is "bad_name" | "taken"
        continue
      }

      friend = Player { client: as_user("friend").with_login(joined), path: ann.path }
      path = "{ann.path}/friends/{name.percent_encode()}"
      expect ann.client.put(path, "").status() == 204 and friend.fetch().status() == 200
      expect ann.client.delete(path).status() == 204 and friend.fetch().status() == 404
    }
  })
}
