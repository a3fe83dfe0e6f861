// These tests run the real server on a simulated network, disk and clock.
import server/access_test { Customer }
import server/request_search
import server/scenarios { TestClient, anonymous, as_user, day, kill, start, wait }
import server/two_worlds
import ./players { host_playlist, Player, sign_up, with_server }

fn log_in(name: Str) -> TestClient {
  as_user(name)
    .with_login(anonymous().post("/login", "name={name}&password={name}+password", :form))
}

test "a playlist is made once for each idempotency key, even across a crash" with scenarios {
  with_server(() => {
    ann = sign_up("ann").with_header("idempotency-key", "k")
    id = ann.post("/playlists", `{"name":"Trip"}`).text_at("id")
    kill()
    start([])
    expect ann.post("/playlists", `{"name":"Trip"}`).text_at("id") == id
  })
}

test "an old session needs the password to delete the account" with scenarios {
  with_server(() => {
    ann = sign_up("ann")
    wait(day)
    expect ann.delete("/me").status() == 403
    expect ann.call("DELETE", "/me", `{"password":"ann password"}`).status() == 204
  })
}

// The tests below find each route by themselves. If one of them can't make a request work, send
// that route one here.
fn set_up_customer(name: Str) -> Customer {
  (host, spare) = (host_playlist(name, "aba"), log_in(name))
  (friend, leaver) = (host.invite("{name}_friend"), host.invite("{name}_leaver"))
  for listener in [host, friend] { _ = listener.next(:shuffled) }
  _ = host.ask_to_pin(1)
  _ = friend.upload(friend.version(), "bax")
  _ = friend.undo(2)
  Customer {
    people: [host.client, friend.client],
    refused: [
      (friend.client, "DELETE /playlists/:id"),
      (friend.client, "GET /playlists/:id/conflicts"),
      (friend.client, "PUT DELETE /playlists/:id/entries/*"),
    ],
    leavers: [
      (spare, spare.new_request("POST", "/logout", "")),
      (leaver.client, host.client.new_request("DELETE", "{host.path}/friends/{name}_leaver", "")),
    ],
  }
}

test "each route keeps customers apart" with scenarios {
  set_time_limit(5m)
  access_test.run(with_server, set_up_customer, [
    // Naming any member is how a host shares a playlist with them.
    :shared_input("PUT /playlists/:id/friends/:name", "name"),

    // Each playlist numbers its entries from 1, so another's number names one of your own too.
    :shared_input("PUT DELETE /playlists/:id/entries/:entry/pin", "entry"),
  ])
}

test "no sequence of requests breaks a rule" (seed: request_search.Seed) with scenarios {
  request_search.run(with_server, seed, set_up_customer)
}

test "nobody else can tell that Ann has a playlist" with scenarios {
  two_worlds.run(with_server, worlds => {
    (ann, bo) = (set_up_customer("ann").people[0], set_up_customer("bo").people[0])
    _ = worlds.secretly(
      owner: ann,
      outsiders: [bo, anonymous()],
      () => ann.post("/playlists", `{"name":"Lullabies"}`),
    )
  })
}

test "nobody else can tell what's in Ann's playlist, even with its id and a version"
    with scenarios {
  two_worlds.run(with_server, worlds => {
    (ann, bo) = (host_playlist("ann", "aba"), host_playlist("bo", "aba"))
    (leaver, fetched) = (ann.invite("cy"), ann.version())
    expect ann.client.delete("{ann.path}/friends/cy").status() == 204
    _ = worlds.secretly(
      owner: ann.client,
      outsiders: [bo.client, leaver.client, anonymous()],
      () => ann.upload(fetched, "bx"),
    )

    for client in [bo.client, leaver.client] {
      _ = Player { client, path: ann.path }.upload(fetched, "baa")
    }
  })
}

test "even the host can't tell what a friend has heard or picked" with scenarios {
  is_pick = each(false, true)
  two_worlds.run(with_server, worlds => {
    ann = host_playlist("ann", "aba")
    (bo, cy) = (ann.invite("bo"), ann.invite("cy"))
    _ = worlds.secretly(owner: bo.client, outsiders: [ann.client, cy.client], () => if is_pick {
      bo.pick(:ordered, 2)
    } else {
      bo.next(:ordered)
    })
  })
}

test "a friend can't tell what's in the host's report" with scenarios {
  two_worlds.run(with_server, worlds => {
    ann = host_playlist("ann", "aba")
    (bo, fetched) = (ann.invite("bo"), ann.version())
    ann.pin(2)
    _ = worlds.secretly(owner: ann.client, outsiders: [bo.client], () => ann.upload(fetched, "aa"))
    expect bo.upload(fetched, "aa").int_at("conflicts.size") == 1
  })
}
