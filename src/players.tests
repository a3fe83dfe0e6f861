// Helpers for tests that run the real server on a simulated network, disk and clock. Each letter of
// a word is a song.
import json { Json }
import server/scenarios { Reply, TestClient, anonymous, as_user }
import ./letters
import ./main
import ./round { Order }

pub fn with_server(scenario: fn()) { scenarios.run(main.main, scenario) }

pub fn sign_up(name: Str) -> TestClient {
  as_user(name).with_login(anonymous().post("/join", "name={name}&password={name}+password", :form))
}

// A member, and the path of the playlist that they use.
pub data Player { client: TestClient, path: Text }

pub fn host_playlist(name: Str, word: Str) -> Player {
  client = sign_up(name)
  id = client.post("/playlists", json.object().put("name", "{name}'s trip").finish()).text_at("id")
  host = Player { client, path: "/playlists/{id}" }
  host.set_list(word)
  host
}

pub fn Player.invite(self, name: Str) -> Player {
  client = sign_up(name)
  expect @client.put("{@path}/friends/{name}", "").status() == 204
  Player { client, path: @path }
}

// Ann has filled a playlist in change 1, so its entries have the ids 1, 2, 3 and so on. The scene
// gets Ann, her friends Bo and Cy, and that version.
pub fn starting_from(word: Str, scene: fn(Player, Player, Player, Str)) {
  with_server(() => {
    ann = host_playlist("ann", word)
    scene(ann, ann.invite("bo"), ann.invite("cy"), ann.version())
  })
}

pub fn Player.fetch(self) -> Reply { @client.get("{@path}/songs") }

pub fn Player.version(self) -> Text { @fetch().text_at("version") }

pub fn Player.upload(self, version: Str, word: Str) -> Reply {
  body = json.object().put("version", version).put("songs", letters.songs(word)).finish()
  @client.put("{@path}/songs", body)
}

pub fn Player.set_list(self, word: Str) { expect word_in(@upload(@version(), word)) == word }

pub fn Player.ask_to_pin(self, id: Int) -> Reply { @client.put("{@path}/entries/{id}/pin", "") }

pub fn Player.ask_to_unpin(self, id: Int) -> Reply { @client.delete("{@path}/entries/{id}/pin") }

pub fn Player.pin(self, id: Int) { expect @ask_to_pin(id).status() == 204 }

pub fn Player.unpin(self, id: Int) { expect @ask_to_unpin(id).status() == 204 }

pub fn Player.next(self, order: Order) -> Reply {
  @client.post("{@path}/rounds/{order.name}/next", "")
}

// Asks for `count` tracks, and spells them.
pub fn Player.play(self, order: Order, count: Size) -> Text {
  List.filled_by(count, _ => @next(order).text_at("playing.song")).join("")
}

pub fn Player.place(self, order: Order) -> Reply { @client.get("{@path}/rounds/{order.name}") }

pub fn Player.pick(self, order: Order, id: Int) -> Reply {
  @client.put("{@path}/rounds/{order.name}/pick", json.object().put("entry", id).finish())
}

pub fn Player.clear_pick(self, order: Order) -> Reply {
  @client.delete("{@path}/rounds/{order.name}/pick")
}

data Numbered is Json { id: Int }

pub fn Player.ids(self) -> List<Int> {
  entries = @client.get("{@path}/entries").json_at("entries")
  json.decode<List<Numbered>>(entries).map(entry => entry.id)
}

pub fn Player.undo(self, number: Int) -> Reply { @client.post("{@path}/history/{number}/undo", "") }

pub fn word_in(reply: Reply) -> Text { json.decode<List<Text>>(reply.json_at("songs")).join("") }

// A line for each conflict in the host's report, such as "moved_twice a by cy against bo".
pub fn Player.report(self) -> List<Text> {
  reply = @client.get("{@path}/conflicts")
  List.filled_by(reply.int_at("conflicts.size"), at => {
    row = "conflicts.{at}"
    (kind, song) = (reply.text_at("{row}.kind"), reply.text_at("{row}.entry.song"))
    line = "{kind} {song} by {reply.text_at("{row}.sender")}"
    has_rival = reply.json_at("{row}.rival") != "null"
    if has_rival { "{line} against {reply.text_at("{row}.rival")}" } else { line }
  })
}
