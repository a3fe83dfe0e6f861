// Sends the largest lists through the built server, with real sockets and files, and prints how
// long each step takes. It runs in an empty folder, with the program's path in PROGRAM, a free port
// in PORT, and its address in URL.
import exec
import json { Json }
import random
import settings
import tasks
import unix
import web

data Login is Json { name: Text, password: Text }
data Joined is Json { token: Text }
data Created is Json { id: Text }
data WholeList is Json { version: Text, songs: List<Text> }
data Entry { id: Int }
data Round is Json { playing: Entry?, remaining: Int }
data Incident { number: Int }
data Report is Json { conflicts: List<Incident> }

data Change { number: Int }
data History is Json { history: List<Change> }

const longest_list = 10_000
const longest_song = 200

// Starts the server, and waits until it says that it's ready.
fn start() -> exec.Child {
  program = settings.program("PROGRAM") else panic("PROGRAM isn't set")
  options = exec.Start { output: :pipe, error: :inherit, overrides: exec.any_environment() }
  :started(server) = exec.start(program, options) else panic("the server didn't start")
  if Exec.stream(server, :output)?.next() is none { panic("the server didn't start") }
  server
}

fn timed<T: Owned, E>(label: Str, step: fn() -> T fails E) -> T fails E {
  began = Clock.monotonic()
  outcome = step()
  Console.print("{label}: {(Clock.monotonic() - began).ms()} ms")
  outcome
}

// The longest list, in which `variety` different songs each appear equally often.
fn shuffled_songs(variety: Int, seed: Int) -> List<Text> {
  var songs = List.filled_by(longest_list, at => (at % variety).zero_pad(longest_song))
  var rng = random.new(seed)
  rng.shuffle(edit songs)
  songs
}

fn fetch(api: web.Client, id: Str) -> WholeList { api.get_json<WholeList>("/playlists/{id}/songs") }

fn upload(api: web.Client, id: Str, version: Str, songs: [Text]) -> WholeList {
  body = json.encode(WholeList { version, songs })
  api.request("/playlists/{id}/songs", web.Request {
    method: "PUT",
    body: :json(body),
  }).parse_json<WholeList>()
}

fn join(name: Str) -> web.Client {
  url = settings.url("URL") else panic("URL isn't set")
  var api = web.Client { site: web.site(url) }
  login = Login { name, password: "a long password" }
  token = api.post_json<Joined>("/join", json.encode(login)).token
  api.auth = web.bearer_from_secret(copy token, url)
  api
}

// Each upload is from the same version as the one before it, as if that one's reply had been lost.
fn miss_replies(api: web.Client, variety: Int) {
  id = api.post_json<Created>("/playlists", `{"name":"On the train"}`).id
  var latest = fetch(api, id)
  empty = latest.version
  for seed in 0..3 {
    songs = shuffled_songs(variety, seed)
    latest = timed("adding {variety} different songs again", () => upload(api, id, empty, songs))
    if latest.songs.sorted() != songs.sorted() { panic("a song was doubled") }
  }

  // The second lacks half as much as the first removed, so it's aligned twice.
  _ = upload(api, id, latest.version, latest.songs[..longest_list / 2])
  fewer = shuffled_songs(variety, 3)[..longest_list * 3 / 4]
  left = timed("removing them again", () => upload(api, id, latest.version, fewer))
  if variety < longest_list and left.songs.size != longest_list / 2 { panic("a song was lost") }
}

// A new order that meets a pin is read twice, once without the pin.
fn go_on_past_a_pin(api: web.Client, variety: Int) {
  id = api.post_json<Created>("/playlists", `{"name":"In the tunnel"}`).id
  fetched = upload(api, id, fetch(api, id).version, shuffled_songs(variety, 0)).version
  songs = shuffled_songs(variety, 1)[1..] + ["x"]
  _ = upload(api, id, fetched, songs[..longest_list - 1])
  for entry in 1..=10 {
    _ = api.request("/playlists/{id}/entries/{entry}/pin", web.Request { method: "PUT" })
  }

  repeated = timed("repeating an order after a pin", () => upload(api, id, fetched, songs))
  if repeated.songs != songs { panic("a repeated order has changed") }
  _ = timed("another order", () => upload(api, id, fetched, shuffled_songs(variety, 2)))
}

fn undo(api: web.Client, id: Str, number: Int) -> WholeList {
  api.post("/playlists/{id}/history/{number}/undo", :empty).parse_json<WholeList>()
}

// A change that replaces the whole list has the most entries that one can.
fn undo_largest_changes(api: web.Client) {
  id = api.post_json<Created>("/playlists", `{"name":"Cut off"}`).id
  first = upload(api, id, fetch(api, id).version, shuffled_songs(longest_list, 0))
  others = first.songs.map(song => "x{song[1..]}")
  _ = upload(api, id, first.version, others)
  _ = timed("a change of 20,000 entries", () => api.get("/playlists/{id}/history/2"))
  if timed("undoing it", () => undo(api, id, 2)).songs != first.songs { panic("it isn't undone") }
  restored = timed("skipping all of it", () => undo(api, id, 2))

  reshuffled = shuffled_songs(longest_list, 1)
  _ = upload(api, id, restored.version, reshuffled)
  _ = timed("undoing a reshuffle", () => undo(api, id, 4))
  latest = timed("going on from it", () => upload(api, id, restored.version, reshuffled[1..]))
  if latest.songs.size != longest_list - 1 { panic("its new removal wasn't made") }

  page = timed("history", () => api.get_json<History>("/playlists/{id}/history?limit=1000"))
  if page.history.first()?.number != 6 { panic("the history lacks a change") }
}

fn main() {
  var server = start()
  api = join("ann")
  for variety in [2, longest_list] {
    miss_replies(api, variety)
    go_on_past_a_pin(api, variety)
  }

  undo_largest_changes(api)

  id = api.post_json<Created>("/playlists", `{"name":"Road trip"}`).id
  friends = ["bo", "cy", "di"].map(name => {
    friend = join(name)
    _ = api.request("/playlists/{id}/friends/{name}", web.Request { method: "PUT" })
    friend
  })

  // Complete reshuffles are the slowest to infer, and fill the history.
  var latest = fetch(api, id)
  for variety in [2, 100, longest_list] {
    for seed in 0..2 {
      songs = shuffled_songs(variety, seed)
      latest =
        timed("upload of {variety} different songs", () => upload(api, id, latest.version, songs))
      if latest.songs != songs { panic("the list isn't what was uploaded") }
    }
  }

  // These contradict each other in nearly every move, which fills the report. A fourth would find
  // that their moves had pushed its version out of the history.
  timed("three uploads at once", () => {
    _ = tasks.map_index(
      3,
      i => upload(friends[i], id, latest.version, shuffled_songs(longest_list, i + 2)),
    )
  })

  merged = timed("fetch", () => fetch(api, id))
  if merged.songs.sorted() != latest.songs.sorted() { panic("a move added or lost a song") }

  one_moved = merged.songs[1..] + merged.songs[..1]
  _ = timed("upload with one move", () => upload(api, id, merged.version, one_moved))
  number = api.get_json<History>("/playlists/{id}/history?limit=1").history[0].number
  latest = timed("undoing that move", () => undo(api, id, number))
  if latest.songs != merged.songs { panic("the move isn't undone") }
  entries = timed("entries", () => api.get("/playlists/{id}/entries"))
  first = entries.json().at("entries").item(0).at("id").int()
  _ = timed("pin", () => api.request("/playlists/{id}/entries/{first}/pin", web.Request {
    method: "PUT",
  }))

  for order in ["ordered", "shuffled"] {
    _ = timed("next, {order}", () => api.post("/playlists/{id}/rounds/{order}/next", :empty))
  }

  // The last entry takes the longest to find.
  last = entries.json().at("entries").item(longest_list - 1).at("id").int()
  pick: Url = "/playlists/{id}/rounds/ordered/pick"
  _ = timed("clearing a pick", () => api.request(pick, web.Request { method: "DELETE" }))
  body = json.object().put("entry", last).finish()
  _ = timed("pick", () => api.request(pick, web.Request { method: "PUT", body: :json(body) }))

  // All of it is really on the disk.
  _ = exec.stop(server, :kill, 0s)
  server = timed("restart", start)
  if fetch(api, id) != latest { panic("the list is lost") }
  round = api.get_json<Round>("/playlists/{id}/rounds/shuffled")
  if round.remaining != longest_list - 1 { panic("the listener's place is lost") }
  picked = timed("playing the pick", () => api.post("/playlists/{id}/rounds/ordered/next", :empty))
  if picked.parse_json<Round>().playing?.id != last { panic("the pick is lost") }
  report = timed("report", () => api.get_json<Report>("/playlists/{id}/conflicts?limit=1000"))
  if report.conflicts.size != 1_000 { panic("the report is lost") }
  _ = timed("delete", () => api.request("/playlists/{id}", web.Request { method: "DELETE" }))

  // On Windows, :term is a kill.
  stopped = exec.stop(server, :term, 10s)
  if stopped is not :exited(0) and Process.system() is not :windows {
    panic("the server didn't stop cleanly")
  }
}
