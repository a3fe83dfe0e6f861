// The proofs are about the logic in memory. This checks that the routes give it the right values
// and save what it returns, by running the same actions on the server and on that logic alone.
import json { Json }
import random
import tasks
import server/scenarios { power_loss, start }
import ./letters { send, songs, spelled, tracks_of }
import ./merge
import ./players { host_playlist, Player, with_server, word_in }
import ./report { Report }
import ./retries { Receipts, digest_of }
import ./round { Order }
import ./tracks { Tracks }

type Friend = ann | bo
type Letter = a | b | c
type Edit = insert(Letter, at: u8) | remove(at: u8) | drag(from: u8, to: u8)

type Action =
  | upload(Friend, age: u8, Edit)
  | retry(nth: u8)
  | undo(Friend, age: u8)
  | toggle_pin(at: u8)
  | next(Friend, Order)
  | pick(Friend, Order, id: u8)
  | clear_pick(Friend, Order)
  | power_failure

type Actions = List<Action> where it.size <= 24

data Sent { sender: Friend, base: Int, word: Text }
data Listed is Json { id: Int, song: Text, pinned: Bool }
data Recorded is Json { number: Int, by: Text, undoes: Int? }

type Mirror {
  players: List<Player>,
  tags: Map<Int, Text>,
  tracks: Tracks,
  report: Report = Report(),
  receipts: List<Receipts> = [Receipts(), Receipts()],
  sent: List<Sent> = [],
  history: List<(Friend, Int?)> = [(:ann, none)],  // Who made each change, and what it undoes.
  heard: Map<(Friend, Order), Set<Int>> = Map(),
  picks: Map<(Friend, Order), Int> = Map(),
}

fn Mirror.new(word: Str) -> Mirror {
  ann = host_playlist("ann", word)
  tags = Map.of_pairs([(1, ann.version())])
  Mirror { players: [ann, ann.invite("bo")], tags, tracks: tracks_of(word) }
}

fn edited(take list: List<Text>, change: Edit) -> Text {
  match change {
    :insert(letter, at) => list.insert(Int(at) % (list.size + 1), letter.name)
    _ if list.is_empty() => {}
    :remove(at) => _ = list.remove(Int(at) % list.size)
    :drag(from, to) => {
      song = list.remove(Int(from) % list.size)
      list.insert(Int(to) % (list.size + 1), song)
    }
  }

  list.join("")
}

fn Mirror.upload(edit self, sent: Sent) {
  Sent { sender, base, word } = sent
  upload = merge.interpret(@tracks, sender.name, base, songs(word))
  outcome = @receipts[Int(sender)].merge_once(edit @tracks, upload, digest_of(songs(word)))
  news = @report.unreported(outcome.conflicts, sender.name, base)
  @report.add(news, sender.name, base, Moment.epoch())

  // It's sent twice, and the second time has to leave the list and the report as they are.
  [first, second] = [0, 1].map(_ => @players[Int(sender)].upload(@tags[base], word)) else return
  expect first.json_at("changes")
    == json.object()
      .put("added", outcome.changes.added)
      .put("removed", outcome.changes.removed)
      .put("moved", outcome.changes.moved)
      .finish()
  expect first.int_at("conflicts.size") == outcome.conflicts.size
  expect word_in(first) == spelled(@tracks) and word_in(second) == spelled(@tracks)
  expect second.text_at("version") == first.text_at("version")
  @tags[@tracks.version] = first.text_at("version")
  @sent.push(sent)
  if @tracks.version > @history.size { @history.push((sender, none)) }
}

fn Mirror.undo(edit self, maker: Friend, number: Int) {
  reply = @players[Int(maker)].undo(number)
  if maker != :ann and maker != @history[number - 1].0 {
    expect reply.status() == 403
    return
  }

  undone = @tracks.undo(number, maker.name)
  expect word_in(reply) == spelled(@tracks) and reply.int_at("skipped.size") == undone.skipped.size
  @tags[@tracks.version] = reply.text_at("version")
  if @tracks.version > @history.size { @history.push((maker, number)) }
}

fn Mirror.toggle_pin(edit self, id: Int) {
  (host, is_pinned) = (@players[0], not @tracks.pinned.has(id))
  if is_pinned { host.pin(id) } else { host.unpin(id) }
  expect @tracks.set_pinned(id, is_pinned)
}

fn Mirror.pick(edit self, listener: Friend, order: Order, id: Int) {
  has_played = @heard.get((listener, order)) is some(heard) and heard.has(id)
  can_play = @tracks.entries().any(entry => entry.id == id) and not has_played
  expect @players[Int(listener)].pick(order, id).status() == if can_play { 200 } else { 409 }
  if can_play { @picks[(listener, order)] = id }
}

fn Mirror.shown_pick(self, listener: Friend, order: Order) -> Int? {
  id = try @picks.get((listener, order))
  if @tracks.entries().any(entry => entry.id == id) { id } else { none }
}

// Returns false once the round has ended.
fn Mirror.play(edit self, listener: Friend, order: Order) -> Bool {
  pick = @shown_pick(listener, order)
  _ = @picks.swap_remove((listener, order))
  edit heard = @heard.get_or_insert((listener, order), Set())
  unheard = @tracks.entries().map(entry => entry.id).filter(id => not heard.has(id))
  reply = @players[Int(listener)].next(order)
  expect reply.int_at("remaining") == max(unheard.size - 1, 0)
  if unheard.is_empty() {
    expect reply.json_at("playing") == "null"
    return false
  }

  expect unheard.has(reply.int_at("playing.id"))
  expect pick is none or pick == reply.int_at("playing.id")
  heard.add(reply.int_at("playing.id"))
}

fn Mirror.act(edit self, action: Action) {
  match action {
    :upload(sender, age, change) => {
      base = @tracks.version - Int(age) % @tracks.version
      word = edited(@tracks.songs_in(base).map(song => Text(song)), change)
      @upload(Sent { sender, base, word })
    }
    :retry(nth) => if not @sent.is_empty() { @upload(@sent[Int(nth) % @sent.size]) }
    :undo(maker, age) => @undo(maker, @tracks.version - Int(age) % @tracks.version)
    :toggle_pin(at) => {
      entries = @tracks.entries()
      if not entries.is_empty() { @toggle_pin(entries[Int(at) % entries.size].id) }
    }
    :next(listener, order) => _ = @play(listener, order)
    :pick(listener, order, id) => @pick(listener, order, Int(id) % 8)
    :clear_pick(listener, order) => {
      expect @players[Int(listener)].clear_pick(order).status() == 200
      _ = @picks.swap_remove((listener, order))
    }
    :power_failure => {
      power_loss()
      start([])
    }
  }
}

fn Player.listed(self) -> List<Listed> {
  json.decode<List<Listed>>(@client.get("{@path}/entries").json_at("entries"))
}

fn listed_in(tracks: Tracks) -> List<Listed> {
  tracks.entries().map(entry => {
    Listed { id: entry.id, song: entry.song, pinned: tracks.pinned.has(entry.id) }
  })
}

fn Mirror.expect_same(self) {
  host = @players[0]
  expect host.listed() == listed_in(@tracks)
  expect host.report() == @report.incidents.map(it => {
    line = "{it.conflict.kind.name} {it.conflict.entry.song} by {it.sender}"
    if it.conflict.rival is some(rival) { "{line} against {rival}" } else { line }
  })

  recorded = json.decode<List<Recorded>>(host.client.get("{host.path}/history").json_at("history"))
  expect recorded.reversed() == List.filled_by(@history.size, at => {
    Recorded { number: at + 1, by: @history[at].0.name, undoes: @history[at].1 }
  })

  for listener in Friend.all {
    for order in Order.all {
      place = @players[Int(listener)].place(order)
      expect place.int_at("heard") == (@heard.get((listener, order))?.size else 0)
      match @shown_pick(listener, order) {
        some(id) => expect place.int_at("pick.id") == id
        none => expect place.json_at("pick") == "null"
      }
    }
  }
}

test "the server does what its logic does, and each round plays each entry once" (actions: Actions)
    with scenarios {
  with_server(() => {
    var mirror = Mirror("abacb")
    for action in actions {
      mirror.act(action)
      mirror.expect_same()
    }

    for (listener, order) in mirror.heard.keys() {
      while mirror.play(listener, order) {}
    }
  })
}

type Racer = upload(Text) | pin(Int)

// Shuffles of few songs can often be read in several ways.
fn drawn_upload(edit rng: random.Rng, word: Str) -> Racer {
  var list = songs(word)
  rng.shuffle(edit list)
  :upload(list[1..].map(song => Text(song)).join(""))
}

fn Player.race(self, version: Str, racer: Racer) -> Int {
  match racer {
    :upload(word) => @upload(version, word).status()
    :pin(id) => @ask_to_pin(id).status()
  }
}

fn one_by_one(word: Str, racers: [(Friend, Racer)]) -> List<Listed> {
  var tracks = tracks_of(word)
  for (sender, racer) in racers {
    match racer {
      :upload(sent) => send(edit tracks, sender.name, 1, sent)
      :pin(id) => _ = tracks.set_pinned(id, true)
    }
  }

  listed_in(tracks)
}

test "requests at the same time end as if they had come one by one" (seed: u64) with scenarios {
  var rng = random.new(seed), words = List<Text>(), pairs = List<List<(Friend, Racer)>>()
  for _ in 0..12 {
    word = List.filled_by(2 + rng.below(5), _ => Text(["a", "b"][rng.below(2)])).join("")
    by_host = if rng.below(3) == 0 {
      Racer.pin(1 + rng.below(word.size))
    } else {
      drawn_upload(edit rng, word)
    }

    pairs.push([(:bo, drawn_upload(edit rng, word)), (:ann, by_host)])
    words.push(word)
  }

  with_server(() => {
    ann = host_playlist("ann", "")
    bo = ann.invite("bo")
    hosts = words.map(word => {
      id = ann.client.post("/playlists", `{"name":"Another"}`).text_at("id")
      host = Player { ..ann, path: "/playlists/{id}" }
      expect host.client.put("{host.path}/friends/bo", "").status() == 204
      host.set_list(word)
      host
    })

    simulate(only: [], () => {
      for at, host in hosts {
        (players, fetched) = ([host, Player { ..bo, path: host.path }], host.version())
        _ = tasks.map_index(2, i => players[Int(pairs[at][i].0)].race(fetched, pairs[at][i].1))
      }
    })

    for at, host in hosts {
      orders = [pairs[at], pairs[at].reversed()]
      expect orders.map(order => one_by_one(words[at], order)).has(host.listed())
    }
  })
}
