// The proofs are about the logic in memory. This checks that the routes give it the right values
// and save what it returns, by running the same actions on the server and on that logic alone.
import json { Json }
import server/scenarios { power_loss, start }
import ./letters { songs, spelled, tracks_of }
import ./merge
import ./players { host_playlist, Player, with_server, word_in }
import ./report { Report }
import ./retries { Receipts, digest_of }
import ./round { Order }
import ./tracks { Tracks }

type Friend = ann | bo
type Letter = a | b | c
type Edit = insert(Letter, at: u8) | remove(at: u8) | drag(from: u8, to: u8)

type Action =
  | upload(Friend, age: u8, Edit)
  | retry(nth: u8)
  | toggle_pin(at: u8)
  | next(Friend, Order)
  | power_failure

type Actions = List<Action> where it.size <= 24

data Sent { sender: Friend, base: Int, word: Text }
data Listed is Json { id: Int, song: Text, pinned: Bool }

type Mirror {
  players: List<Player>,
  tags: Map<Int, Text>,
  tracks: Tracks,
  report: Report = Report(),
  receipts: List<Receipts> = [Receipts(), Receipts()],
  sent: List<Sent> = [],
  heard: Map<(Friend, Order), Set<Int>> = Map(),
}

fn Mirror.new(word: Str) -> Mirror {
  ann = host_playlist("ann", word)
  tags = Map.of_pairs([(1, ann.version())])
  Mirror { players: [ann, ann.invite("bo")], tags, tracks: tracks_of(word) }
}

fn edited(take list: List<Text>, change: Edit) -> Text {
  match change {
    :insert(letter, at) => list.insert(Int(at) % (list.size + 1), letter.name)
    _ if list.is_empty() => {}
    :remove(at) => _ = list.remove(Int(at) % list.size)
    :drag(from, to) => {
      song = list.remove(Int(from) % list.size)
      list.insert(Int(to) % (list.size + 1), song)
    }
  }

  list.join("")
}

fn Mirror.upload(edit self, sent: Sent) {
  Sent { sender, base, word } = sent
  upload = merge.interpret(@tracks, sender.name, base, songs(word))
  outcome = @receipts[Int(sender)].merge_once(edit @tracks, upload, digest_of(songs(word)))
  news = @report.unreported(outcome.conflicts, sender.name, base)
  @report.add(news, sender.name, base, Moment.epoch())

  // It's sent twice, and the second time has to leave the list and the report as they are.
  [first, second] = [0, 1].map(_ => @players[Int(sender)].upload(@tags[base], word)) else return
  expect first.json_at("changes")
    == json.object()
      .put("added", outcome.changes.added)
      .put("removed", outcome.changes.removed)
      .put("moved", outcome.changes.moved)
      .finish()
  expect first.int_at("conflicts.size") == outcome.conflicts.size
  expect word_in(first) == spelled(@tracks) and word_in(second) == spelled(@tracks)
  expect second.text_at("version") == first.text_at("version")
  @tags[@tracks.version] = first.text_at("version")
  @sent.push(sent)
}

fn Mirror.toggle_pin(edit self, id: Int) {
  (host, is_pinned) = (@players[0], not @tracks.pinned.has(id))
  path = "{host.path}/entries/{id}/pin"
  expect (if is_pinned { host.client.put(path, "") } else { host.client.delete(path) }).status()
    == 204
  expect @tracks.set_pinned(id, is_pinned)
}

// Returns false once the round has ended.
fn Mirror.play(edit self, listener: Friend, order: Order) -> Bool {
  edit heard = @heard.get_or_insert((listener, order), Set())
  unheard = @tracks.entries().map(entry => entry.id).filter(id => not heard.has(id))
  reply = @players[Int(listener)].next(order)
  expect reply.int_at("remaining") == max(unheard.size - 1, 0)
  if unheard.is_empty() {
    expect reply.json_at("playing") == "null"
    return false
  }

  expect unheard.has(reply.int_at("playing.id"))
  heard.add(reply.int_at("playing.id"))
}

fn Mirror.act(edit self, action: Action) {
  match action {
    :upload(sender, age, change) => {
      base = @tracks.version - Int(age) % @tracks.version
      word = edited(@tracks.songs_in(base).map(song => Text(song)), change)
      @upload(Sent { sender, base, word })
    }
    :retry(nth) => if not @sent.is_empty() { @upload(@sent[Int(nth) % @sent.size]) }
    :toggle_pin(at) => {
      entries = @tracks.entries()
      if not entries.is_empty() { @toggle_pin(entries[Int(at) % entries.size].id) }
    }
    :next(listener, order) => _ = @play(listener, order)
    :power_failure => {
      power_loss()
      start([])
    }
  }
}

fn Mirror.expect_same(self) {
  host = @players[0]
  listed = json.decode<List<Listed>>(host.client.get("{host.path}/entries").json_at("entries"))
  expect listed == @tracks.entries().map(entry => {
    Listed { id: entry.id, song: entry.song, pinned: @tracks.pinned.has(entry.id) }
  })

  expect host.report() == @report.incidents.map(it => {
    "{it.conflict.kind.name} {it.conflict.entry.song} by {it.sender}"
  })
}

test "the server does what its logic does, and each round plays each entry once" (actions: Actions)
    with scenarios {
  with_server(() => {
    var mirror = Mirror("abacb")
    for action in actions {
      mirror.act(action)
      mirror.expect_same()
    }

    for (listener, order) in mirror.heard.keys() {
      while mirror.play(listener, order) {}
    }
  })
}
