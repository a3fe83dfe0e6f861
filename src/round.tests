import ./letters { send, tracks_of }

// Plays up to `count` tracks, and spells them.
fn Round.play(edit self, tracks: Tracks, order: Order, count: Int) -> Text {
  var word = ""
  for _ in 0..count {
    @advance(tracks, order)
    if @playing is some(entry) { word.add(entry.song) }
  }

  word
}

// What's left for a listener in order, if the list changes once they've heard `heard`.
fn rest_after(heard: Str, unheard: Str, changed: Str) -> Text {
  var tracks = tracks_of(heard + unheard), round = Round()
  expect round.play(tracks, :ordered, heard.size) == heard
  send(edit tracks, "ann", 1, changed)
  round.play(tracks, :ordered, 20)
}

test "a listener keeps their place when tracks before it come and go" {
  expect rest_after("abc", "de", "cde") == "de"
  expect rest_after("abc", "de", "abcxde") == "xde"
  expect rest_after("aba", "cad", "bacad") == "cad"
}

test "a listener goes on from where their track was removed" {
  expect rest_after("abc", "de", "abde") == "de"
  expect rest_after("abc", "de", "abxde") == "xde"
}

test "once their track's removal is forgotten, a listener goes on from the one heard before it" {
  var tracks = tracks_of("abcd"), round = Round()
  expect round.play(tracks, :ordered, 2) == "ab"
  send(edit tracks, "ann", 1, "xacd")
  tracks.forget_old_versions(0)
  expect round.play(tracks, :ordered, 9) == "cdx"
}

test "a listener follows their track when it's moved" {
  expect rest_after("a", "bcde", "cdeab") == "bcde"
}

test "what lands behind a listener plays after the end of the list" {
  expect rest_after("abc", "de", "xaebcd") == "dxe"
}

test "a track that was heard doesn't play again when it's moved ahead" {
  expect rest_after("abc", "de", "bcdae") == "de"
}

test "a listener follows their track when an undo moves it back" {
  var tracks = tracks_of("abcde"), round = Round()
  send(edit tracks, "bo", 1, "cabde")
  expect round.play(tracks, :ordered, 1) == "c"
  _ = tracks.undo(2, "ann")
  expect round.play(tracks, :ordered, 9) == "deab"
}

test "in order, a listener goes on from their pick, and then goes back for what it passed" {
  tracks = tracks_of("abcdef")
  var round = Round()
  expect round.play(tracks, :ordered, 1) == "a" and round.set_pick(tracks, 5)
  expect round.play(tracks, :ordered, 2) == "ef" and round.set_pick(tracks, 3)
  expect round.play(tracks, :ordered, 9) == "cdb"
}

test "an entry that has played can't be picked, but another appearance of its song can" {
  (tracks, order) = (tracks_of("aba"), each(Order.all))
  var round = Round()
  expect round.set_pick(tracks, 3) and round.play(tracks, order, 1) == "a"
  expect round.set_pick(tracks, 1) and not round.set_pick(tracks, 3)
  round.advance(tracks, order)
  expect round.playing?.id == 1 and round.play(tracks, order, 9) == "b"
}

test "a pick isn't of a song, so adding that again doesn't bring it back" {
  var tracks = tracks_of("abc"), round = Round()
  expect round.set_pick(tracks, 3)
  send(edit tracks, "ann", 1, "ab")
  send(edit tracks, "ann", 2, "abc")
  if each(false, true) { tracks.forget_old_versions(0) }
  expect round.pick(tracks) is none and round.play(tracks, :ordered, 9) == "abc"
}

test "a pick that's out of the list is dropped even if there's nothing to play" {
  var tracks = tracks_of("a"), round = Round()
  expect round.set_pick(tracks, 1)
  send(edit tracks, "ann", 1, "")
  expect round.play(tracks, each(Order.all), 1) == ""
  _ = tracks.undo(2, "ann")
  expect round.pick(tracks) is none and round.remaining(tracks) == 1
}

type Letter = a | b | c

type Event =
  | next
  | upload(age: u8, letters: List<Letter>)
  | undo(age: u8)
  | pick(id: u8)
  | clear_pick

test "whatever is changed or picked, no entry plays twice and none that survives is skipped" (
  order: Order,
  events: [Event],
) {
  var tracks = tracks_of("abacab"), round = Round(), played = Set<Int>()
  var picked: Int? = none
  for event in events {
    match event {
      :next => {
        shown = round.pick(tracks)
        round.advance(tracks, order)
        expect shown is none or round.playing == shown
        picked = none
        if round.playing is some(entry) {
          expect played.add(entry.id) and tracks.entries().has(entry)
        }
      }
      :upload(age, letters) => {
        base = tracks.version - Int(age) % (tracks.version + 1)
        send(edit tracks, "ann", base, letters.map(letter => letter.name).join(""))
      }
      :undo(age) => _ = tracks.undo(tracks.version - Int(age) % tracks.version, "ann")
      :pick(drawn) => {
        id = Int(drawn) % 12
        can_play = tracks.entries().any(entry => entry.id == id) and not played.has(id)
        expect round.set_pick(tracks, id) == can_play
        if can_play { picked = id }
      }
      :clear_pick => {
        round.clear_pick()
        picked = none
      }
    }

    expect round.pick(tracks) == tracks.entries().first_where(entry => entry.id == picked)
  }

  for _ in 0..round.remaining(tracks) {
    round.advance(tracks, order)
    expect round.playing is some(entry) and played.add(entry.id)
  }

  expect round.play(tracks, order, 1) == ""
  expect tracks.entries().all(entry => played.has(entry.id))
}
