import ./letters { send, tracks_of }

// Plays up to `count` tracks, and spells them.
fn Round.play(edit self, tracks: Tracks, order: Order, count: Int) -> Text {
  var word = ""
  for _ in 0..count {
    @advance(tracks, order)
    if @playing is some(entry) { word.add(entry.song) }
  }

  word
}

// What's left for a listener in order, if the list changes once they've heard `heard`.
fn rest_after(heard: Str, unheard: Str, changed: Str) -> Text {
  var tracks = tracks_of(heard + unheard), round = Round()
  expect round.play(tracks, :ordered, heard.size) == heard
  send(edit tracks, "ann", 1, changed)
  round.play(tracks, :ordered, 20)
}

test "a listener keeps their place when tracks before it come and go" {
  expect rest_after("abc", "de", "cde") == "de"
  expect rest_after("abc", "de", "abcxde") == "xde"
  expect rest_after("aba", "cad", "bacad") == "cad"
}

test "a listener goes on from where their track was removed" {
  expect rest_after("abc", "de", "abde") == "de"
  expect rest_after("abc", "de", "abxde") == "xde"
}

test "once that removal is forgotten, they go on from the track that they heard before it" {
  var tracks = tracks_of("abcd"), round = Round()
  expect round.play(tracks, :ordered, 2) == "ab"
  send(edit tracks, "ann", 1, "xacd")
  tracks.forget_old_versions(0)
  expect round.play(tracks, :ordered, 9) == "cdx"
}

test "a listener follows their track when it's moved" {
  expect rest_after("a", "bcde", "cdeab") == "bcde"
}

test "what lands behind a listener plays after the end of the list" {
  expect rest_after("abc", "de", "xaebcd") == "dxe"
}

test "a track that was heard doesn't play again when it's moved ahead" {
  expect rest_after("abc", "de", "bcdae") == "de"
}

test "a listener follows their track when an undo moves it back" {
  var tracks = tracks_of("abcde"), round = Round()
  send(edit tracks, "bo", 1, "cabde")
  expect round.play(tracks, :ordered, 1) == "c"
  _ = tracks.undo(2, "ann")
  expect round.play(tracks, :ordered, 9) == "deab"
}

type Letter = a | b | c
type Event = next | upload(age: u8, letters: List<Letter>) | undo(age: u8)

test "however the list changes, no entry plays twice and none that survives is skipped" (
  order: Order,
  events: [Event],
) {
  var tracks = tracks_of("abacab"), round = Round(), played = Set<Int>()
  for event in events {
    match event {
      :next => {
        round.advance(tracks, order)
        if round.playing is some(entry) {
          expect played.add(entry.id) and tracks.entries().has(entry)
        }
      }
      :upload(age, letters) => {
        base = tracks.version - Int(age) % (tracks.version + 1)
        send(edit tracks, "ann", base, letters.map(letter => letter.name).join(""))
      }
      :undo(age) => _ = tracks.undo(tracks.version - Int(age) % tracks.version, "ann")
    }
  }

  for _ in 0..round.remaining(tracks) {
    round.advance(tracks, order)
    expect round.playing is some(entry) and played.add(entry.id)
  }

  expect round.play(tracks, order, 1) == ""
  expect tracks.entries().all(entry => played.has(entry.id))
}
