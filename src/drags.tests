// Helpers for tests that drag the songs of a word about.
import random
import ./letters { songs }

// The `dragged` songs went from one position to another, which gave `word`.
pub data Drag { dragged: Text, from: Size, to: Size, word: Text }

// Each drag of `count` neighboring songs to another position.
pub fn drags_of(word: Str, count: Size = 1) -> List<Drag> {
  var drags = List<Drag>()
  for from in 0..=word.size - count {
    (dragged, rest) = (word[from..from + count], word[..from] + word[from + count..])
    for to in 0..=rest.size {
      if to != from {
        drags.push(Drag { dragged, from, to, word: rest[..to] + dragged + rest[to..] })
      }
    }
  }

  drags
}

// What one or two drawn drags make of `word`.
pub fn after_drags(edit rng: random.Rng, word: Str) -> Text {
  var list = songs(word)
  for _ in 0..=rng.below(2) {
    song = list.remove(rng.below(list.size))
    list.insert(rng.below(list.size + 1), song)
  }

  list.map(song => Text(song)).join("")
}

// The songs that keep their order, in each shortest reading of a shuffle of the alphabet.
pub fn shortest_readings(word: Str) -> List<Text> {
  var readings: List<Text> = [""]
  for song in songs(word) {
    readings.append(readings.map(kept => kept + song).filter(kept => kept.bytes.is_sorted()))
  }

  most = readings.map(kept => kept.size).max()
  readings.filter(kept => kept.size == most)
}

test "each drag to another position is listed" {
  expect drags_of("abc").map(drag => drag.word) == ["bac", "bca", "bac", "acb", "cab", "acb"]
  expect drags_of("abc", 2).map(drag => drag.word) == ["cab", "bca"]
}
