import random
import ./letters { songs }

fn listed(letters: Str) -> List<Fetched> { songs(letters).map(song => Fetched { song }) }

fn steps(before: Str, after: Str) -> List<Step> { infer(listed(before), songs(after)) }

test "additions, removals and moves are told apart" {
  expect steps("", "").is_empty() and steps("ab", "").is_empty()
  expect steps("ab", "axb") == [:keep(0), :add("x"), :keep(1)]
  expect steps("abcd", "bcda") == [:keep(1), :keep(2), :keep(3), :move(0)]
  expect steps("abcd", "dacx") == [:move(3), :keep(0), :keep(2), :add("x")]
}

test "a song's appearances are told apart by their neighbors" {
  expect steps("abaca", "abca") == [:keep(0), :keep(1), :keep(3), :keep(4)]
  expect steps("abaca", "baca") == [:keep(1), :keep(2), :keep(3), :keep(4)]
  expect steps("ba", "aba") == [:add("a"), :keep(0), :keep(1)]
  expect steps("abacd", "abcda") == [:keep(0), :keep(1), :keep(3), :keep(4), :move(2)]
}

test "of two appearances side by side, the second is the one that was added or removed" {
  expect steps("aa", "a") == [:keep(0)]
  expect steps("a", "aa") == [:keep(0), :add("a")]
}

test "a removal that could be of an entry that's already gone is read that way" {
  fetched = [Fetched { song: "a", standing: :gone }, Fetched { song: "a" }]
  expect infer(fetched, songs("a")) == [:keep(1)]
  expect infer(fetched + listed("bc"), songs("bca")) == [:keep(2), :keep(3), :move(1)]
}

test "so is one that could be of a pinned entry instead" {
  fetched = [Fetched { song: "a", standing: :gone }, Fetched { song: "a", standing: :pinned }]
  expect infer(fetched + listed("bc"), songs("bca")) == [:keep(2), :keep(3), :move(1)]
}

// The most songs that can keep their order, and the most that they can weigh, from the whole table.
fn best_kept(fetched: [Fetched], uploaded: [Song]) -> (Int, Int) {
  var above = List.filled(uploaded.size + 1, (0, 0))
  for item in fetched {
    var row: List<(Int, Int)> = [(0, 0)]
    for at, song in uploaded {
      var best = if row[at] < above[at + 1] { above[at + 1] } else { row[at] }
      paired = (above[at].0 + 1, above[at].1 + item.standing.weight)
      if song == item.song and best < paired { best = paired }
      row.push(best)
    }

    above = row
  }

  above[uploaded.size]
}

fn expect_best_reading(fetched: [Fetched], uploaded: [Song]) {
  var spelled = List<Song>(), used = Set<Size>(), kept = List<Size>(), added = Set<Text>()
  for step in infer(fetched, uploaded) {
    if step is :keep(from) { kept.push(from) }
    match step {
      :keep(from) | :move(from) => {
        expect used.add(from)
        spelled.push(fetched[from].song)
      }
      :add(song) => {
        added.add(song)
        spelled.push(song)
      }
    }
  }

  expect spelled == uploaded and kept.is_sorted()
  expect (kept.size, kept.sum(at => fetched[at].standing.weight)) == best_kept(fetched, uploaded)

  // No song is both removed and added, so it loses no more appearances than the upload lacks.
  for at, item in fetched { expect used.has(at) or not added.has(item.song) }
}

type Letter = a | b | c | d

test "any upload is explained by the fewest moves" (before: [(Letter, Standing)], after: [Letter]) {
  fetched = before.map(((letter, standing)) => Fetched { song: letter.name, standing })
  expect_best_reading(fetched, after.map(letter => Song(letter.name)))
}

test "so is one that's too different for the library's diff to be exact" {
  var rng = random.new(each(1, 2))
  variety = each(3, 40, 2_000)
  fetched = List.filled_by(900, _ => Fetched { song: "{rng.below(variety)}" })
  expect_best_reading(fetched, List.filled_by(800, _ => Song("{rng.below(variety)}")))
}
