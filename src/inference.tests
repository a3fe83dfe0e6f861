import random
import ./letters { songs }

fn listed(letters: Str) -> List<Fetched> { songs(letters).map(song => Fetched { song }) }

fn steps(before: Str, after: Str) -> List<Step> { infer(listed(before), songs(after)) }

test "additions, removals and moves are told apart" {
  expect steps("", "").is_empty() and steps("ab", "").is_empty()
  expect steps("ab", "axb") == [:keep(0), :add("x"), :keep(1)]
  expect steps("abcd", "bcda") == [:keep(1), :keep(2), :keep(3), :move(0)]
  expect steps("abcd", "dacx") == [:move(3), :keep(0), :keep(2), :add("x")]
}

test "a song's appearances are told apart by their neighbors" {
  expect steps("abaca", "abca") == [:keep(0), :keep(1), :keep(3), :keep(4)]
  expect steps("abaca", "baca") == [:keep(1), :keep(2), :keep(3), :keep(4)]
  expect steps("ba", "aba") == [:add("a"), :keep(0), :keep(1)]
  expect steps("abacd", "abcda") == [:keep(0), :keep(1), :keep(3), :keep(4), :move(2)]
}

test "of two appearances side by side, the second is the one that was added or removed" {
  expect steps("aa", "a") == [:keep(0)]
  expect steps("a", "aa") == [:keep(0), :add("a")]
}

test "a removal that could be of an entry that's already gone is read that way" {
  fetched = [Fetched { song: "a", standing: :gone }, Fetched { song: "a" }]
  expect infer(fetched, songs("a")) == [:keep(1)]
  expect infer(fetched + listed("bc"), songs("bca")) == [:keep(2), :keep(3), :move(1)]
}

test "a removal is read as of an entry that's already gone, rather than of a pinned one" {
  fetched = [Fetched { song: "a", standing: :gone }, Fetched { song: "a", standing: :pinned }]
  expect infer(fetched + listed("bc"), songs("bca")) == [:keep(2), :keep(3), :move(1)]
}

test "a track that the sender has moved is the one that's moved, even if it's pinned" {
  (a, b) = (Fetched { song: "a" }, Fetched { song: "b" })
  moved = Fetched { song: "m", standing: each(:listed, :pinned, :gone), was_moved: true }
  expect infer([moved, a], songs("am")) == [:keep(1), :move(0)]
  expect infer([a, moved], songs("ma")) == [:move(1), :keep(0)]

  // But not if that needs more moves.
  expect infer([moved, a, b], songs("mba")) == [:keep(0), :move(2), :keep(1)]
}

test "removing an entry that's already gone counts for more than moving what the sender has moved" {
  fetched = [Fetched { song: "a", standing: :gone }, Fetched { song: "a", was_moved: true }]
  expect infer(fetched, songs("a")) == [:keep(1)]
}

test "a pinned appearance isn't removed just because the sender has moved it" {
  fetched = [Fetched { song: "a" }, Fetched { song: "a", standing: :pinned, was_moved: true }]
  expect infer(fetched, songs("a")) == [:keep(1)]
}

test "the longest list can have every concern at once" {
  standings: List<Standing> = [:pinned, :listed, :gone, :gone]
  fetched = List.filled_by(10_000, at => {
    item = if at == 2 or at == 3 {
      Fetched { song: "{at}" }
    } else {
      Fetched { song: "{at % 4}", standing: standings[at % 4] }
    }

    Fetched { ..item, was_moved: true, fits: true }
  })

  uploaded = songs("0123" + "013".repeat(2_498))
  expect infer(fetched, uploaded).all(step => step is :keep(_))
}

test "an entry that the sender has removed is the missing one, even if that needs more moves" {
  fetched = listed("abc") + [Fetched { song: "a", standing: :withdrawn }]
  expect infer(fetched, songs("bca")) == [:keep(1), :keep(2), :move(0)]
  expect infer(fetched, songs("abca")) == [:keep(0), :keep(1), :keep(2), :keep(3)]
}

test "an upload that lacks fewer than its sender removed sends back those that it has in place" {
  withdrawn = [Fetched { song: "a", standing: :withdrawn }]
  fetched = withdrawn + listed("b") + withdrawn + listed("ca")
  expect infer(fetched, songs("abca")) == [:keep(0), :keep(1), :keep(3), :keep(4)]
  expect infer(fetched, songs("baca")) == [:keep(1), :keep(2), :keep(3), :keep(4)]
}

// The most songs that can keep their order, and the most that they can weigh, from the whole table.
fn best_kept(fetched: [Fetched], uploaded: [Song]) -> (Int, Score) {
  weights = weigh(fetched, uploaded)
  var above = List.filled(uploaded.size + 1, (0, Score(0)))
  for from, item in fetched {
    var row: List<(Int, Score)> = [(0, 0)]
    for at, song in uploaded {
      var best = if row[at] < above[at + 1] { above[at + 1] } else { row[at] }
      paired = (above[at].0 + 1, above[at].1 + weights[from])
      if song == item.song and item.standing is not :withdrawn and best < paired { best = paired }
      row.push(best)
    }

    above = row
  }

  above[uploaded.size]
}

fn expect_best_reading(fetched: [Fetched], uploaded: [Song]) {
  var spelled = List<Song>(), used = Set<Size>(), kept = List<Size>(), added = Set<Text>()
  for step in infer(fetched, uploaded) {
    if step is :keep(from) { kept.push(from) }
    match step {
      :keep(from) | :move(from) => {
        expect used.add(from)
        spelled.push(fetched[from].song)
      }
      :add(song) => {
        added.add(song)
        spelled.push(song)
      }
    }
  }

  expect spelled == uploaded and kept.is_sorted()

  // What the sender has removed is missing first. The reading is the best that leaves those out.
  var rest = copy fetched
  for at, item in fetched {
    if item.standing is not :withdrawn {
      expect used.has(at)
        or not used.any(it => fetched[it].song == item.song and fetched[it].standing is :withdrawn)
    } else if used.has(at) {
      rest[at].standing = :gone
    }
  }

  weights = weigh(rest, uploaded)
  expect (kept.size, kept.sum(at => weights[at])) == best_kept(rest, uploaded)

  // No song is both removed and added, so it loses no more appearances than the upload lacks.
  for at, item in fetched { expect used.has(at) or not added.has(item.song) }
}

type Letter = a | b | c | d

test "any upload is explained by the fewest moves" (
  before: [(Letter, Standing, Bool, Bool)],
  after: [Letter],
) {
  fetched = before.map(((it, standing, was_moved, fits)) => Fetched {
    song: it.name,
    standing,
    was_moved,
    fits,
  })

  expect_best_reading(fetched, after.map(letter => Song(letter.name)))
}

test "a long upload that has little in common with its version is explained by the fewest moves" {
  var rng = random.new(each(1, 2))
  variety = each(3, 40, 2_000)
  fetched = List.filled_by(900, _ => Fetched { song: "{rng.below(variety)}" })
  expect_best_reading(fetched, List.filled_by(800, _ => Song("{rng.below(variety)}")))
}

// A fetched list and an upload that are short enough to try every reading of.
data Case { fetched: List<Fetched>, uploaded: List<Song> }

fn drawn_case(edit rng: random.Rng) -> Case {
  alphabet = songs("abcdef").first_items(2 + rng.below(5))
  fetched = List.filled_by(3 + rng.below(6), _ => {
    song = alphabet[rng.below(alphabet.size)]
    Fetched { song, standing: [Standing.listed, :pinned, :gone][rng.below(3)] }
  })

  var uploaded = fetched.map(item => item.song)
  rng.shuffle(edit uploaded)
  uploaded.truncate(uploaded.size - rng.below(3))
  if rng.below(4) == 0 { uploaded.push(alphabet[0]) }
  Case { fetched, uploaded }
}

// The fetched entries that keep their order, for each reading that has the fewest moves.
fn Case.shortest_readings(self) -> List<List<Fetched>> {
  var readings: List<List<Fetched>> = [[]]
  for item in @fetched {
    longer = readings.map(kept => kept + [item]).filter(kept => @is_in_order(kept))
    readings.append(longer)
  }

  most = readings.map(kept => kept.size).max()
  readings.filter(kept => kept.size == most)
}

fn Case.is_in_order(self, kept: [Fetched]) -> Bool {
  var found = 0
  for song in @uploaded {
    if kept.get(found)?.song == song { found += 1 }
  }

  found == kept.size
}

fn still_there(items: [Fetched], song: Song) -> Int {
  items.count(item => item.song == song and item.standing is not :gone)
}

fn Case.sent(self, song: Song) -> Int { @uploaded.count(it => it == song) }

// Whether friends have removed more of the song than the upload does, but not all of it.
fn Case.is_contested(self, song: Song) -> Bool {
  0 < still_there(@fetched, song) < @sent(song) < @fetched.count(item => item.song == song)
}

// How many entries of today's list a reading removes, of other songs and of contested ones, and how
// many pins it runs into. `named` has the entries that it keeps or moves.
fn Case.harm(self, kept: [Fetched], named: [Fetched]) -> (Int, Int, Int) {
  var lost = [0, 0]
  for song in Set.of(@fetched.map(item => item.song)) {
    lost[Int(@is_contested(song))] += still_there(@fetched, song) - still_there(named, song)
  }

  pins = [@fetched[..], kept].map(items => items.count(item => item.standing is :pinned))
  (lost[0], lost[1], pins[0] - pins[1])
}

// At best, what the upload has besides the kept entries are moves of entries that are still there.
fn Case.least_harm(self, kept: [Fetched]) -> (Int, Int, Int) {
  var named = copy kept
  for song in @uploaded {
    if named.count(item => item.song == song) < @sent(song)
        and still_there(named, song) < still_there(@fetched, song) {
      named.push(Fetched { song })
    }
  }

  @harm(kept, named)
}

test "no equally short reading would remove fewer tracks, or run into fewer pins" (seed: u64) {
  var rng = random.new(seed)
  for _ in 0..50 {
    case = drawn_case(edit rng)
    var kept = List<Fetched>(), named = List<Fetched>()
    for step in infer(case.fetched, case.uploaded) {
      if step is :keep(from) { kept.push(case.fetched[from]) }
      if step is :keep(from) | :move(from) { named.push(case.fetched[from]) }
    }

    harm = case.harm(kept, named)
    least = case.shortest_readings().map(other => case.least_harm(other)).sorted()[0]

    // Weighing contested songs against each other, or against pins, would take a search like this.
    contested = Set.of(case.uploaded).count(song => case.is_contested(song))
    expect harm.0 == least.0
    if contested <= 1 { expect harm.1 == least.1 }
    if contested == 0 { expect harm.2 == least.2 }
  }
}

// A song that the upload lacks would take a search too, so these lists lack none.
test "no equally short reading moves more of what the sender has moved, or then fewer pins" (
  seed: u64,
) {
  var rng = random.new(seed)
  for _ in 0..50 {
    fetched = drawn_case(edit rng).fetched
      .map(it => Fetched { ..it, was_moved: rng.below(2) == 0, fits: rng.below(2) == 0 })
    var uploaded = fetched.map(item => item.song)
    rng.shuffle(edit uploaded)
    kept = infer(fetched, uploaded)
      .filter_map(it => if it is :keep(from) { fetched[from] } else { none })
    expect misfit(kept) == Case { fetched, uploaded }.shortest_readings().map(misfit).sorted()[0]
  }
}

fn misfit(kept: [Fetched]) -> (Int, Int) {
  (kept.count(item => item.was_moved), -kept.count(item => item.standing is :pinned))
}
