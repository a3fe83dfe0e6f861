// Works out what a player did, from the list that it fetched and the list that it uploaded.
//
// As many appearances as possible keep their order. Of the rest, a song that left one place and
// turned up in another was moved, and only what's left over was added or removed. But where the
// upload lacks a song, the appearances that its sender has removed already are the missing ones.
import ./pairing

pub type Song = Text where 1 <= it.size <= 200

// What has become of a fetched entry since. It's `withdrawn` if one of the sender's uploads removed
// it, and `gone` if another change did.
pub type Standing = listed | pinned | gone | withdrawn

// `if_sent_back` is what a withdrawn entry counts as if the upload has it after all. That's `gone`,
// unless an undo has restored it. An entry `was_moved` if the sender has moved it since, and it
// `fits` if keeping it lets those moves stand as they were made.
pub data Fetched {
  song: Song,
  standing: Standing = :listed,
  if_sent_back: Standing = :gone,
  was_moved: Bool = false,
  fits: Bool = false,
}

// Where one item of the uploaded list came from. The numbers are positions in the fetched list, and
// a position that no step names was removed.
pub type Step = keep(Size) | move(Size) | add(Song)

// Whether one of the steps keeps or moves the fetched song at this position.
pub spec fn names(steps: [Step], position: Int) -> Bool {
  any step in steps { step is :keep(from) | :move(from) and from == position }
}

// Each step stands for the uploaded song at its position.
pub spec fn spells(steps: [Step], fetched: [Song], uploaded: [Song]) -> Bool {
  steps.size == uploaded.size and every at, step in steps {
    match step {
      :keep(from) | :move(from) => from < fetched.size and fetched[from] == uploaded[at]
      :add(song) => song == uploaded[at]
    }
  }
}

// No two steps name the same appearance, and those that are kept are in their old order.
pub spec fn is_orderly(steps: [Step]) -> Bool {
  every j in 0..steps.size {
    every i in 0..j {
      if steps[i] is :keep(a) | :move(a) and steps[j] is :keep(b) | :move(b) {
        a != b and (if steps[i] is :keep(_) and steps[j] is :keep(_) { a < b })
      }
    }
  }
}

// No song is both removed and added.
pub spec fn is_thrifty(steps: [Step], fetched: [Song]) -> Bool {
  every at, song in fetched { names(steps, at) or not steps.has(:add(song)) }
}

// Returns a step for each uploaded song, with the fewest moves that can explain the upload once its
// withdrawn entries are accounted for.
pub fn infer(fetched: [Fetched], uploaded: [Song]) -> List<Step> {
  claim spells(result, fetched.map(item => item.song), uploaded)
  claim is_orderly(result)
  claim is_thrifty(result, fetched.map(item => item.song))

  if fetched.all(item => item.standing is not :withdrawn) {
    return shortest_reading(fetched, uploaded)
  }

  shortest_reading(limit_withdrawn(fetched, uploaded), uploaded)
}

// If a song has several moves and additions, any of them could stand for any of its appearances
// that aren't kept. This puts as many as it can at the positions where they're `wanted`.
pub fn prefer_at(wanted: Map<Size, Step>, steps: [Step], uploaded: [Song]) -> List<Step> {
  claim every fetched: [Song] {
    if spells(steps, fetched, uploaded) { spells(result, fetched, uploaded) }
  }

  claim every step: Step { result.has(step) == steps.has(step) }
  claim if is_orderly(steps) { is_orderly(result) }

  // Where each step is, or has been, without being wanted there.
  var elsewhere = Map<Step, Deque<Size>>()
  for at, step in steps {
    if wanted.get(at) != step { elsewhere.get_or_insert(step, Deque()).push_back(at) }
  }

  var swapped = copy steps
  for at, step in wanted {
    while swapped[at] != step
        and edit elsewhere.get(step) is some(others)
        and others.pop_front() is some(other) {
      if swapped[other] != step or wanted.get(other) == step { continue }
      if uploaded[other] != uploaded[at] or step is :keep(_) or swapped[at] is :keep(_) {
        panic("only the moves and additions of one song change places")
      }

      swapped.swap(at, other)
      elsewhere.get_or_insert(swapped[other], Deque()).push_back(other)
    }
  }

  swapped
}

// Leaves no more of a song's entries withdrawn than the upload lacks. The upload sends the others
// back.
fn limit_withdrawn(fetched: [Fetched], uploaded: [Song]) -> List<Fetched> {
  claim result.map(item => item.song) == fetched.map(item => item.song)

  tallies = tallies_of(fetched, uploaded)
  var limited = copy fetched, undecided = List<Size>()
  for at, item in fetched {
    tally = tallies[item.song]
    if item.standing is :withdrawn and tally.withdrawn > tally.lacking() {
      limited[at].standing = item.if_sent_back
      if tally.lacking() > 0 { undecided.push(at) }
    }
  }

  if undecided.is_empty() { return limited }

  // The missing ones are first those that the upload has no place for anyway, and of those the
  // ones that are still gone.
  kept = Set.of(align(limited, uploaded).filter_map(from => from))
  var missing = Map<Text, Int>()
  for at in undecided.sorted_by(at => (kept.has(at), fetched[at].if_sent_back is not :gone)) {
    song = fetched[at].song
    missing.increment(song)
    if missing[song] <= tallies[song].lacking() { limited[at].standing = :withdrawn }
  }

  limited
}

// It keeps no withdrawn entry, and only moves one if its song has no other to spare.
fn shortest_reading(fetched: [Fetched], uploaded: [Song]) -> List<Step> {
  claim spells(result, fetched.map(item => item.song), uploaded)
  claim is_orderly(result)
  claim is_thrifty(result, fetched.map(item => item.song))

  kept = align(fetched, uploaded)
  kept_positions = Set.of(kept.filter_map(from => from))
  prove every from: Size { kept_positions.has(from) == kept.has(from) }
  var spare = spare_positions(fetched, kept_positions)
  var steps = List<Step>()
  for at, song in uploaded {
    invariant steps.size == at
    invariant every i, step in steps {
      match step {
        :keep(from) => kept[i] == from
        :move(from) => kept[i] is none
          and not kept_positions.has(from)
          and from < fetched.size
          and fetched[from].song == uploaded[i]
        :add(added) => kept[i] is none and added == uploaded[i] and queue(spare, added).size == 0
      }
    }

    invariant every j in 0..steps.size {
      every i in 0..j {
        if steps[i] is :move(_) { steps[i] != steps[j] }
      }
    }

    invariant every other: Text {
      every from: Size {
        queue(spare, other).count_of(from)
          == Int(is_spare(fetched, kept_positions, other, from) and not steps.has(:move(from)))
      }
    }

    if kept[at] is some(from) {
      steps.push(:keep(from))
    } else if edit spare.get(song) is some(positions) and positions.pop_front() is some(from) {
      steps.push(:move(from))
    } else {
      steps.push(:add(song))
    }
  }

  steps
}

spec fn queue(spare: Map<Text, Deque<Size>>, song: Str) -> [Size] {
  if spare.get(song) is some(positions) { positions.items() } else { [] }
}

spec fn is_spare(fetched: [Fetched], kept: Set<Size>, song: Str, at: Size) -> Bool {
  at < fetched.size and fetched[at].song == song and not kept.has(at)
}

const pass_count = 7

// If some of a song's appearances were moved and others removed, those that were moved are taken in
// this order.
pub table move_rank(standing: Standing, was_moved: Bool) -> Int {
  :listed    | true  => 0
  :pinned    | true  => 1
  :listed    | false => 2
  :pinned    | false => 3
  :gone      | true  => 4
  :gone      | false => 5
  :withdrawn | _     => 6
}

fn Fetched.pass(self) -> Int { move_rank(@standing, @was_moved) }

// Each song's appearances that didn't keep their order, by their pass.
fn spare_positions(fetched: [Fetched], kept: Set<Size>) -> Map<Text, Deque<Size>> {
  claim every song: Text {
    every from: Size {
      queue(result, song).count_of(from) == Int(is_spare(fetched, kept, song, from))
    }
  }

  var spare = Map<Text, Deque<Size>>()
  for pass in 0..pass_count {
    for at, item in fetched {
      invariant every song: Text {
        every from: Size {
          queue(spare, song).count_of(from) == Int(
            is_spare(fetched, kept, song, from)
              and fetched[from].pass() < (if from < at { pass + 1 } else { pass })
          )
        }
      }

      if not kept.has(at) and item.pass() == pass {
        spare.get_or_insert(item.song, Deque()).push_back(at)
      }
    }
  }

  spare
}

// For each uploaded song, returns its position in `fetched` if it's in the heaviest of the two
// lists' longest common subsequences. Withdrawn entries are left out.
fn align(fetched: [Fetched], uploaded: [Song]) -> List<Size?> {
  claim result.size == uploaded.size
  claim every at, item in result {
    if item is some(from) { from < fetched.size and fetched[from].song == uploaded[at] }
  }

  claim every j in 0..result.size {
    every i in 0..j {
      if result[i] is some(a) and result[j] is some(b) { a < b }
    }
  }

  band = fill_band(fetched, uploaded)
  var kept: List<Size?> = List.filled(uploaded.size, none)
  var row = fetched.size - 1, column = uploaded.size - 1
  while row >= 0 and column >= 0 {
    invariant every at, item in kept {
      if item is some(from) { at > column and from > row }
    }

    match band.choice(row, column) {
      :skip_fetched => row -= 1
      :skip_uploaded => column -= 1
      :pair => {
        // With this check, nothing that's claimed of a reading rests on the table.
        if fetched[row].song != uploaded[column] { panic("only equal songs are paired") }
        kept[column] = row
        row -= 1
        column -= 1
      }
    }
  }

  kept
}

// How often a song is in the upload, and what has become of its fetched entries.
data Tally { uploaded: Int = 0, still_there: Int = 0, gone: Int = 0, withdrawn: Int = 0 }

fn Tally.lacking(self) -> Int { @still_there + @gone + @withdrawn - @uploaded }

fn tallies_of(fetched: [Fetched], uploaded: [Song]) -> Map<Text, Tally> {
  var tallies = Map<Text, Tally>()
  for song in uploaded { tallies.get_or_insert(song, Tally {}).uploaded += 1 }
  for item in fetched {
    edit tally = tallies.get_or_insert(item.song, Tally {})
    match item.standing {
      :listed | :pinned => tally.still_there += 1
      :gone => tally.gone += 1
      :withdrawn => tally.withdrawn += 1
    }
  }

  tallies
}

// What may follow from keeping a fetched entry in its place, from what matters least. To keep one
// that's gone can mean removing another appearance of its song instead.
type Concern = fits | spares_a_pin | forgets_a_move | may_cost_a_track | will_cost_a_track

fn Concern.applies_to(self, item: Fetched, tally: Tally) -> Bool {
  is_costly = item.standing is :gone and tally.still_there > 0 and tally.lacking() > tally.withdrawn
  match self {
    :fits => item.fits
    :spares_a_pin => item.standing is :pinned

    // Where the upload lacks a song, not keeping a pinned entry may remove it instead of moving it.
    :forgets_a_move =>
      item.was_moved and not (item.standing is :pinned and tally.lacking() > tally.withdrawn)
    :may_cost_a_track => is_costly and tally.uploaded > tally.still_there
    :will_cost_a_track => is_costly and tally.uploaded <= tally.still_there
  }
}

// In the longest list, a reading's score can pass 2^63.
type Score = i128

// What it's worth to keep each fetched entry in its place, where readings need equally few moves.
// Each concern counts for more than all the lesser ones together.
fn weigh(fetched: [Fetched], uploaded: [Song]) -> List<Score> {
  tallies = tallies_of(fetched, uploaded)
  var weights = List.filled(fetched.size, Score(0))
  for concern in Concern.all {
    worth = outweighing(weights)
    for at, item in fetched {
      if concern.applies_to(item, tallies[item.song]) {
        weights[at] += if concern is :fits | :spares_a_pin { worth } else { -worth }
      }
    }
  }

  weights
}

fn outweighing(weights: [Score]) -> Score { weights.sum(weight => weight.abs()) + 1 }

type Choice = skip_fetched | skip_uploaded | pair

// The usual table for a longest common subsequence, with a row for each fetched song and a column
// for each uploaded one. It only has the cells from `behind` columns before the diagonal to `ahead`
// columns after it. A complete reshuffle needs them all, so four are packed into each byte.
type Band { behind: Size, ahead: Size, cells: List<u8> }

// The best alignment keeps `same` songs and skips the rest, so a small edit of a long list only
// needs a narrow band.
fn Band.new(fetched: [Fetched], uploaded: [Song], same: Size) -> Band {
  (behind, ahead) = (fetched.size - same, uploaded.size - same)
  cell_count = fetched.size * (behind + ahead + 1)
  Band { behind, ahead, cells: List.filled(cell_count.ceil_div(4), u8(0)) }
}

fn Band.width(self) -> Int { @behind + @ahead + 1 }

fn Band.diagonal(self, row: Int, column: Int) -> Int { column - row + @behind }

fn Band.choice(self, row: Int, column: Int) -> Choice {
  cell: Size = row * @width() + @diagonal(row, column)
  Choice.all[(@cells[cell / 4] >> (cell % 4 * 2)) & 3]
}

fn Band.choose(edit self, row: Int, column: Int, choice: Choice) {
  cell: Size = row * @width() + @diagonal(row, column)
  @cells[cell / 4] |= u8(Int(choice)) << (cell % 4 * 2)
}

// The score of a column that the band hasn't reached.
const outside: Score = -1

// A cell is as good as the one above it, and so skips its fetched song, unless a pair in its own
// row does better. So only those cells are visited.
fn fill_band(fetched: [Fetched], uploaded: [Song]) -> Band {
  // Songs are compared by number, and a withdrawn entry matches none.
  var numbers = Map<Text, Int>()
  across = uploaded.map(song => numbers.get_or_insert(song, numbers.size))
  down = fetched.map(item => if item.standing is :withdrawn {
    -1
  } else {
    numbers.get(item.song) else -1
  })

  columns = List.filled_by(across.size, at => at).group_by(at => across[at])

  // Every longest subsequence lies between these two, so no pair outside them need be tried.
  (left, right) = (pairing.edge(down, across), pairing.edge(across, down))
  var band = Band(fetched, uploaded, left.size)

  // One more pair is worth more than all the weights together.
  weights = weigh(fetched, uploaded)
  pair_score = outweighing(weights)

  // The best score so far for each number of uploaded songs.
  var scores =
    List.filled_by(uploaded.size + 1, count => if count <= band.ahead { Score(0) } else { outside })
  for row, number in down {
    end = min(row + band.ahead + 1, uploaded.size)
    if columns.get(number) is some(all)
        and left.get(left.partition_point(pair => pair.0 < row)) is some((_, first))
        and right.get(right.partition_point(pair => pair.1 <= row) - 1) is some((last, _))
        and first <= last {
      matches = all[all.partition_point(at => at < first)..all.partition_point(at => at <= last)]
      gain = pair_score + weights[row]
      for nth, column in reverse matches {
        // Of two pairs that are as good, the earlier is taken.
        if nth > 0 and scores[matches[nth - 1]] == scores[column] { continue }

        score = scores[column] + gain
        for at in column..end {
          if scores[at + 1] >= score { break }
          scores[at + 1] = score
          band.choose(row, at, if at == column { :pair } else { :skip_uploaded })
        }
      }
    }

    if scores[end] == outside {
      scores[end] = scores[end - 1]
      band.choose(row, end - 1, :skip_uploaded)
    }
  }

  band
}
