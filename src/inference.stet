// Works out what a player did, from the list that it fetched and the list that it uploaded.
//
// As many appearances as possible keep their order. Of the rest, a song that left one place and
// turned up in another was moved, and only what's left over was added or removed. But where the
// upload lacks a song, the appearances that its sender has removed already are the missing ones.
part preferences

import ./alignment { Score }

pub type Song = Text where 1 <= it.size <= 200

// What has become of a fetched entry since. It's `withdrawn` if one of the sender's uploads removed
// it, and `gone` if another change did.
pub type Standing = listed | pinned | gone | withdrawn

// `if_sent_back` is what a withdrawn entry counts as if the upload has it after all. That's `gone`,
// unless an undo has restored it. An entry `was_moved` if the sender has moved it since, and it
// `fits` if keeping it lets those moves stand as they were made.
pub data Fetched {
  song: Song,
  standing: Standing = :listed,
  if_sent_back: Standing = :gone,
  was_moved: Bool = false,
  fits: Bool = false,
}

// Where one item of the uploaded list came from. The numbers are positions in the fetched list, and
// a position that no step names was removed.
pub type Step = keep(Size) | move(Size) | add(Song)

// Whether one of the steps keeps or moves the fetched song at this position.
pub spec fn names(steps: [Step], position: Int) -> Bool {
  any step in steps { step is :keep(from) | :move(from) and from == position }
}

// Each step stands for the uploaded song at its position.
pub spec fn spells(steps: [Step], fetched: [Song], uploaded: [Song]) -> Bool {
  steps.size == uploaded.size and every at, step in steps {
    match step {
      :keep(from) | :move(from) => from < fetched.size and fetched[from] == uploaded[at]
      :add(song) => song == uploaded[at]
    }
  }
}

// No two steps name the same appearance, and those that are kept are in their old order.
pub spec fn is_orderly(steps: [Step]) -> Bool {
  every j in 0..steps.size {
    every i in 0..j {
      if steps[i] is :keep(a) | :move(a) and steps[j] is :keep(b) | :move(b) {
        a != b and (if steps[i] is :keep(_) and steps[j] is :keep(_) { a < b })
      }
    }
  }
}

// No song is both removed and added.
pub spec fn is_thrifty(steps: [Step], fetched: [Song]) -> Bool {
  every at, song in fetched { names(steps, at) or not steps.has(:add(song)) }
}

// Returns a step for each uploaded song, with the fewest moves that can explain the upload once its
// withdrawn entries are accounted for.
pub fn infer(fetched: [Fetched], uploaded: [Song]) -> List<Step> {
  claim spells(result, fetched.map(item => item.song), uploaded)
  claim is_orderly(result)
  claim is_thrifty(result, fetched.map(item => item.song))

  if fetched.all(item => item.standing is not :withdrawn) {
    return shortest_reading(fetched, uploaded)
  }

  shortest_reading(limit_withdrawn(fetched, uploaded), uploaded)
}

// If a song has several moves and additions, any of them could stand for any of its appearances
// that aren't kept. This puts as many as it can at the positions where they're `wanted`.
pub fn prefer_at(wanted: Map<Size, Step>, steps: [Step], uploaded: [Song]) -> List<Step> {
  claim every fetched: [Song] {
    if spells(steps, fetched, uploaded) { spells(result, fetched, uploaded) }
  }

  claim every step: Step { result.has(step) == steps.has(step) }
  claim if is_orderly(steps) { is_orderly(result) }

  // Where each step is, or has been, without being wanted there.
  var elsewhere = Map<Step, Deque<Size>>()
  for at, step in steps {
    if wanted.get(at) != step { elsewhere.get_or_insert(step, Deque()).push_back(at) }
  }

  var swapped = copy steps
  for at, step in wanted {
    while swapped[at] != step
        and edit elsewhere.get(step) is some(others)
        and others.pop_front() is some(other) {
      if swapped[other] != step or wanted.get(other) == step { continue }
      if uploaded[other] != uploaded[at] or step is :keep(_) or swapped[at] is :keep(_) {
        panic("only the moves and additions of one song change places")
      }

      swapped.swap(at, other)
      elsewhere.get_or_insert(swapped[other], Deque()).push_back(other)
    }
  }

  swapped
}

// Leaves no more of a song's entries withdrawn than the upload lacks. The upload sends the others
// back.
fn limit_withdrawn(fetched: [Fetched], uploaded: [Song]) -> List<Fetched> {
  claim result.map(item => item.song) == fetched.map(item => item.song)

  tallies = tallies_of(fetched, uploaded)
  var limited = copy fetched, undecided = List<Size>()
  for at, item in fetched {
    tally = tallies[item.song]
    if item.standing is :withdrawn and tally.withdrawn > tally.lacking() {
      limited[at].standing = item.if_sent_back
      if tally.lacking() > 0 { undecided.push(at) }
    }
  }

  if undecided.is_empty() { return limited }

  // The missing ones are first those that the upload has no place for anyway, and of those the
  // ones that are still gone.
  kept = Set.of(align(limited, uploaded).filter_map(from => from))
  var missing = Map<Text, Int>()
  for at in undecided.sorted_by(at => (kept.has(at), fetched[at].if_sent_back is not :gone)) {
    song = fetched[at].song
    missing.increment(song)
    if missing[song] <= tallies[song].lacking() { limited[at].standing = :withdrawn }
  }

  limited
}

// It keeps no withdrawn entry, and only moves one if its song has no other to spare.
fn shortest_reading(fetched: [Fetched], uploaded: [Song]) -> List<Step> {
  claim spells(result, fetched.map(item => item.song), uploaded)
  claim is_orderly(result)
  claim is_thrifty(result, fetched.map(item => item.song))

  kept = align(fetched, uploaded)
  kept_positions = Set.of(kept.filter_map(from => from))
  prove every from: Size { kept_positions.has(from) == kept.has(from) }
  var spare = spare_positions(fetched, kept_positions)
  var steps = List<Step>()
  for at, song in uploaded {
    invariant steps.size == at
    invariant every i, step in steps {
      match step {
        :keep(from) => kept[i] == from
        :move(from) => kept[i] is none
          and not kept_positions.has(from)
          and from < fetched.size
          and fetched[from].song == uploaded[i]
        :add(added) => kept[i] is none and added == uploaded[i] and queue(spare, added).size == 0
      }
    }

    invariant every j in 0..steps.size {
      every i in 0..j {
        if steps[i] is :move(_) { steps[i] != steps[j] }
      }
    }

    invariant every other: Text {
      every from: Size {
        queue(spare, other).count_of(from)
          == Int(is_spare(fetched, kept_positions, other, from) and not steps.has(:move(from)))
      }
    }

    if kept[at] is some(from) {
      steps.push(:keep(from))
    } else if edit spare.get(song) is some(positions) and positions.pop_front() is some(from) {
      steps.push(:move(from))
    } else {
      steps.push(:add(song))
    }
  }

  steps
}

spec fn queue(spare: Map<Text, Deque<Size>>, song: Str) -> [Size] {
  if spare.get(song) is some(positions) { positions.items() } else { [] }
}

spec fn is_spare(fetched: [Fetched], kept: Set<Size>, song: Str, at: Size) -> Bool {
  at < fetched.size and fetched[at].song == song and not kept.has(at)
}

// Each song's appearances that didn't keep their order, by their rank.
fn spare_positions(fetched: [Fetched], kept: Set<Size>) -> Map<Text, Deque<Size>> {
  claim every song: Text {
    every from: Size {
      queue(result, song).count_of(from) == Int(is_spare(fetched, kept, song, from))
    }
  }

  var spare = Map<Text, Deque<Size>>()
  for rank in 0..rank_count {
    for at, item in fetched {
      invariant every song: Text {
        every from: Size {
          queue(spare, song).count_of(from) == Int(
            is_spare(fetched, kept, song, from)
              and fetched[from].rank() < (if from < at { rank + 1 } else { rank })
          )
        }
      }

      if not kept.has(at) and item.rank() == rank {
        spare.get_or_insert(item.song, Deque()).push_back(at)
      }
    }
  }

  spare
}

// For each uploaded song, returns its position in `fetched` if it's in the heaviest of the two
// lists' longest common subsequences. Withdrawn entries are left out.
fn align(fetched: [Fetched], uploaded: [Song]) -> List<Size?> {
  claim result.size == uploaded.size
  claim every at, item in result {
    if item is some(from) { from < fetched.size and fetched[from].song == uploaded[at] }
  }

  claim every j in 0..result.size {
    every i in 0..j {
      if result[i] is some(a) and result[j] is some(b) { a < b }
    }
  }

  songs = fetched.map(item => if item.standing is :withdrawn { none } else { some(item.song[..]) })
  alignment.heaviest(songs, uploaded, weigh(fetched, uploaded))
}
