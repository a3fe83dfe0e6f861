// Matches an upload's steps with what has been done since its version.
part of merge

// For each step that needs nothing done, returns the index of the slot that stands for it. Those
// are the steps that keep an entry, and those that repeat what was done since the sender's version.
fn find_anchors(tracks: Tracks, seen: [Size], upload: Upload) -> List<Size?> {
  claim are_anchors(result, tracks, seen, upload)

  (positions, left) = (positions_by_id(tracks, seen), departures(tracks, upload.base))
  var anchors: List<Size?> = List.filled(upload.steps.size, none)
  for position, step in upload.steps {
    if step is :keep(from) { anchors[position] = seen[from] }
  }

  for gap in gaps_between(anchors, tracks.slots.size) {
    var done = List<Step>(), done_at = List<Size>()
    for at in gap.first_slot..gap.end_slot {
      invariant done.size == done_at.size
      invariant every i, step in done {
        stands_for(done_at[i], step, tracks, seen, upload) and step is not :keep(_)
      }

      if repeatable_step(tracks.slots[at], upload, positions, left) is some(step) {
        done.push(step)
        done_at.push(at)
      }
    }

    for (earlier, step) in pairing.longest(done, upload.steps[gap.first_step..gap.end_step]) {
      position = gap.first_step + step
      if done[earlier] != upload.steps[position] { panic("only equal steps are paired") }
      anchors[position] = done_at[earlier]
    }
  }

  anchors
}

// The ids of the entries that a step would move or add to where they are today.
fn repeated_ids(tracks: Tracks, anchors: [Size?], base: Int) -> Set<Int> {
  Set.of(anchors.filter_map(anchor => {
    slot = tracks.slots[try anchor]
    if slot.is_current() and slot.filled.version > base { slot.entry.id } else { none }
  }))
}

fn positions_by_id(tracks: Tracks, seen: [Size]) -> Map<Int, Size> {
  claim every id, from in result {
    from < seen.size and seen[from] < tracks.slots.size and tracks.slots[seen[from]].entry.id == id
  }

  var positions = Map<Int, Size>()
  for from, at in seen { positions[tracks.slots[at].entry.id] = from }
  positions
}

// The id and the version of each time that an entry has left a slot since the version `base`.
fn departures(tracks: Tracks, base: Int) -> Set<(Int, Int)> {
  var left = Set<(Int, Int)>()
  for slot in tracks.slots {
    if slot.vacated is some(stamp) and stamp.version > base {
      left.add((slot.entry.id, stamp.version))
    }
  }

  left
}

// A run of additions and moves, and the slots between the kept entries on either side of it.
data Gap { first_step: Size, end_step: Size, first_slot: Size, end_slot: Size }

fn gaps_between(kept: [Size?], slot_count: Size) -> List<Gap> {
  var gaps = List<Gap>(), first_step = 0, first_slot = 0
  for end_step in 0..=kept.size {
    end_slot = if end_step == kept.size { slot_count } else { kept[end_step] else continue }
    if first_step < end_step {
      gaps.push(Gap { first_step, end_step, first_slot, end_slot })
    }

    (first_step, first_slot) = (end_step + 1, end_slot + 1)
  }

  gaps
}

// The step by which this upload would only fill the slot again, if there's one. That's a move that
// a friend has made too, or anything that the sender did, as when their player missed the reply and
// tries again. Their own step counts even if it has been undone since, so a retry doesn't redo it.
fn repeatable_step(
  slot: Slot,
  upload: Upload,
  positions: Map<Int, Size>,
  left: Set<(Int, Int)>,
) -> Step? {
  if slot.filled.version <= upload.base { return none }

  is_own = slot.filled.by == upload.sender
  was_moved_here = left.has((slot.entry.id, slot.filled.version))
  match positions.get(slot.entry.id) {
    some(from) if is_own or slot.is_current() => :move(from)
    none if is_own and not was_moved_here => :add(slot.entry.song)
    else => none
  }
}
