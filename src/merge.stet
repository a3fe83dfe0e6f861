// Applies what a player did to the version that it fetched to today's list.
import diff
import ./conflicts { Conflict }
import ./inference { Fetched, Song, Standing, Step }
import ./tracks { Changes, Entry, Plan, Slot, Spot, Tracks, was_filled }

// A version can be uploaded until more than this many entries have been moved or removed since.
const max_history = 20_000

// `sender` is a member's id, and `steps` say what they did to the version `base`.
pub data Upload { sender: Text, base: Int, steps: List<Step> }

// This is the slow part of an upload. A version never changes, so the result is still good if other
// uploads are merged before it is.
pub fn interpret(tracks: Tracks, sender: Str, base: Int, songs: [Song]) -> Upload {
  require tracks.has_version(base)

  listed = Set.of(tracks.entries().map(entry => entry.id))
  fetched = tracks.slots.filter(slot => slot.is_in(base)).map(slot => {
    id = slot.entry.id
    standing: Standing = if tracks.pinned.has(id) {
      :pinned
    } else if listed.has(id) {
      :listed
    } else {
      :gone
    }

    Fetched { song: slot.entry.song, standing }
  })

  Upload { sender, base, steps: inference.infer(fetched, songs) }
}

spec fn was_seen(tracks: Tracks, version: Int, id: Int) -> Bool {
  any slot in tracks.slots { slot.entry.id == id and was_filled(slot, version) }
}

spec fn was_sent(tracks: Tracks, upload: Upload, id: Int) -> Bool {
  fetched = tracks.slots.filter(slot => was_filled(slot, upload.base))
  any step in upload.steps {
    step is :keep(from) | :move(from) and from < fetched.size and fetched[from].entry.id == id
  }
}

pub data Outcome { changes: Changes, conflicts: List<Conflict> }

pub fn merge(edit tracks: Tracks, upload: Upload) -> Outcome {
  require tracks.has_version(upload.base)

  // An entry that the sender hadn't seen stays, whatever the steps are.
  claim every entry: Entry {
    if (old tracks).lists(entry) and not was_seen(old tracks, upload.base, entry.id) {
      tracks.lists(entry)
    }
  }

  // So does each one that they kept or moved, whatever became of its song's other appearances.
  claim every entry: Entry {
    if (old tracks).lists(entry) and was_sent(old tracks, upload, entry.id) { tracks.lists(entry) }
  }

  // A pinned entry stays in its slot, and stays pinned.
  claim every slot in old tracks.slots {
    if slot.vacated is none and tracks.pinned.has(slot.entry.id) { tracks.slots.has(slot) }
  }

  claim identical(tracks.pinned, old tracks.pinned)

  seen = seen_slots(tracks, upload.base)
  sent = sent_ids(tracks, seen, upload.steps)
  var plan = Plan { removals: left_out(tracks, upload.base, sent) }
  place_arrivals(edit plan, tracks, seen, upload)
  found = conflicts.find(tracks, plan, upload.base, sent)
  changes = tracks.apply(plan, upload.sender)
  tracks.forget_old_versions(max_history)
  Outcome { changes, conflicts: found }
}

// Adds the upload's moves and additions to the plan.
fn place_arrivals(edit plan: Plan, tracks: Tracks, seen: [Size], upload: Upload) {
  // A track goes just before the next one that stays. So it follows whatever others have put in the
  // same gap, and songs that friends append at the same time are in the order that they arrived.
  anchors = find_anchors(tracks, seen, upload)
  var before = tracks.slots.size
  for position, step in reverse upload.steps {
    if anchors[position] is some(anchor) {
      before = anchor
    } else if step is :move(from) {
      plan.moves[tracks.slots[seen[from]].entry.id] = Spot { before, position }
    } else if step is :add(song) {
      plan.additions.push((song, Spot { before, position }))
    }
  }

  plan.additions.reverse()
}

// The index of the slot at each position of a version.
fn seen_slots(tracks: Tracks, version: Int) -> List<Size> {
  claim every at in result { at < tracks.slots.size }
  claim result.map(at => tracks.slots[at]) == tracks.slots.filter(slot => was_filled(slot, version))

  var seen = List<Size>()
  for at, slot in tracks.slots {
    if slot.is_in(version) { seen.push(at) }
  }

  seen
}

// The ids of the entries that the steps keep or move, in their order.
fn sent_ids(tracks: Tracks, seen: [Size], steps: [Step]) -> List<Int> {
  claim every step in steps {
    if step is :keep(from) | :move(from) { result.has(tracks.slots[seen[from]].entry.id) }
  }

  steps.filter_map(step => match step {
    :keep(from) | :move(from) => some(tracks.slots[seen[from]].entry.id)
    :add(_) => none
  })
}

// The ids of the entries that the sender saw in the version `base`, and didn't send back.
fn left_out(tracks: Tracks, base: Int, sent: [Int]) -> Set<Int> {
  claim every id: Int {
    result.has(id) == (was_seen(tracks, base, id) and not sent.has(id))
  }

  sent_back = Set.of(sent)
  var ids = Set<Int>()
  for slot in tracks.slots {
    if slot.is_in(base) and not sent_back.has(slot.entry.id) { ids.add(slot.entry.id) }
  }

  ids
}

// For each step that needs nothing done, returns the index of the slot that stands for it. Those
// are the steps that keep an entry, and those that repeat what was done since the sender's version.
fn find_anchors(tracks: Tracks, seen: [Size], upload: Upload) -> List<Size?> {
  (positions, left) = (positions_by_id(tracks, seen), departures(tracks, upload.base))
  var anchors: List<Size?> = List.filled(upload.steps.size, none)
  for position, step in upload.steps {
    if step is :keep(from) { anchors[position] = seen[from] }
  }

  for gap in gaps_between(anchors, tracks.slots.size) {
    var done = List<Step>(), done_at = List<Size>()
    for at in gap.first_slot..gap.end_slot {
      if repeatable_step(tracks.slots[at], upload, positions, left) is some(step) {
        done.push(step)
        done_at.push(at)
      }
    }

    for change in diff.items(done, upload.steps[gap.first_step..gap.end_step]) {
      if change is :same(earlier, step) { anchors[gap.first_step + step] = done_at[earlier] }
    }
  }

  anchors
}

fn positions_by_id(tracks: Tracks, seen: [Size]) -> Map<Int, Size> {
  var positions = Map<Int, Size>()
  for from, at in seen { positions[tracks.slots[at].entry.id] = from }
  positions
}

// The id and the version of each time that an entry has left a slot since the version `base`.
fn departures(tracks: Tracks, base: Int) -> Set<(Int, Int)> {
  var left = Set<(Int, Int)>()
  for slot in tracks.slots {
    if slot.vacated is some(stamp) and stamp.version > base {
      left.add((slot.entry.id, stamp.version))
    }
  }

  left
}

// A run of additions and moves, and the slots between the kept entries on either side of it.
data Gap { first_step: Size, end_step: Size, first_slot: Size, end_slot: Size }

fn gaps_between(kept: [Size?], slot_count: Size) -> List<Gap> {
  var gaps = List<Gap>(), first_step = 0, first_slot = 0
  for end_step in 0..=kept.size {
    end_slot = if end_step == kept.size { slot_count } else { kept[end_step] else continue }
    if first_step < end_step {
      gaps.push(Gap { first_step, end_step, first_slot, end_slot })
    }

    (first_step, first_slot) = (end_step + 1, end_slot + 1)
  }

  gaps
}

// The step by which this upload would only fill the slot again, if there's one. That's a move that
// a friend has made too, or anything that the sender did, as when their player missed the reply and
// tries again. Their own step counts even if it has been undone since, so a retry doesn't redo it.
fn repeatable_step(
  slot: Slot,
  upload: Upload,
  positions: Map<Int, Size>,
  left: Set<(Int, Int)>,
) -> Step? {
  if slot.filled.version <= upload.base { return none }

  is_own = slot.filled.by == upload.sender
  was_moved_here = left.has((slot.entry.id, slot.filled.version))
  match positions.get(slot.entry.id) {
    some(from) if is_own or slot.is_current() => :move(from)
    none if is_own and not was_moved_here => :add(slot.entry.song)
    else => none
  }
}
