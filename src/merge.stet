// Applies what a player did to the version that it fetched to today's list.
part own_changes, reading, matching, pins, agreement, merge_terms, proofs/merge

import ./conflicts { Conflict, reports, reports_undoing }
import ./gaps
import ./inference { Fetched, Song, Standing, Step, is_orderly, is_thrifty, spells }
import ./pairing
import ./tracks {
  Changes, Entry, Plan, Slot, Spot, Tracks, after_the_new_slots, holds, is_as_added, is_before,
  is_first_slot, max_departures, was_filled,
}

// `sender` is a member's id, and `steps` say what they did to the version `base`.
pub data Upload { sender: Text, base: Int, steps: List<Step> }

pub data Outcome { changes: Changes, conflicts: List<Conflict> }

pub fn merge(edit tracks: Tracks, upload: Upload) -> Outcome {
  require tracks.has_version(upload.base)

  // An entry that the sender hadn't seen stays, whatever the steps are.
  claim every entry: Entry {
    if (old tracks).lists(entry) and not was_seen(old tracks, upload.base, entry.id) {
      tracks.lists(entry)
    }
  }

  // So does each one that they kept or moved, whatever became of its song's other appearances.
  claim every entry: Entry {
    if (old tracks).lists(entry) and was_sent(old tracks, upload, entry.id) { tracks.lists(entry) }
  }

  // No entry comes back.
  claim every entry: Entry {
    if tracks.lists(entry) and entry.id < (old tracks).new_id(0) { (old tracks).lists(entry) }
  }

  // A pinned entry stays in its slot, and stays pinned.
  claim every slot in old tracks.slots {
    if slot.vacated is none and tracks.pinned.has(slot.entry.id) { tracks.keeps(slot) }
  }

  claim identical(tracks.pinned, old tracks.pinned)

  // An entry that the sender left out goes, unless it's pinned or that has been undone already.
  claim every entry: Entry {
    if (old tracks).is_valid()
        and was_left_out(old tracks, upload, entry.id)
        and not tracks.pinned.has(entry.id) {
      not tracks.lists(entry)
    }
  }

  // Entries that are pinned, or that the sender didn't move, keep their order.
  claim every a: Int {
    every b: Int {
      if (old tracks).precedes(a, b)
          and must_stay(old tracks, upload, a)
          and must_stay(old tracks, upload, b) {
        tracks.precedes(a, b)
      }
    }
  }

  // On a first try, the new entries are just those that the steps add, and all that the steps
  // place is listed. It's in the order of the upload, unless the list had that order already.
  spec is_first =
    (old tracks).is_valid() and is_orderly(upload.steps) and is_first_try(old tracks, upload)
  claim every entry: Entry {
    if is_first and not (old tracks).lists(entry) {
      tracks.lists(entry) == is_added(old tracks, upload, entry)
    }
  }

  claim every position in 0..upload.steps.size {
    if is_first and placed_by(old tracks, upload, position) is some(id) {
      any slot in tracks.slots { holds(slot, id) }
    }
  }

  claim every j in 0..upload.steps.size {
    every i in 0..j {
      if is_first
          and not is_agreed(old tracks, upload)
          and placed_by(old tracks, upload, i) is some(a)
          and placed_by(old tracks, upload, j) is some(b) {
        tracks.precedes(a, b)
      }
    }
  }

  // No move that the sender hadn't seen is undone without a report. An addition isn't a move, and
  // only its own sender can disturb one.
  claim every slot in old tracks.slots {
    if (old tracks).is_valid() and slot.vacated is none and slot.placed().version > upload.base {
      tracks.keeps(slot)
        or (is_as_added(old tracks, slot) and may_repeat(old tracks, upload, slot.entry.id))
        or reports_undoing(result.conflicts, old tracks, slot, upload.sender)
    }
  }

  // Nor is one of their removals or moves refused without one. A move that has been made already,
  // by them or by a friend, isn't refused, and nor is one that today's order doesn't need.
  claim every entry: Entry {
    if (old tracks).is_valid()
        and was_left_out(old tracks, upload, entry.id)
        and tracks.lists(entry) {
      reports(result.conflicts, :removed_pinned, entry)
    }
  }

  claim every slot in fetched_slots(old tracks, upload) {
    if is_first and was_dragged(old tracks, upload, slot.entry.id) {
      if not (old tracks).lists(slot.entry) {
        reports(result.conflicts, :moved_after_removal, slot.entry)
      } else if tracks.pinned.has(slot.entry.id) and slot.vacated is none {
        reports(result.conflicts, :moved_pinned, slot.entry) or is_agreed(old tracks, upload)
      }
    }
  }

  claim if (old tracks).is_valid() { tracks.is_valid() and tracks.follows(old tracks) }

  own = OwnChanges(tracks, upload.sender, upload.base)
  Draft { plan, ids, anchors } = draft(tracks, own, upload)
  proof others_keep_order(tracks, upload, plan)
  found = conflicts.find(tracks, plan, upload.sender, upload.base, ids.filter_map(id => id))
  seconded = ids_to_second(tracks, anchors, upload.base)
  changes = tracks.apply(plan, upload.sender, upload.base)
  tracks.second_moves(seconded, upload.sender, upload.base)
  tracks.forget_old_versions(max_departures)
  Outcome { changes, conflicts: found }
}

// What an upload would do to today's list. For each step, `ids` has its entry unless that's new,
// and `anchors` has the index of a slot that stands for it if it needs nothing done.
data Draft { plan: Plan, ids: List<Int?>, anchors: List<Size?> }

fn draft(tracks: Tracks, own: OwnChanges, upload: Upload) -> Draft {
  proved require tracks.has_version(upload.base) and own.are_of(tracks, upload.sender, upload.base)
  claim carries_out(result.plan, tracks, upload)
  claim keeps_upload_order(result.plan, tracks, upload) or is_agreed(tracks, upload)

  seen = seen_slots(tracks, upload.base)
  sent = sent_ids(tracks, seen, upload.steps)
  Matching { ids, anchors } = match_steps(tracks, own, seen, upload)
  spots = find_spots(anchors, tracks.slots.size)
  var plan = Plan { removals: left_out(tracks, own, sent) }
  place_arrivals(edit plan, upload.steps, ids, anchors, spots)
  proof plan_follows_steps(tracks, upload, seen, ids, anchors, spots, plan)

  var drafted = Draft { plan, ids, anchors }
  if upload.base == tracks.version { return drafted }

  spec was = drafted
  songs = upload.steps.map(step => match step {
    :keep(from) | :move(from) => tracks.slots[seen[from]].entry.song
    :add(song) => song
  })

  drafted.keep_agreed_order(tracks, own, upload, songs)
  proof agreement_carries_out(tracks, upload, was.plan, drafted.plan)
  proof agreement_is_agreed(tracks, upload, seen, was, songs)
  drafted
}

// Where each step's entry goes. A track goes just before the next one that stays. So it follows
// whatever others have put in the same gap, and songs that friends append at the same time are in
// the order that they arrived.
fn find_spots(anchors: [Size?], slot_count: Size) -> List<Spot> {
  claim are_spots(result, anchors)

  var spots = List.filled(anchors.size, Spot { before: 0, position: 0 }), before = slot_count
  for position, anchor in reverse anchors {
    invariant every i in position..anchors.size {
      spots[i].before > before or (spots[i].before == before and spots[i].position >= position)
    }

    if anchor is some(at) {
      if at >= before { panic("the anchors are in the order of their slots") }
      before = at
    }

    spots[position] = Spot {
      before,
      position: if anchor is none { position } else { after_the_new_slots },
    }
  }

  spots
}

// Adds the moves and additions that have no anchor to the plan.
fn place_arrivals(edit plan: Plan, steps: [Step], ids: [Int?], anchors: [Size?], spots: [Spot]) {
  proved require plan.moves.is_empty() and plan.additions.is_empty()
  proved require ids.size == steps.size and anchors.size == steps.size and spots.size == steps.size
  claim identical(plan.removals, old plan.removals)
  claim has_moves(plan, ids, anchors, spots, steps.size)
  claim has_additions(plan, steps, ids, anchors, spots, steps.size)

  for position, step in steps {
    if anchors[position] is not none { continue }
    if ids[position] is some(id) {
      plan.moves[id] = spots[position]
    } else if step is :add(song) {
      plan.additions.push((song, spots[position]))
    }
  }
}

// The index of the slot at each position of a version.
fn seen_slots(tracks: Tracks, version: Int) -> List<Size> {
  claim are_seen(result, tracks, version)

  var seen = List<Size>()
  for at, slot in tracks.slots {
    if slot.is_in(version) { seen.push(at) }
  }

  seen
}

// The ids of the entries that the steps keep or move, in their order.
fn sent_ids(tracks: Tracks, seen: [Size], steps: [Step]) -> List<Int> {
  claim every step in steps {
    if step is :keep(from) | :move(from) { result.has(tracks.slots[seen[from]].entry.id) }
  }

  claim every step in steps {
    if step is :keep(from) | :move(from) { from < seen.size }
  }

  claim every id in result {
    any step in steps {
      step is :keep(from) | :move(from) and tracks.slots[seen[from]].entry.id == id
    }
  }

  steps.filter_map(step => match step {
    :keep(from) | :move(from) => some(tracks.slots[seen[from]].entry.id)
    :add(_) => none
  })
}

// The ids of the entries that the sender saw, and didn't send back. A removal that has been undone
// isn't made again.
fn left_out(tracks: Tracks, own: OwnChanges, sent: [Int]) -> Set<Int> {
  proved require own.are_of(tracks, own.sender, own.base)
  claim every id: Int {
    result.has(id)
      == (was_seen(tracks, own.base, id)
        and not sent.has(id)
        and not was_restored(tracks, own.sender, own.base, id))
  }

  var staying = copy own.undone_removals, ids = Set<Int>()
  staying.extend(sent)
  for at, slot in tracks.slots {
    invariant every id: Int {
      ids.has(id)
        == (not staying.has(id)
          and any done in tracks.slots[..at] { done.entry.id == id and was_filled(done, own.base) })
    }

    if slot.is_in(own.base) and not staying.has(slot.entry.id) { ids.add(slot.entry.id) }
  }

  ids
}

// The ids of the entries that a step would move or add to where they are today.
fn ids_to_second(tracks: Tracks, anchors: [Size?], base: Int) -> Set<Int> {
  Set.of(anchors.filter_map(anchor => {
    slot = tracks.slots[try anchor]
    if slot.is_current() and not slot.is_in(base) { slot.entry.id } else { none }
  }))
}
