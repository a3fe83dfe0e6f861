// Merges what a player did to the version that it fetched into today's list.
//
// An upload goes through these stages. `interpret` takes it as far as the second, and `merge` does
// the rest. Each of the two works out the first for itself.
//
// 1. own_changes.stet sums up what its sender has done since their version.
// 2. reading.stet reads it as steps, each of which keeps, moves or adds a song.
// 3. matching.stet finds each step's entry, and the steps that have been taken already.
// 4. agreement.stet finds whether it's in an order that needs no moves.
// 5. planning.stet turns what's left to do into a plan.
// 6. `merge` finds the plan's conflicts, and applies it.
part own_changes, reading, matching, agreement, planning, pins, merge_terms, proofs/merge

import ./conflicts { Conflict, reports, reports_undoing }
import ./gaps
import ./inference { Fetched, Song, Standing, Step, is_orderly, is_thrifty, spells }
import ./pairing
import ./tracks {
  Changes, Entry, Plan, Slot, Spot, Tracks, after_the_new_slots, holds, is_as_added, is_before,
  is_first_slot, max_departures, was_filled,
}

// `sender` is a member's id, and `steps` say what they did to the version `base`.
pub data Upload { sender: Text, base: Int, steps: List<Step> }

pub data Outcome { changes: Changes, conflicts: List<Conflict> }

pub fn merge(edit tracks: Tracks, upload: Upload) -> Outcome {
  require tracks.has_version(upload.base)

  // An entry that the sender hadn't seen stays, whatever the steps are.
  claim every entry: Entry {
    if (old tracks).lists(entry) and not was_seen(old tracks, upload.base, entry.id) {
      tracks.lists(entry)
    }
  }

  // So does each one that they kept or moved, whatever became of its song's other appearances.
  claim every entry: Entry {
    if (old tracks).lists(entry) and was_sent(old tracks, upload, entry.id) { tracks.lists(entry) }
  }

  // No entry comes back.
  claim every entry: Entry {
    if tracks.lists(entry) and entry.id < (old tracks).new_id(0) { (old tracks).lists(entry) }
  }

  // A pinned entry stays in its slot, and stays pinned.
  claim every slot in old tracks.slots {
    if slot.vacated is none and tracks.pinned.has(slot.entry.id) { tracks.keeps(slot) }
  }

  claim identical(tracks.pinned, old tracks.pinned)

  // An entry that the sender left out goes, unless it's pinned or that has been undone already.
  claim every entry: Entry {
    if (old tracks).is_valid()
        and was_left_out(old tracks, upload, entry.id)
        and not tracks.pinned.has(entry.id) {
      not tracks.lists(entry)
    }
  }

  // Entries that are pinned, or that the sender didn't move, keep their order.
  claim every a: Int {
    every b: Int {
      if (old tracks).precedes(a, b)
          and must_stay(old tracks, upload, a)
          and must_stay(old tracks, upload, b) {
        tracks.precedes(a, b)
      }
    }
  }

  // On a first try, the new entries are just those that the steps add, and all that the steps
  // place is listed. It's in the order of the upload, unless the list had that order already.
  spec is_first =
    (old tracks).is_valid() and is_orderly(upload.steps) and is_first_try(old tracks, upload)
  claim every entry: Entry {
    if is_first and not (old tracks).lists(entry) {
      tracks.lists(entry) == is_added(old tracks, upload, entry)
    }
  }

  claim every position in 0..upload.steps.size {
    if is_first and placed_by(old tracks, upload, position) is some(id) {
      any slot in tracks.slots { holds(slot, id) }
    }
  }

  claim every j in 0..upload.steps.size {
    every i in 0..j {
      if is_first
          and not is_agreed(old tracks, upload)
          and placed_by(old tracks, upload, i) is some(a)
          and placed_by(old tracks, upload, j) is some(b) {
        tracks.precedes(a, b)
      }
    }
  }

  // No move that the sender hadn't seen is undone without a report. An addition isn't a move, and
  // only its own sender can disturb one.
  claim every slot in old tracks.slots {
    if (old tracks).is_valid() and slot.vacated is none and slot.placed().version > upload.base {
      tracks.keeps(slot)
        or (is_as_added(old tracks, slot) and may_repeat(old tracks, upload, slot.entry.id))
        or reports_undoing(result.conflicts, old tracks, slot, upload.sender)
    }
  }

  // Nor is one of their removals or moves refused without one. A move that has been made already,
  // by them or by a friend, isn't refused, and nor is one that today's order doesn't need.
  claim every entry: Entry {
    if (old tracks).is_valid()
        and was_left_out(old tracks, upload, entry.id)
        and tracks.lists(entry) {
      reports(result.conflicts, :removed_pinned, entry)
    }
  }

  claim every slot in fetched_slots(old tracks, upload) {
    if is_first and was_dragged(old tracks, upload, slot.entry.id) {
      if not (old tracks).lists(slot.entry) {
        reports(result.conflicts, :moved_after_removal, slot.entry)
      } else if tracks.pinned.has(slot.entry.id) and slot.vacated is none {
        reports(result.conflicts, :moved_pinned, slot.entry) or is_agreed(old tracks, upload)
      }
    }
  }

  claim if (old tracks).is_valid() { tracks.is_valid() and tracks.follows(old tracks) }

  own = OwnChanges(tracks, upload.sender, upload.base)
  drafted = draft(tracks, own, upload)
  proof others_keep_order(tracks, upload, drafted.plan)
  sent = drafted.ids.filter_map(id => id)
  found = conflicts.find(tracks, drafted.plan, upload.sender, upload.base, sent)
  seconded = drafted.ids_to_second(tracks, upload.base)
  changes = tracks.apply(drafted.plan, upload.sender, upload.base)
  tracks.second_moves(seconded, upload.sender, upload.base)
  tracks.forget_old_versions(max_departures)
  Outcome { changes, conflicts: found }
}
