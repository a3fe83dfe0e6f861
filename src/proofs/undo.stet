// The terms and lemmas for proving what an undo does.
part of tracks

// `now` is `was` with a version after `latest`, in which it's as it was before the change `number`.
spec fn is_reverted(was: Slot, now: Slot, number: Int, latest: Int) -> Bool {
  now.entry == was.entry
    and now.filled == was.filled
    and (now.vacated == was.vacated or (now.vacated?.version else latest + 1) == latest + 1)
    and if is_in_turn(was, latest) and number <= latest {
      is_in_turn(now, latest + 1)
        and (every version: Int {
          was_filled(now, version)
            == was_filled(was, if version <= latest { version } else { number - 1 })
        })
        and (if is_same_in(was, latest, number) { is_same_in(now, latest + 1, number - 1) })
    }
}

// `now` is `was` with a new version, in which the entries that can be undone have been.
spec fn is_taken_back(was: Tracks, now: Tracks, number: Int) -> Bool {
  now.version == was.version + 1
    and now.oldest_version == was.oldest_version
    and now.next_id == was.next_id
    and identical(now.pinned, was.pinned)
    and now.slots.size == was.slots.size
    and every i in 0..was.slots.size {
      if not was.is_off_limits(number, was.slots[i].entry.id) {
        is_reverted(was.slots[i], now.slots[i], number, was.version)
      } else {
        now.slots[i] == was.slots[i]
      }
    }
}

proof fn taking_back_is_valid(was: Tracks, now: Tracks, number: Int) {
  require was.is_valid(),
    was.oldest_version < number <= was.version,
    is_taken_back(was, now, number)

  claim now.is_valid() and now.follows(was)

  prove every version: Int {
    if version <= was.version {
      entries_in(now.slots, version) == entries_in(was.slots, version)
    }
  } by {
    same_slots_same_list(now.slots, version, was.slots, version)
  }
}

proof fn taking_back_goes_back(was: Tracks, now: Tracks, number: Int) {
  require was.is_valid(),
    was.oldest_version < number <= was.version,
    is_taken_back(was, now, number)
  require was.is_back_at(number), was.is_unpinned(number)

  claim now.is_back_at(number - 1) and now.today() == was.list_in(number - 1)

  prove every i in 0..was.slots.size {
    if was.is_off_limits(number, was.slots[i].entry.id) {
      is_same_in(was.slots[i], number, number - 1)
    }
  }

  same_slots_same_list(now.slots, now.version, was.slots, number - 1)
}

// No change is empty, but the proof needn't know that.
proof fn empty_change_is_undone(tracks: Tracks, number: Int) {
  require tracks.is_valid(), tracks.is_back_at(number), tracks.is_unpinned(number)
  require every id: Int { tracks.is_off_limits(number, id) }

  claim tracks.is_back_at(number - 1) and tracks.today() == tracks.list_in(number - 1)

  prove every slot in tracks.slots { is_same_in(slot, number, number - 1) } by {
    prove tracks.is_off_limits(number, slot.entry.id)
  }

  same_slots_same_list(tracks.slots, tracks.version, tracks.slots, number - 1)
}

proof fn forgetting_stays_back(was: Tracks, remaining: [Slot], now: Tracks) {
  require is_forgotten(was, remaining, now)

  claim every version: Int {
    if now.oldest_version <= version <= now.version and was.is_back_at(version) {
      now.is_back_at(version)
    }
  }

  prove every i in 0..remaining.size {
    every version: Int {
      every upload: Int {
        if now.oldest_version <= version {
          is_emptied_by(now.slots[i], version, upload)
            == is_emptied_by(remaining[i], version, upload)
        }
      }
    }
  }
}
