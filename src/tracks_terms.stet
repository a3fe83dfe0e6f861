// The terms in which claims speak of a playlist's tracks. None of this runs.
part of tracks

// Whether the entry is in today's list.
pub spec fn Tracks.lists(self, entry: Entry) -> Bool {
  any slot in @slots { slot.vacated is none and slot.entry == entry }
}

// This is kept apart from `Slot.is_in`, so that a slip there can't change the claims too.
pub spec fn was_filled(slot: Slot, version: Int) -> Bool {
  slot.filled.version <= version
    and (if slot.vacated is some(stamp) { version < stamp.version })
    and every absence in slot.absences {
      version < absence.left.version or absence.returned.version <= version
    }
}

pub spec fn Tracks.list_in(self, version: Int) -> [Entry] {
  @slots.filter(slot => was_filled(slot, version)).map(slot => slot.entry)
}

pub spec fn Tracks.today(self) -> [Entry] { @list_in(@version) }

// What holds of a new playlist, and after every change to one.
pub spec fn Tracks.is_valid(self) -> Bool {
  @oldest_version <= @version
    and (every slot in @slots {
      slot.entry.id < @next_id and is_dated(slot, @oldest_version, @version)
    })
    and are_compatible(@slots, @oldest_version)
    and every id in @pinned {
      any slot in @slots { holds(slot, id) }
    }
}

spec fn is_dated(slot: Slot, oldest: Int, latest: Int) -> Bool {
  is_in_turn(slot, latest) and (if slot.vacated is some(stamp) { oldest < stamp.version })
}

// The slot's entry has come and gone in turn, and each stay or absence was for a version or more.
spec fn is_in_turn(slot: Slot, latest: Int) -> Bool {
  last = if slot.vacated is some(stamp) { stamp.version - 1 } else { latest }
  slot.filled.version <= last
    and (if slot.vacated is some(stamp) { stamp.version <= latest })
    and (every absence in slot.absences {
      slot.filled.version < absence.left.version < absence.returned.version <= last
    })
    and every a in slot.absences {
      every b in slot.absences {
        a == b or a.returned.version < b.left.version or b.returned.version < a.left.version
      }
    }
}

spec fn are_compatible(slots: [Slot], oldest: Int) -> Bool {
  every j in 0..slots.size {
    every i in 0..j { can_coexist(slots[i], slots[j], oldest) }
  }
}

// Slots with the same id hold the same entry, and no version from `oldest` on has it in both.
spec fn can_coexist(a: Slot, b: Slot, oldest: Int) -> Bool {
  if a.entry.id == b.entry.id {
    a.entry == b.entry and every version: Int {
      version < oldest or not (was_filled(a, version) and was_filled(b, version))
    }
  }
}

// Whether these tracks are `earlier` after any number of changes. Each version that's remembered
// holds just what it did then, and an entry with an id that had been used by then is one that was
// still remembered.
pub spec fn Tracks.follows(self, earlier: Tracks) -> Bool {
  @oldest_version >= earlier.oldest_version
    and @version >= earlier.version
    and @next_id >= earlier.next_id
    and (every version: Int {
      if @oldest_version <= version <= earlier.version {
        @list_in(version) == earlier.list_in(version)
      }
    })
    and (every entry: Entry {
      if @remembers(entry) and entry.id < earlier.next_id { earlier.remembers(entry) }
    })
}

spec fn Tracks.remembers(self, entry: Entry) -> Bool {
  any slot in @slots { slot.entry == entry }
}

// Whether the slot's entry is still in it. The slot may have forgotten some of its past.
pub spec fn Tracks.keeps(self, slot: Slot) -> Bool {
  any now in @slots {
    now.entry == slot.entry and now.filled == slot.filled and now.vacated is none
  }
}

// Whether the entry with the id `first` comes before the one with the id `second` in today's list.
pub spec fn Tracks.precedes(self, first: Int, second: Int) -> Bool {
  any j in 0..@slots.size {
    holds(@slots[j], second) and any i in 0..j { holds(@slots[i], first) }
  }
}

pub spec fn holds(slot: Slot, id: Int) -> Bool { slot.vacated is none and slot.entry.id == id }

// Whether the slot's entry had no earlier one, as far as is remembered.
pub spec fn is_first_slot(tracks: Tracks, slot: Slot) -> Bool {
  every other in tracks.slots {
    if other.entry.id == slot.entry.id { slot.filled.version <= other.filled.version }
  }
}

// Whether the slot's entry was added there, and hasn't been moved since.
pub spec fn is_as_added(tracks: Tracks, slot: Slot) -> Bool {
  is_first_slot(tracks, slot) and every absence in slot.absences { not absence.was_moved }
}

// The id that an entry gets if `count` others are added before it.
pub spec fn Tracks.new_id(self, count: Int) -> Int { @next_id + count }

pub spec fn is_before(a: Spot, b: Spot) -> Bool {
  a.before < b.before or (a.before == b.before and a.position < b.position)
}

// Whether the plan leaves the entry with this id at this spot.
pub spec fn Tracks.puts(self, plan: Plan, id: Int, spot: Spot) -> Bool {
  nth = id - @next_id
  (0 <= nth < plan.additions.size and plan.additions[nth].1 == spot) or any at, slot in @slots {
    holds(slot, id)
      and if @pinned.has(id) or not (plan.removals.has(id) or plan.moves.has(id)) {
        spot.before == at and spot.position == after_the_new_slots
      } else {
        not plan.removals.has(id) and plan.moves.get(id) == spot
      }
  }
}

// Whether the entry is in the list once the plan has been carried out.
pub spec fn Tracks.will_list(self, plan: Plan, entry: Entry) -> Bool {
  nth = entry.id - @next_id
  (0 <= nth < plan.additions.size and plan.additions[nth].0 == entry.song)
    or (@lists(entry) and (@pinned.has(entry.id) or not plan.removals.has(entry.id)))
}
