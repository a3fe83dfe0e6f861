// The terms and lemmas for proving what `Tracks.apply` does. An *item* is a slot with its spot.
part of tracks

spec fn is_addition(was: Tracks, plan: Plan, stamp: Stamp, at: Int, item: (Spot, Slot)) -> Bool {
  0 <= at < plan.additions.size
    and item.0 == plan.additions[at].1
    and item.1.entry.id == was.next_id + at
    and item.1.entry.song == plan.additions[at].0
    and item.1.filled == stamp
    and item.1.vacated is none
    and item.1.absences.size == 0
}

spec fn is_free(was: Tracks, slot: Slot) -> Bool {
  slot.vacated is none and not was.pinned.has(slot.entry.id)
}

// The item is the old slot at `at`, vacated if the plan takes its entry away.
spec fn is_old_slot(was: Tracks, plan: Plan, stamp: Stamp, at: Int, item: (Spot, Slot)) -> Bool {
  if not (0 <= at < was.slots.size) { return false }
  slot = was.slots[at]
  leaves =
    is_free(was, slot) and (plan.removals.has(slot.entry.id) or plan.moves.has(slot.entry.id))
  item.0.before == at
    and item.0.position == after_the_new_slots
    and item.1 == if leaves { Slot { ..slot, vacated: stamp } } else { slot }
}

// The item is the new slot to which the plan moves the entry at `at`.
spec fn is_move(was: Tracks, plan: Plan, stamp: Stamp, at: Int, item: (Spot, Slot)) -> Bool {
  if not (0 <= at < was.slots.size) { return false }
  slot = was.slots[at]
  is_free(was, slot)
    and not plan.removals.has(slot.entry.id)
    and plan.moves.get(slot.entry.id) == item.0
    and item.1 == Slot { entry: slot.entry, filled: stamp }
}

// The item is an addition, or comes from one of the first `count` slots.
spec fn comes_from(was: Tracks, plan: Plan, stamp: Stamp, count: Int, item: (Spot, Slot)) -> Bool {
  is_addition(was, plan, stamp, item.1.entry.id - was.next_id, item)
    or (item.0.before < count and is_old_slot(was, plan, stamp, item.0.before, item))
    or any at in 0..count { is_move(was, plan, stamp, at, item) }
}

spec fn are_compatible_items(items: [(Spot, Slot)], oldest: Int) -> Bool {
  every j in 0..items.size {
    every i in 0..j { can_coexist(items[i].1, items[j].1, oldest) }
  }
}

spec fn is_sorted_by_spot(items: [(Spot, Slot)]) -> Bool {
  every j in 0..items.size {
    every i in 0..j { not is_before(items[j].0, items[i].0) }
  }
}

// The items that were filled by the version `latest` are already in the order of their spots.
spec fn keeps_old_order(items: [(Spot, Slot)], latest: Int) -> Bool {
  every j in 0..items.size {
    every i in 0..j {
      if items[i].1.filled.version <= latest and items[j].1.filled.version <= latest {
        is_before(items[i].0, items[j].0)
      }
    }
  }
}

proof fn sorting_keeps_version(
  items: [(Spot, Slot)],
  sorted: [(Spot, Slot)],
  latest: Int,
  version: Int,
) {
  require is_permutation(sorted, items), is_sorted_by_spot(sorted)
  require version <= latest, keeps_old_order(items, latest)
  claim has_version_of(items, sorted.map(item => item.1), version)

  a = sorted.filter(item => was_filled(item.1, version))
  b = items.filter(item => was_filled(item.1, version))
  prove every j in 0..b.size {
    every i in 0..j { is_before(b[i].0, b[j].0) }
  }

  permutation_sorted(a, b, (x, y) => is_before(x.0, y.0))
  filter_through_items(sorted, version)
}

proof fn filter_through_items(items: [(Spot, Slot)], version: Int) {
  claim items.map(item => item.1).filter(slot => was_filled(slot, version)).map(slot => slot.entry)
    == items.filter(item => was_filled(item.1, version)).map(item => item.1.entry)

  if items.size > 0 {
    filter_through_items(items[..items.size - 1], version)
    prove items == items[..items.size - 1] + [items[items.size - 1]]
    prove items.map(item => item.1)
      == items[..items.size - 1].map(item => item.1) + [items[items.size - 1].1]
  }
}

proof fn forgetting_keeps_version(slots: [Slot], oldest: Int, version: Int) {
  require oldest <= version
  claim slots
      .filter(slot => not slot.is_vacated_by(oldest))
      .filter(slot => was_filled(slot, version))
    == slots.filter(slot => was_filled(slot, version))
}

// `now` is `was` without the absences that had ended by the version `oldest`.
spec fn has_forgotten(was: Slot, now: Slot, oldest: Int) -> Bool {
  now.entry == was.entry
    and now.filled == was.filled
    and now.vacated == was.vacated
    and (every absence: Absence {
      now.absences.has(absence) == (was.absences.has(absence) and absence.returned.version > oldest)
    })
    and every version: Int {
      if oldest <= version { was_filled(now, version) == was_filled(was, version) }
    }
}

// `now` is `was` without its oldest versions, and `remaining` has the slots that are still needed.
spec fn is_forgotten(was: Tracks, remaining: [Slot], now: Tracks) -> Bool {
  now.oldest_version > was.oldest_version
    and now.version == was.version
    and now.next_id == was.next_id
    and identical(now.pinned, was.pinned)
    and remaining == was.slots.filter(slot => not slot.is_vacated_by(now.oldest_version))
    and now.slots.size == remaining.size
    and every i in 0..remaining.size {
      has_forgotten(remaining[i], now.slots[i], now.oldest_version)
    }
}

proof fn forgetting_is_valid(was: Tracks, remaining: [Slot], now: Tracks) {
  require is_forgotten(was, remaining, now)
  require if was.is_valid() { now.oldest_version <= now.version }

  claim if was.is_valid() { now.is_valid() and now.follows(was) }

  oldest = now.oldest_version
  prove every version: Int {
    if oldest <= version {
      entries_in(now.slots, version) == entries_in(was.slots, version)
    }
  } by {
    forgetting_keeps_version(was.slots, oldest, version)
    same_slots_same_list(remaining, version, now.slots, version)
  }

  if was.is_valid() {
    prove are_compatible(remaining, was.oldest_version)
    prove every slot in remaining {
      slot.entry.id < now.next_id and is_dated(slot, oldest, now.version)
    }

    prove every i in 0..remaining.size { is_dated(now.slots[i], oldest, now.version) }
  }
}

spec fn entries_in(slots: [Slot], version: Int) -> [Entry] {
  slots.filter(slot => was_filled(slot, version)).map(slot => slot.entry)
}

proof fn same_slots_same_list(a: [Slot], in_a: Int, b: [Slot], in_b: Int) {
  require a.size == b.size
  require every i in 0..a.size {
    a[i].entry == b[i].entry and was_filled(a[i], in_a) == was_filled(b[i], in_b)
  }

  claim entries_in(a, in_a) == entries_in(b, in_b)

  if a.size > 0 {
    last = a.size - 1
    same_slots_same_list(a[..last], in_a, b[..last], in_b)
    prove a == a[..last] + [a[last]] and b == b[..last] + [b[last]]
  }
}

pub proof fn Tracks.version_has_distinct_ids(self, version: Int) {
  require @is_valid(), @oldest_version <= version

  claim @slots.filter(slot => was_filled(slot, version)).all_distinct(slot => slot.entry.id)
}

pub proof fn Tracks.has_one_current_slot(self) {
  require @is_valid()

  claim every a in @slots {
    every b in @slots {
      if a.vacated is none and holds(b, a.entry.id) { a == b }
    }
  }

  prove every slot in @slots { was_filled(slot, @version) == (slot.vacated is none) }
}

pub proof fn Tracks.today_is_in_order(self) {
  require @is_valid()

  claim @today().map(entry => entry.id).strictly_sorted((a, b) => @precedes(a, b))

  filled = @slots.filter(slot => was_filled(slot, @version))

  prove every j in 0..filled.size {
    every i in 0..j { @precedes(filled[i].entry.id, filled[j].entry.id) }
  }

  prove every a: Int {
    every b: Int { not (@precedes(a, b) and @precedes(b, a)) }
  }
}

// The items are just the additions, and what becomes of the first `count` slots.
spec fn is_laid_out(
  was: Tracks,
  plan: Plan,
  stamp: Stamp,
  count: Int,
  items: [(Spot, Slot)],
) -> Bool {
  0 <= count <= was.slots.size
    and items.size >= plan.additions.size
    and (every item in items { comes_from(was, plan, stamp, count, item) })
    and (every i in 0..plan.additions.size { is_addition(was, plan, stamp, i, items[i]) })
    and (every i in 0..count {
      any item in items { is_old_slot(was, plan, stamp, i, item) }
    })
    and every i in 0..count {
      id = was.slots[i].entry.id
      if is_free(was, was.slots[i]) and not plan.removals.has(id) and plan.moves.has(id) {
        any item in items { is_move(was, plan, stamp, i, item) }
      }
    }
}

// The items and the slots have the same list in this version.
spec fn has_version_of(items: [(Spot, Slot)], slots: [Slot], version: Int) -> Bool {
  items.filter(item => was_filled(item.1, version)).map(item => item.1.entry)
    == slots.filter(slot => was_filled(slot, version)).map(slot => slot.entry)
}

// `items` has one more old slot than `earlier`, and perhaps a new one after it.
proof fn version_grows(
  earlier: [(Spot, Slot)],
  items: [(Spot, Slot)],
  slots: [Slot],
  at: Int,
  version: Int,
) {
  require 0 <= at < slots.size, has_version_of(earlier, slots[..at], version)
  require earlier.size < items.size <= earlier.size + 2, items[..earlier.size] == earlier
  require items[earlier.size].1.entry == slots[at].entry
  require was_filled(items[earlier.size].1, version) == was_filled(slots[at], version)
  require items.size == earlier.size + 1 or not was_filled(items[earlier.size + 1].1, version)
  claim has_version_of(items, slots[..at + 1], version)

  one_more = earlier + [items[earlier.size]]
  prove slots[..at + 1] == slots[..at] + [slots[at]]
  prove has_version_of(one_more, slots[..at + 1], version)
  prove items == one_more or items == one_more + [items[earlier.size + 1]]
}
