// What a change did to the entries, and taking that back. A change's number is that of the version
// that it made.
part of tracks

// The entries that were added or moved are in the order that the change left them, and those that
// were removed are in the order that they had.
pub data Effect { added: List<Entry>, removed: List<Entry>, moved: List<Entry> }

pub fn Tracks.effect_of(self, number: Int) -> Effect {
  require @has_version(number - 1), @has_version(number)

  claim every id: Int {
    @was_changed_in(number, id)
      == (result.added.any(entry => entry.id == id)
        or result.removed.any(entry => entry.id == id)
        or result.moved.any(entry => entry.id == id))
  }

  (arrived, left) = (@placed_only_in(number, number - 1), @placed_only_in(number - 1, number))
  (arrived_ids, left_ids) = (ids_of(arrived), ids_of(left))
  Effect {
    added: arrived.filter(entry => not left_ids.has(entry.id)),
    removed: left.filter(entry => not arrived_ids.has(entry.id)),
    moved: arrived.filter(entry => left_ids.has(entry.id)),
  }
}

// The entries of the slots that are filled in one version, and not in the other.
fn Tracks.placed_only_in(self, version: Int, other: Int) -> List<Entry> {
  claim every entry: Entry {
    result.has(entry) == any slot in @slots {
      slot.entry == entry and was_filled(slot, version) and not was_filled(slot, other)
    }
  }

  @slots.filter(slot => slot.is_in(version) and not slot.is_in(other)).map(slot => slot.entry)
}

fn ids_of(entries: [Entry]) -> Set<Int> {
  claim every id: Int { result.has(id) == entries.any(entry => entry.id == id) }

  Set.of(entries.map(entry => entry.id))
}

pub type Reason = changed_since | pinned
pub data Skipped { entry: Entry, reason: Reason }
pub data Undone { changes: Changes, skipped: List<Skipped> }

// Puts the change's entries back as they were before it, except for those that are pinned or no
// longer as it left them. If that leaves anything to do, it makes a new version.
pub fn Tracks.undo(edit self, number: Int, by: Str) -> Undone {
  require @has_version(number - 1), @has_version(number)

  // An entry stays as it is, in the list or out of it, if the change didn't touch it, it's no
  // longer as the change left it, or it's pinned. Those that stay keep their order.
  claim every entry: Entry {
    if (old self).is_valid() and (old self).is_off_limits(number, entry.id) {
      @lists(entry) == (old self).lists(entry)
    }
  }

  claim every slot in old @slots {
    if (old self).is_valid()
        and slot.vacated is none
        and (old self).is_off_limits(number, slot.entry.id) {
      @keeps(slot)
    }
  }

  claim every a: Int {
    every b: Int {
      if (old self).is_valid()
          and (old self).precedes(a, b)
          and (old self).is_off_limits(number, a)
          and (old self).is_off_limits(number, b) {
        @precedes(a, b)
      }
    }
  }

  claim identical(@pinned, old @pinned)

  // Any other is back in the slot that it had before the change, or out of the list if it had none.
  claim every slot in old @slots {
    if (old self).is_valid() and was_filled(slot, number - 1) {
      (old self).is_off_limits(number, slot.entry.id) or @keeps(slot)
    }
  }

  claim every entry: Entry {
    if (old self).is_valid() and @lists(entry) and not (old self).is_off_limits(number, entry.id) {
      any slot in old @slots { slot.entry == entry and was_filled(slot, number - 1) }
    }
  }

  // If all that came after the change has been undone, and no pin is in the way, the list is just
  // as it was before the change. Then the same goes for the one before that, while it's remembered.
  claim if (old self).is_valid()
      and (old self).is_back_at(number)
      and (old self).is_unpinned(number) {
    @today() == (old self).list_in(number - 1)
      and (if @has_version(number - 1) { @is_back_at(number - 1) })
  }

  spec was = self
  Effect { added, removed, moved } = @effect_of(number)
  (free, skipped) = @sort_out(added + removed + moved, number)
  prove every id: Int {
    if was.is_valid() { free.has(id) != was.is_off_limits(number, id) }
  }

  if not free.is_empty() {
    moved_ids = ids_of(moved)
    @version += 1
    revert(edit @slots, free, moved_ids, number, Stamp { version: @version, by })
    @seconded.retain((id, _) => not (free.has(id) and moved_ids.has(id)))
    prove if was.is_valid() { is_taken_back(was, self, number) }
    prove if was.is_valid() { @is_valid() and @follows(was) } by {
      taking_back_is_valid(was, self, number)
    }

    prove if was.is_valid() and was.is_back_at(number) and was.is_unpinned(number) {
      @is_back_at(number - 1) and @today() == was.list_in(number - 1)
    } by {
      taking_back_goes_back(was, self, number)
    }

    @forget_old_versions(max_departures)
  } else {
    prove if was.is_valid() and was.is_back_at(number) and was.is_unpinned(number) {
      @is_back_at(number - 1) and @today() == was.list_in(number - 1)
    } by {
      empty_change_is_undone(was, number)
    }
  }

  changes = Changes {
    added: removed.count(entry => free.has(entry.id)),
    removed: added.count(entry => free.has(entry.id)),
    moved: moved.count(entry => free.has(entry.id)),
  }

  Undone { changes, skipped }
}

// Returns the ids of those of a change's entries that can be undone, and the rest with their
// reasons.
fn Tracks.sort_out(self, entries: [Entry], number: Int) -> (Set<Int>, List<Skipped>) {
  claim every id: Int {
    if @is_valid() {
      result.0.has(id)
        == (entries.any(entry => entry.id == id)
          and @is_as_left(number, id)
          and not @pinned.has(id))
    }
  }

  changed = @changed_since(number)
  var free = Set<Int>(), skipped = List<Skipped>()
  for entry in entries {
    if changed.has(entry.id) {
      skipped.push(Skipped { entry, reason: :changed_since })
    } else if @pinned.has(entry.id) {
      skipped.push(Skipped { entry, reason: :pinned })
    } else {
      free.add(entry.id)
    }
  }

  (free, skipped)
}

// The ids of the entries that aren't as this change left them.
fn Tracks.changed_since(self, number: Int) -> Set<Int> {
  claim every id: Int {
    if @is_valid() { result.has(id) != @is_as_left(number, id) }
  }

  var ids = Set<Int>()
  for slot in @slots {
    if slot.emptied_by(@version) != slot.emptied_by(number) { ids.add(slot.entry.id) }
  }

  ids
}

// The upload that accounts for the slot being empty in this version: one that took its entry away,
// or the one that fills it, if that's still to come or has been undone. So an entry that was
// restored, and then removed by another upload, isn't as the first removal left it.
fn Slot.emptied_by(self, version: Int) -> Int? {
  claim (result is none) == was_filled(self, version)
  claim if result is some(upload) { is_emptied_by(self, version, upload) }
  claim every latest: Int {
    every upload: Int {
      if is_in_turn(self, latest) and is_emptied_by(self, version, upload) { result == upload }
    }
  }

  if version < @filled.version { return @filled.version }
  if @vacated is some(stamp) and stamp.version <= version { return stamp.upload() }
  (try @absences.first_where(absence => absence.covers(version))).left.upload()
}

fn Stamp.upload(self) -> Int { @origin else @version }

// Puts the entries with these `ids` back as they were before the change `number`. Those that are in
// `moved` are in the list both then and now.
fn revert(edit slots: List<Slot>, ids: Set<Int>, moved: Set<Int>, number: Int, stamp: Stamp) {
  claim slots.size == (old slots).size and every i, was in old slots {
    if ids.has(was.entry.id) {
      is_reverted(was, slots[i], number, stamp.version - 1)
    } else {
      slots[i] == was
    }
  }

  for edit slot in slots {
    if ids.has(slot.entry.id) { slot.revert(number, stamp, moved.has(slot.entry.id)) }
  }
}

fn Slot.revert(edit self, number: Int, stamp: Stamp, was_moved: Bool) {
  claim is_reverted(old self, self, number, stamp.version - 1)

  match (@vacated, @emptied_by(number - 1)) {
    (none, some(origin)) => @vacated = Stamp { ..stamp, origin }
    (some(left), none) => {
      @absences.push(Absence {
        left,
        returned: Stamp { ..stamp, origin: left.upload() },
        was_moved,
      })

      @vacated = none
    }
    else => {}
  }
}
