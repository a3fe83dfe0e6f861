// The terms in which claims speak of an undo. None of this runs.
part of tracks

// Whether the change with this number added, removed or moved the entry with this id.
spec fn Tracks.was_changed_in(self, number: Int, id: Int) -> Bool {
  any slot in @slots {
    slot.entry.id == id and was_filled(slot, number) != was_filled(slot, number - 1)
  }
}

// Whether an undo of the change mustn't touch the entry.
spec fn Tracks.is_off_limits(self, number: Int, id: Int) -> Bool {
  not @was_changed_in(number, id) or not @is_as_left(number, id) or @pinned.has(id)
}

// Whether no entry of the change is pinned.
spec fn Tracks.is_unpinned(self, number: Int) -> Bool {
  every id in @pinned { not @was_changed_in(number, id) }
}

// Whether the entry is where the change left it, or out of the list if it was then, and the same
// uploads keep it out of its other places.
spec fn Tracks.is_as_left(self, number: Int, id: Int) -> Bool {
  every slot in @slots { slot.entry.id != id or is_same_in(slot, @version, number) }
}

// Whether this is the latest version, or all that was done after it has been undone.
spec fn Tracks.is_back_at(self, version: Int) -> Bool {
  every slot in @slots { is_same_in(slot, @version, version) }
}

spec fn is_same_in(slot: Slot, version: Int, other: Int) -> Bool {
  was_filled(slot, version) == was_filled(slot, other) and every upload: Int {
    is_emptied_by(slot, version, upload) == is_emptied_by(slot, other, upload)
  }
}

spec fn is_emptied_by(slot: Slot, version: Int, upload: Int) -> Bool {
  (version < slot.filled.version and upload == slot.filled.version)
    or (slot.vacated is some(stamp) and stamp.version <= version and upload == origin_of(stamp))
    or any absence in slot.absences {
      absence.left.version <= version < absence.returned.version
        and upload == origin_of(absence.left)
    }
}

spec fn origin_of(stamp: Stamp) -> Int { stamp.origin else stamp.version }
