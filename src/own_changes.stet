// What a sender has done since the version that they fetched. A player that misses a reply goes on
// from that version, so all of this counts toward its next upload.
part of merge

// It counts the uploads of all the sender's players, even those that have been undone, and none of
// the undos that the sender has made.
pub type OwnChanges {
  sender: Str,
  base: Int,

  // By the id of each entry that they've added or moved, the index of the last slot that they put
  // it in. `added` has the ids of those that they added.
  last_places: Map<Int, Size> = Map(),
  added: Set<Int> = Set(),

  // By the id of each entry whose latest move they were the first to repeat, the index of the slot
  // that they found it in. Such a move shows which track they dragged, so it helps to choose a
  // reading. The later stages leave it out, since it filled no slot: to them it's a friend's move,
  // which isn't made twice either.
  seconded: Map<Int, Size> = Map(),

  // The ids of the entries that they've removed, and that an undo has restored.
  undone_removals: Set<Int> = Set(),
}

pub fn OwnChanges.new(tracks: Tracks, sender: Str, base: Int) -> OwnChanges {
  claim result.are_of(tracks, sender, base)

  var own = OwnChanges { sender, base }
  for at, slot in tracks.slots {
    id = slot.entry.id
    if own.has_filled(slot) {
      edit last = own.last_places.get_or_insert(id, at)
      if tracks.slots[last].filled.version < slot.filled.version { last = at }
    }

    if own.has_seconded(slot, tracks) { own.seconded[id] = at }
    if own.had_removed(slot) { own.undone_removals.add(id) }
  }

  if not own.last_places.is_empty() {
    first = tracks.first_slots()
    own.added = Set.of(own.last_places.keys().filter(id => own.has_filled(tracks.slots[first[id]])))
  }

  own
}

// Whether they've added the slot's entry there, or moved it there.
fn OwnChanges.has_filled(self, slot: Slot) -> Bool {
  slot.filled.version > @base and slot.filled.by == @sender
}

fn OwnChanges.has_seconded(self, slot: Slot, tracks: Tracks) -> Bool {
  stamp = tracks.seconded.get(slot.entry.id) else return false
  stamp.version > @base and stamp.by == @sender and stamp.version == slot.placed().version
}

// Whether they removed the entry from this slot, before an undo put it back.
fn OwnChanges.had_removed(self, slot: Slot) -> Bool {
  slot.absences.any(absence => {
    not absence.was_moved and absence.left.version > @base and absence.left.is_upload_by(@sender)
  })
}

// Whether they've asked for a new place for the entry, by adding it, moving it or seconding a move.
fn OwnChanges.has_placed(self, id: Int) -> Bool { @last_places.has(id) or @seconded.has(id) }

// Whether they've asked for it to be in this slot, whose index is `at`.
fn OwnChanges.has_placed_in(self, slot: Slot, at: Size) -> Bool {
  @has_filled(slot) or @seconded.get(slot.entry.id) == at
}

// Whether this slot, whose index is `at`, is where they last put its entry, or else where they
// fetched it.
fn OwnChanges.is_last_place(self, slot: Slot, at: Size) -> Bool {
  if @last_places.get(slot.entry.id) is some(last) { last == at } else { slot.is_in(@base) }
}

// What has become of an entry that they fetched or added, given its latest slot.
fn OwnChanges.standing_of(self, slot: Slot, pinned: Set<Int>) -> Standing {
  match slot.vacated {
    some(removal) => if removal.is_upload_by(@sender) { :withdrawn } else { :gone }
    none => if pinned.has(slot.entry.id) { :pinned } else { :listed }
  }
}
