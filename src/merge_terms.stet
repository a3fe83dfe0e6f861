// The terms in which claims speak of an upload. None of this runs.
part of merge

pub spec fn was_seen(tracks: Tracks, version: Int, id: Int) -> Bool {
  any slot in tracks.slots { slot.entry.id == id and was_filled(slot, version) }
}

// The slots of the sender's version, which the steps name by position.
pub spec fn fetched_slots(tracks: Tracks, upload: Upload) -> [Slot] {
  tracks.slots.filter(slot => was_filled(slot, upload.base))
}

pub spec fn was_sent(tracks: Tracks, upload: Upload, id: Int) -> Bool {
  fetched = fetched_slots(tracks, upload)
  any step in upload.steps {
    step is :keep(from) | :move(from) and from < fetched.size and fetched[from].entry.id == id
  }
}

pub spec fn was_dragged(tracks: Tracks, upload: Upload, id: Int) -> Bool {
  fetched = fetched_slots(tracks, upload)
  any step in upload.steps {
    step is :move(from) and from < fetched.size and fetched[from].entry.id == id
  }
}

// Whether one of the sender's uploads has removed the entry since the version `base`, and an undo
// has restored it.
pub spec fn was_restored(tracks: Tracks, sender: Str, base: Int, id: Int) -> Bool {
  any slot in tracks.slots {
    slot.entry.id == id and any absence in slot.absences {
      not absence.was_moved
        and absence.left.version > base
        and absence.left.by == sender
        and absence.left.origin is none
    }
  }
}

// Whether the upload asks for the entry's removal, and isn't repeating one that was undone.
pub spec fn was_left_out(tracks: Tracks, upload: Upload, id: Int) -> Bool {
  was_seen(tracks, upload.base, id)
    and not was_sent(tracks, upload, id)
    and not was_restored(tracks, upload.sender, upload.base, id)
}

// Whether the sender added the entry after the version `base`.
spec fn is_own_addition(tracks: Tracks, sender: Str, base: Int, id: Int) -> Bool {
  any slot in tracks.slots {
    slot.entry.id == id
      and is_first_slot(tracks, slot)
      and slot.filled.version > base
      and slot.filled.by == sender
  }
}

// Whether they did, and one of the steps adds its song.
pub spec fn may_repeat(tracks: Tracks, upload: Upload, id: Int) -> Bool {
  is_own_addition(tracks, upload.sender, upload.base, id) and any slot in tracks.slots {
    slot.entry.id == id and upload.steps.has(:add(slot.entry.song))
  }
}

// Whether the upload has to leave the entry where it is.
pub spec fn must_stay(tracks: Tracks, upload: Upload, id: Int) -> Bool {
  tracks.pinned.has(id)
    or not (was_dragged(tracks, upload, id)
      or was_left_out(tracks, upload, id)
      or may_repeat(tracks, upload, id))
}

// The sender has added and moved nothing since their version, so no step can be taken for a retry.
pub spec fn is_first_try(tracks: Tracks, upload: Upload) -> Bool {
  every slot in tracks.slots {
    slot.filled.version <= upload.base or slot.filled.by != upload.sender
  }
}

// The id of the entry whose place the step decides. A step that keeps an entry has no say once a
// friend has moved or removed it, and one that moves an entry has none if it's gone or pinned.
pub spec fn placed_by(tracks: Tracks, upload: Upload, position: Int) -> Int? {
  fetched = fetched_slots(tracks, upload)
  match try upload.steps.get(position) {
    :keep(from) => {
      slot = try fetched.get(from)
      if slot.vacated is none { slot.entry.id } else { none }
    }
    :move(from) => {
      entry = (try fetched.get(from)).entry
      if tracks.lists(entry) and not tracks.pinned.has(entry.id) { entry.id } else { none }
    }
    :add(_) => tracks.new_id(additions_in(upload.steps[..position]))
  }
}

pub spec fn additions_in(steps: [Step]) -> Int { steps.count(step => step is :add(_)) }

// Whether one of the steps adds this entry.
pub spec fn is_added(tracks: Tracks, upload: Upload, entry: Entry) -> Bool {
  any position, step in upload.steps {
    step == :add(entry.song) and placed_by(tracks, upload, position) == entry.id
  }
}

// Whether the list has changed since the sender's version, and the steps move one of its entries,
// though the upload has the songs of all that it shares with the list in today's order.
pub spec fn is_agreed(tracks: Tracks, upload: Upload) -> Bool {
  upload.base < tracks.version
    and (any slot in tracks.slots {
      slot.vacated is none and was_dragged(tracks, upload, slot.entry.id)
    })
    and any places: [Size?] { has_todays_order(places, tracks, upload) }
}

// `places` has, for some of the steps, the index of a slot with the same song.
spec fn has_todays_order(places: [Size?], tracks: Tracks, upload: Upload) -> Bool {
  are_in_order(places) and every at, slot in tracks.slots {
    if slot.vacated is none and was_sent(tracks, upload, slot.entry.id) {
      any position, place in places {
        place == at and song_at(tracks, upload, position) == slot.entry.song
      }
    }
  }
}

spec fn are_in_order(places: [Size?]) -> Bool {
  every j in 0..places.size {
    every i in 0..j {
      if places[i] is some(a) and places[j] is some(b) { a < b }
    }
  }
}

spec fn song_at(tracks: Tracks, upload: Upload, position: Int) -> Song? {
  match try upload.steps.get(position) {
    :keep(from) | :move(from) => (try fetched_slots(tracks, upload).get(from)).entry.song
    :add(song) => song
  }
}
