// Moves nothing if an upload agrees with the order that's there.
//
// One order can be read as different moves in two uploads, as when one of them also removes a
// track. Making the second's moves on top of the first's would give an order that neither sent.
part of merge

// If the upload is in an order that needs no moves, this takes those of listed entries out of the
// plan. That's today's order, or the one that the sender's earlier uploads have given it.
fn Draft.keep_agreed_order(
  edit self,
  tracks: Tracks,
  own: OwnChanges,
  upload: Upload,
  songs: [Song],
) {
  proved require own.are_of(tracks, upload.sender, upload.base)
  claim only_moves_less(old @plan, @plan, tracks)
  claim identical(@plan, old @plan)
    or can_agree(old self, tracks, songs)
    or not is_first_try(tracks, upload)

  sent = Set.of(@ids)
  listed = still_listed(tracks, sent)
  if not listed.any(id => @plan.moves.has(id)) { return }

  // Any appearance of a song can stand for an entry, but one that's read as gone is tried last.
  is_shared = tracks.slots.map(slot => slot.is_current() and sent.has(slot.entry.id))
  is_gone = @ids.map(id => id is some(it) and not listed.has(it))
  none_gone = is_gone.map(_ => false)
  in_todays_order = match_in_order(tracks, is_shared, songs, is_gone)
    else match_in_order(tracks, is_shared, songs, none_gone)
  if in_todays_order is some(places) {
    // If nobody has moved these entries, the moves give the same order, and may pass tracks that
    // the sender hasn't seen. So they're made, unless the rest could pass one that a pin refuses.
    was_moved = has_any_moved(tracks, upload.base, listed)
    if not was_moved and not tracks.pinned.any(id => @plan.moves.has(id)) { return }
    @plan.moves.retain((id, _) => not listed.has(id) or (tracks.pinned.has(id) and not was_moved))
    @anchor_at(places, is_gone, songs, tracks.slots.size)
  } else if @goes_on(tracks, own)
      and match_in_order(tracks, own_order(tracks, own, sent), songs, none_gone) is some(places) {
    @plan.moves.retain((id, _) => not listed.has(id))
    @anchor_at(places, none_gone, songs, tracks.slots.size)
  }
}

// Puts the additions among the slots that the other songs have been matched with.
fn Draft.anchor_at(edit self, places: [Size?], is_gone: [Bool], songs: [Song], slot_count: Size) {
  claim identical(@plan, Plan { ..old @plan, additions: @plan.additions })
  claim @plan.additions.size == (old @plan).additions.size
  claim every nth, addition in (old @plan).additions { @plan.additions[nth].0 == addition.0 }

  // An addition still goes by a neighbor that has gone, if that's in order with the rest.
  gone = List.filled_by(songs.size, at => if is_gone[at] { @anchors[at] } else { none })
  @anchors = gaps.filled_in(places, gone, slot_count)

  // A song's new appearances are those that no entry was matched with.
  var spots = Map<Song, Deque<Spot>>()
  for position, spot in find_spots(@anchors, slot_count) {
    if places[position] is none and not is_gone[position] {
      spots.get_or_insert(songs[position], Deque()).push_back(spot)
    }
  }

  for edit addition in @plan.additions {
    addition.1 = spots[addition.0].pop_front() else panic("each addition has a spot")
  }
}

// Whether the sender has added or moved something since their version, and removes nothing more.
fn Draft.goes_on(self, tracks: Tracks, own: OwnChanges) -> Bool {
  not own.last_places.is_empty()
    and not tracks.slots.any(slot => slot.is_current() and @plan.removals.has(slot.entry.id))
}

// For each slot, whether it's where the sender last put one of the `sent` entries, or else where
// they fetched it.
fn own_order(tracks: Tracks, own: OwnChanges, sent: Set<Int?>) -> List<Bool> {
  List.filled_by(tracks.slots.size, at => {
    sent.has(tracks.slots[at].entry.id) and own.is_last_place(tracks.slots[at], at)
  })
}

fn still_listed(tracks: Tracks, sent: Set<Int?>) -> Set<Int> {
  claim every id in result {
    any slot in tracks.slots { holds(slot, id) }
  }

  shared = tracks.slots.filter(slot => slot.is_current() and sent.has(slot.entry.id))
  Set.of(shared.map(slot => slot.entry.id))
}

// For each song, the index of a slot that has it. Returns none unless each slot that `is_wanted` is
// matched with a song, in order, and with none that `is_skipped`.
fn match_in_order(
  tracks: Tracks,
  is_wanted: [Bool],
  songs: [Song],
  is_skipped: [Bool],
) -> List<Size?>? {
  claim if result is some(places) {
    places.size == songs.size and are_in_order(places) and every at, slot in tracks.slots {
      if is_wanted.get(at) == true {
        any position, place in places { place == at and songs[position] == slot.entry.song }
      }
    }
  }

  var places: List<Size?> = List.filled(songs.size, none), position = 0
  for at, slot in tracks.slots {
    invariant every i, place in places {
      if place is some(earlier) { i < position and earlier < at }
    }

    if not is_wanted[at] { continue }
    while (try songs.get(position)) != slot.entry.song or is_skipped[position] { position += 1 }
    places[position] = at
    position += 1
  }

  places
}

// Whether an entry with one of these ids has been moved since the version `base`.
fn has_any_moved(tracks: Tracks, base: Int, ids: Set<Int>) -> Bool {
  (first, latest) = (tracks.first_slots(), tracks.latest_slots())
  ids.any(id => {
    tracks.slots[latest[id]].placed().version > max(base, tracks.slots[first[id]].filled.version)
  })
}
