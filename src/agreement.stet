// Leaves today's order alone if an upload agrees with it.
//
// One order can be read as different moves in two uploads, as when one of them also removes a
// track. Making the second's moves on top of the first's would give an order that neither sent.
part of merge

// If the entries that the upload shares with today's list are in its order already, this takes
// their moves out of the plan, and puts its additions among them as they are now.
fn Draft.keep_agreed_order(edit self, tracks: Tracks, base: Int, songs: [Song]) {
  claim only_moves_less(old @plan, @plan, tracks)
  claim identical(@plan, old @plan) or can_agree(old self, tracks, songs)

  listed = still_listed(tracks, @ids)
  if not listed.any(id => @plan.moves.has(id)) { return }

  // Any appearance of a song can stand for an entry, but one that's read as gone is tried last.
  is_gone = @ids.map(id => id is some(it) and not listed.has(it))
  places = match_in_order(tracks, @ids, songs, is_gone)
    else match_in_order(tracks, @ids, songs, is_gone.map(_ => false))
    else return

  // If nobody has moved these entries, the moves give the same order, and may pass tracks that the
  // sender hasn't seen. So they're made, unless a pin refuses one, which the rest could then pass.
  was_moved = has_any_moved(tracks, base, listed)
  if not was_moved and not tracks.pinned.any(id => @plan.moves.has(id)) { return }
  @plan.moves.retain((id, _) => not listed.has(id) or (tracks.pinned.has(id) and not was_moved))

  // An addition still goes by a neighbor that has gone, if that's in order with the rest.
  gone = List.filled_by(songs.size, at => if is_gone[at] { @anchors[at] } else { none })
  @anchors = filled_in(places, gone, tracks.slots.size)

  // A song's new appearances are those that no listed entry was matched with.
  spots = find_spots(@anchors, tracks.slots.size)
  unmatched =
    List.filled_by(songs.size, at => at).filter(at => places[at] is none and not is_gone[at])
  respot(edit @plan.additions, unmatched.map(at => (songs[at], spots[at])))
}

fn still_listed(tracks: Tracks, ids: [Int?]) -> Set<Int> {
  claim every id in result {
    any slot in tracks.slots { holds(slot, id) }
  }

  sent = Set.of(ids)
  Set.of(
    tracks.slots
      .filter(slot => slot.is_current() and sent.has(slot.entry.id))
      .map(slot => slot.entry.id)
  )
}

// Gives the additions of each song the first of its `spots`.
fn respot(edit additions: List<(Song, Spot)>, spots: [(Song, Spot)]) {
  claim additions.size == (old additions).size
  claim every nth, addition in old additions { additions[nth].0 == addition.0 }

  var free = Map<Song, Deque<Spot>>()
  for (song, spot) in spots { free.get_or_insert(song, Deque()).push_back(spot) }
  for edit addition in additions {
    addition.1 = free[addition.0].pop_front() else panic("each addition has a spot")
  }
}

// For each song, the index of the slot that has it today. Returns none unless each listed entry
// with one of these `ids` is matched with one, in order, and with none that's skipped.
fn match_in_order(tracks: Tracks, ids: [Int?], songs: [Song], is_skipped: [Bool]) -> List<Size?>? {
  claim if result is some(places) { are_matched(places, tracks.slots, ids, songs) }

  sent = Set.of(ids)
  var places: List<Size?> = List.filled(songs.size, none), position = 0
  for at, slot in tracks.slots {
    invariant every i, place in places {
      if place is some(earlier) { i < position and earlier < at }
    }

    if not slot.is_current() or not sent.has(slot.entry.id) { continue }
    while (try songs.get(position)) != slot.entry.song or is_skipped[position] { position += 1 }
    places[position] = at
    position += 1
  }

  places
}

// Whether an entry with one of these ids has been moved since the version `base`.
fn has_any_moved(tracks: Tracks, base: Int, ids: Set<Int>) -> Bool {
  (first, latest) = (tracks.first_slots(), tracks.latest_slots())
  ids.any(id => {
    tracks.slots[latest[id]].placed().version > max(base, tracks.slots[first[id]].filled.version)
  })
}

// Adds those of the `others` that are in order with the anchors.
fn filled_in(take anchors: List<Size?>, others: [Size?], slot_count: Size) -> List<Size?> {
  for gap in gaps_between(anchors, slot_count) {
    for position in gap.first_step..gap.end_step {
      if others[position] is some(at) and gap.first_slot <= at < gap.end_slot {
        anchors[position] = at
      }
    }
  }

  anchors
}
