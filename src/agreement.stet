// Leaves today's order alone if an upload agrees with it.
//
// One order can be read as different moves in two uploads, as when one of them also removes a
// track. Making the second's moves on top of the first's would give an order that neither sent.
part of merge

// If the entries that the upload shares with today's list are in its order already, this takes
// their moves out of the plan, and puts its additions among them as they are now.
fn Draft.keep_agreed_order(edit self, tracks: Tracks, base: Int, songs: [Song]) {
  listed = Set.of(@ids.filter_map(id => id)).intersection(Set.of(tracks.entries().map(it => it.id)))
  if not listed.any(id => @plan.moves.has(id)) { return }

  // Any appearance of a song can stand for an entry, but one that's read as gone is tried last.
  is_gone = @ids.map(id => id is some(it) and not listed.has(it))
  places = match_in_order(tracks, listed, songs, is_gone)
    else match_in_order(tracks, listed, songs, is_gone.map(_ => false))
    else return

  // If nobody has moved these entries, the moves give the same order, and may still pass tracks
  // that the sender hasn't seen. So they're made, unless a pin refuses one and the rest would pass
  // that.
  was_moved = has_any_moved(tracks, base, listed)
  if not was_moved and not tracks.pinned.any(id => @plan.moves.has(id)) { return }
  @plan.moves.retain((id, _) => not listed.has(id) or (tracks.pinned.has(id) and not was_moved))

  gone = List.filled_by(songs.size, at => if is_gone[at] { @anchors[at] } else { none })
  @anchors = filled_in(places, gone, tracks.slots.size)

  // A song's new appearances are those that no listed entry was matched with.
  var spots = Map<Song, Deque<Spot>>()
  for position, spot in find_spots(@anchors, tracks.slots.size) {
    if places[position] is none and not is_gone[position] {
      spots.get_or_insert(songs[position], Deque()).push_back(spot)
    }
  }

  for edit addition in @plan.additions {
    addition.1 = spots[addition.0].pop_front() else panic("each addition has a place")
  }
}

// For each song, the index of the slot that has it today. Returns none unless each of the `listed`
// entries is matched with one, in order, and with none that's skipped.
fn match_in_order(
  tracks: Tracks,
  listed: Set<Int>,
  songs: [Song],
  is_skipped: [Bool],
) -> List<Size?>? {
  var places: List<Size?> = List.filled(songs.size, none), position = 0
  for at, slot in tracks.slots {
    if not slot.is_current() or not listed.has(slot.entry.id) { continue }
    while (try songs.get(position)) != slot.entry.song or is_skipped[position] { position += 1 }
    places[position] = at
    position += 1
  }

  places
}

// Whether an entry with one of these ids has been moved since the version `base`.
fn has_any_moved(tracks: Tracks, base: Int, ids: Set<Int>) -> Bool {
  (first, latest) = (tracks.first_slots(), tracks.latest_slots())
  ids.any(id => {
    tracks.slots[latest[id]].placed().version > max(base, tracks.slots[first[id]].filled.version)
  })
}

// Adds those of the `others` that are in order with the anchors.
fn filled_in(take anchors: List<Size?>, others: [Size?], slot_count: Size) -> List<Size?> {
  for gap in gaps_between(anchors, slot_count) {
    for position in gap.first_step..gap.end_step {
      if others[position] is some(at) and gap.first_slot <= at < gap.end_slot {
        anchors[position] = at
      }
    }
  }

  anchors
}
