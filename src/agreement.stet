// Moves nothing if an upload agrees with the order that's there.
//
// One order can be read as different moves in two uploads, as when one of them also removes a
// track. Making the second's moves on top of the first's would give an order that neither sent.
part of merge

// If the upload moves a listed entry, but is in an order that needs no moves, this lays it out by
// that order. That's today's, or the one that the sender's earlier uploads have given it.
fn agreed_layout(
  tracks: Tracks,
  own: OwnChanges,
  seen: [Size],
  upload: Upload,
  matching: Matching,
  removals: Set<Int>,
) -> Layout? {
  proved require own.are_of(tracks, upload.sender, upload.base) and tracks.has_version(upload.base)
  proved require is_matched(tracks, upload, seen, matching)
  claim if result is some(layout) {
    layout.spots.size == upload.steps.size
      and are_listed(layout.settled, tracks)
      and (if is_first_try(tracks, upload) { is_agreed(tracks, upload) })
  }

  // Nothing has been done since the latest version, so all the moves of an upload of that are new.
  if upload.base == tracks.version { return none }

  (sent, moving) = (Set.of(matching.ids), matching.moving_ids())
  listed = still_listed(tracks, sent)
  if not listed.has_any(moving) { return none }

  prove moves_a_listed_entry(matching, tracks)
  songs = songs_of(tracks, seen, upload.steps)
  proof agreement_is_agreed(tracks, upload, seen, matching, songs)
  is_gone = matching.ids.map(id => id is some(it) and not listed.has(it))
  overlap = Overlap { tracks, matching, songs, sent, listed, is_gone }
  match overlap.match_todays_order() {
    some(places) if has_any_moved(tracks, upload.base, listed) => overlap.keep_todays_order(places)
    some(places) => overlap.stop_at_a_pin(places, moving)
    none => {
      proof first_try_has_no_places(tracks, own, upload)
      overlap.keep_own_order(own, removals)
    }
  }
}

// What an upload shares with today's list. `sent` has the ids of its entries, and `listed` those of
// them that are in the list. `songs` and `is_gone` have an item for each step.
type Overlap {
  tracks: read Tracks,
  matching: read Matching,
  songs: List<Song>,
  sent: Set<Int?>,
  listed: Set<Int>,
  is_gone: List<Bool>,
}

// Any appearance of a song can stand for an entry, but one that's read as gone is tried last.
fn Overlap.match_todays_order(self) -> List<Size?>? {
  proved require every id in @matching.ids { @sent.has(id) }
  claim if result is some(places) { are_matched(places, @tracks.slots, @matching.ids, @songs) }

  is_shared = @tracks.slots.map(slot => slot.is_current() and @sent.has(slot.entry.id))
  match_in_order(@tracks, is_shared, @songs, @is_gone)
    else match_in_order(@tracks, is_shared, @songs, @is_gone.map(_ => false))
}

// The upload has today's order, which moves since its version have made. So it moves nothing.
fn Overlap.keep_todays_order(self, places: [Size?]) -> Layout {
  @lay_out(places, @is_gone, @listed)
}

// The upload has today's order, and nobody has moved these entries. Its moves give the same order,
// and may pass tracks that its sender hasn't seen, so they're made. But if a pin refuses one, the
// rest could pass that entry. Then none is made, and the refused one is left to be reported.
fn Overlap.stop_at_a_pin(self, places: [Size?], moving: Set<Int>) -> Layout? {
  claim if result is some(layout) { @settles(layout) }

  if not @tracks.pinned.has_any(moving) { return none }
  @lay_out(places, @is_gone, @listed.difference(@tracks.pinned))
}

// The upload isn't in today's order. It still moves nothing if it only goes on from its sender's
// earlier ones: it removes nothing more, and has its entries in the order that those left them in.
fn Overlap.keep_own_order(self, own: OwnChanges, removals: Set<Int>) -> Layout? {
  claim if result is some(layout) { @settles(layout) and not own.last_places.is_empty() }

  slots = @tracks.slots
  if own.last_places.is_empty() { return none }
  if slots.any(slot => slot.is_current() and removals.has(slot.entry.id)) { return none }

  is_last = List.filled_by(slots.size, at => {
    @sent.has(slots[at].entry.id) and own.is_last_place(slots[at], at)
  })

  none_gone = @is_gone.map(_ => false)
  @lay_out(try match_in_order(@tracks, is_last, @songs, none_gone), none_gone, @listed)
}

// Puts the additions among the `places` that the other songs have been matched with.
fn Overlap.lay_out(self, places: [Size?], is_gone: [Bool], take settled: Set<Int>) -> Layout {
  claim result.spots.size == @matching.anchors.size and identical(result.settled, old settled)

  // An addition still goes by a neighbor that has gone, if that's in order with the rest.
  slot_count = @tracks.slots.size
  gone = List.filled_by(@songs.size, at => if is_gone[at] { @matching.anchors[at] } else { none })
  anchors = gaps.filled_in(places, gone, slot_count)

  // A song's new appearances are those that no entry was matched with.
  var unmatched = Map<Song, Deque<Spot>>()
  for position, spot in find_spots(anchors, slot_count) {
    if places[position] is none and not is_gone[position] {
      unmatched.get_or_insert(@songs[position], Deque()).push_back(spot)
    }
  }

  // A move that isn't settled is refused, and its spot only tells the report where it was to go.
  var spots = find_spots(@matching.anchors, slot_count)
  for position, id in @matching.ids {
    if id is not none { continue }
    spots[position] = unmatched[@songs[position]].pop_front() else panic("each addition has a spot")
  }

  Layout { anchors, spots, settled }
}

fn songs_of(tracks: Tracks, seen: [Size], steps: [Step]) -> List<Song> {
  steps.map(step => match step {
    :keep(from) | :move(from) => tracks.slots[seen[from]].entry.song
    :add(song) => song
  })
}

fn still_listed(tracks: Tracks, sent: Set<Int?>) -> Set<Int> {
  claim are_listed(result, tracks)

  shared = tracks.slots.filter(slot => slot.is_current() and sent.has(slot.entry.id))
  Set.of(shared.map(slot => slot.entry.id))
}

// For each song, the index of a slot that has it. Returns none unless each slot that `is_wanted` is
// matched with a song, in order, and with none that `is_skipped`.
fn match_in_order(
  tracks: Tracks,
  is_wanted: [Bool],
  songs: [Song],
  is_skipped: [Bool],
) -> List<Size?>? {
  claim if result is some(places) {
    places.size == songs.size and are_in_order(places) and every at, slot in tracks.slots {
      if is_wanted.get(at) == true {
        any position, place in places { place == at and songs[position] == slot.entry.song }
      }
    }
  }

  var places: List<Size?> = List.filled(songs.size, none), position = 0
  for at, slot in tracks.slots {
    invariant every i, place in places {
      if place is some(earlier) { i < position and earlier < at }
    }

    if not is_wanted[at] { continue }
    while (try songs.get(position)) != slot.entry.song or is_skipped[position] { position += 1 }
    places[position] = at
    position += 1
  }

  places
}

// Whether an entry with one of these ids has been moved since the version `base`.
fn has_any_moved(tracks: Tracks, base: Int, ids: Set<Int>) -> Bool {
  (first, latest) = (tracks.first_slots(), tracks.latest_slots())
  ids.any(id => {
    tracks.slots[latest[id]].placed().version > max(base, tracks.slots[first[id]].filled.version)
  })
}
