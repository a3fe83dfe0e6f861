// Chooses the steps that an upload is read as. The module inference finds the fewest moves, and
// this tells it what decides a tie: which entries are pinned or gone today, and what the sender has
// done since their version.
part of merge

// This is the slow part of an upload.
pub fn interpret(tracks: Tracks, sender: Str, base: Int, songs: [Song]) -> Upload {
  require tracks.has_version(base)

  spec seen = tracks.list_in(base).map(entry => entry.song)
  claim result.sender == sender and result.base == base
  claim spells(result.steps, seen, songs)
    and is_orderly(result.steps)
    and is_thrifty(result.steps, seen)

  // Reading it without the pins first shows which of its moves have been made already. That can
  // only be if something has been added or moved since its version, so one reading does otherwise.
  own = OwnChanges(tracks, sender, base)
  if tracks.slots.all(slot => slot.placed().version <= base) {
    return read_sparing(tracks.pinned, tracks, own, songs)
  }

  plain = read_sparing(Set(), tracks, own, songs)
  if tracks.pinned.is_empty() { return plain }
  drafted = draft(tracks, own, plain)
  Plan { removals, moves, .. } = drafted.plan
  made = drafted.moves_made(plain.steps)
  detour_if_pinned(
    plain,
    tracks.pinned,
    disturbs: id => removals.has(id) or moves.has(id),
    detour: () => read_around_pins(tracks, own, songs, made),
  )
}

// Tracks that change places can be read as a move of either. A move that has been `made` already
// leaves a pin alone, so its entry needn't be spared. Returns none if sparing the other pins would
// make one of the sender's own moves again, by moving the other track.
fn read_around_pins(tracks: Tracks, own: OwnChanges, songs: [Song], made: Set<Int>) -> Upload? {
  proved require tracks.has_version(own.base) and own.are_of(tracks, own.sender, own.base)

  sparing = read_sparing(tracks.pinned.difference(made), tracks, own, songs)
  still_made = draft(tracks, own, sparing).moves_made(sparing.steps)
  if made.any(id => own.has_placed(id) and not still_made.has(id)) { none } else { sparing }
}

// Of the shortest readings, this prefers one that leaves the entries with these ids alone.
fn read_sparing(spared: Set<Int>, tracks: Tracks, own: OwnChanges, songs: [Song]) -> Upload {
  proved require own.are_of(tracks, own.sender, own.base)
  spec seen = tracks.list_in(own.base).map(entry => entry.song)
  claim result.sender == own.sender and result.base == own.base
  claim spells(result.steps, seen, songs)
    and is_orderly(result.steps)
    and is_thrifty(result.steps, seen)

  steps = inference.infer(describe_fetched(spared, tracks, own, songs), songs)
  upload = Upload { sender: own.sender, base: own.base, steps }
  wanted = steps_in_own_places(tracks, own, upload, songs)
  if wanted.is_empty() { return upload }
  Upload { ..upload, steps: inference.prefer_at(wanted, upload.steps, songs) }
}

// What has become of each entry of the sender's version, if those that are `spared` count as
// pinned.
fn describe_fetched(
  spared: Set<Int>,
  tracks: Tracks,
  own: OwnChanges,
  songs: [Song],
) -> List<Fetched> {
  claim result.map(item => item.song) == tracks.list_in(own.base).map(entry => entry.song)

  (latest, fitting) = (tracks.latest_slots(), fitting_ids(tracks, own, songs))
  seen_slots(tracks, own.base).map(at => {
    Entry { id, song } = tracks.slots[at].entry
    standing = own.standing_of(tracks.slots[latest[id]], spared)
    item = Fetched { song, standing, was_moved: own.has_placed(id), fits: fitting.has(id) }
    if own.undone_removals.has(id) and standing is not :withdrawn {
      Fetched { ..item, standing: :withdrawn, if_sent_back: standing }
    } else {
      item
    }
  })
}

// If the sender has moved any fetched entry, this matches as many of the songs as it can with where
// they fetched them or have put them since. It returns the ids of those that are where they were.
pub fn fitting_ids(tracks: Tracks, own: OwnChanges, songs: [Song]) -> Set<Int> {
  base = own.base
  if not tracks.slots.any(slot => slot.is_in(base) and own.has_placed(slot.entry.id)) {
    return Set()
  }

  // An entry that's gone is left out, since a move of it leaves no trace.
  listed = Set.of(tracks.entries().map(entry => entry.id))
  var places = List<read Slot>()
  for at, slot in tracks.slots {
    if listed.has(slot.entry.id) and (slot.is_in(base) or own.has_placed_in(slot, at)) {
      places.push(slot)
    }
  }

  pairs = pairing.longest(songs, places.map(slot => slot.entry.song))
  Set.of(pairs.filter_map(((_, at)) => if places[at].is_in(base) {
    places[at].entry.id
  } else {
    none
  }))
}

// By position, the steps that would put a song just where its sender has put it before.
fn steps_in_own_places(
  tracks: Tracks,
  own: OwnChanges,
  upload: Upload,
  songs: [Song],
) -> Map<Size, Step> {
  proved require own.are_of(tracks, upload.sender, upload.base)

  if own.last_places.is_empty() and own.seconded.is_empty() { return Map() }

  // Friends' moves are matched too, so that a step of the sender's can't take their place.
  (seen, steps) = (seen_slots(tracks, upload.base), Set.of(upload.steps))
  taken = steps_taken(tracks, own, seen, upload)
  placed = List.filled_by(taken.size, at => {
    slot = tracks.slots[at]
    is_left_behind = own.added.has(slot.entry.id) and not own.is_last_place(slot, at)
    if steps.has(try taken[at]) and not is_left_behind { some(slot.entry.song) } else { none }
  })

  var wanted = Map<Size, Step>()
  for (at, position) in gaps.pair_up(kept_slots(seen, upload.steps), placed, songs) {
    if own.has_placed(tracks.slots[at].entry.id) and taken[at] is some(step) {
      wanted[position] = step
    }
  }

  wanted
}
