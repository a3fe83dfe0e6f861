// Finds the entry that each of an upload's steps stands for, and the steps that have been taken
// already, since its version.
part of merge

// For each step, `ids` has its entry unless that's new. `anchors` has the index of a slot that
// stands for the step if it needs nothing done: it keeps an entry, or it has been taken already.
data Matching { ids: List<Int?>, anchors: List<Size?> }

// The ids of the entries that the steps still have to move.
fn Matching.moving_ids(self) -> Set<Int> {
  claim every id in result { is_moving(self, id) }

  var moving = Set<Int>()
  for position, anchor in @anchors {
    if anchor is none and @ids[position] is some(id) { moving.add(id) }
  }

  moving
}

fn match_steps(tracks: Tracks, own: OwnChanges, seen: [Size], upload: Upload) -> Matching {
  proved require own.are_of(tracks, upload.sender, upload.base)
  claim are_anchors(result.anchors, tracks, seen, upload)
  claim are_ids(result.ids, tracks, seen, upload, result.anchors)

  matcher = Matcher { tracks, own, seen, upload, taken: steps_taken(tracks, own, seen, upload) }
  anchors = matcher.find_anchors()
  Matching { ids: matcher.entry_ids(anchors), anchors }
}

// For each slot, the step by which this upload would only fill it again, if there's one. That's a
// move that a friend or an undo has made too, or anything that the sender did, as when their player
// missed the reply and tries again. Their own step counts even if it has been undone since, so a
// retry doesn't redo it.
fn steps_taken(tracks: Tracks, own: OwnChanges, seen: [Size], upload: Upload) -> List<Step?> {
  proved require own.are_of(tracks, upload.sender, upload.base)
  claim are_taken(result, tracks, seen, upload)

  positions = positions_by_id(tracks, seen)
  tracks.slots.map(slot => {
    if slot.is_in(upload.base) or not (own.has_filled(slot) or slot.is_current()) { return none }

    if positions.get(slot.entry.id) is some(from) { return some(Step.move(from)) }
    if own.added.has(slot.entry.id) { Step.add(slot.entry.song) } else { none }
  })
}

fn positions_by_id(tracks: Tracks, seen: [Size]) -> Map<Int, Size> {
  claim every id, from in result {
    from < seen.size and seen[from] < tracks.slots.size and tracks.slots[seen[from]].entry.id == id
  }

  var positions = Map<Int, Size>()
  for from, at in seen { positions[tracks.slots[at].entry.id] = from }
  positions
}

fn kept_slots(seen: [Size], steps: [Step]) -> List<Size?> {
  steps.map(step => if step is :keep(from) { seen[from] } else { none })
}

// `seen` has the slots of the sender's version, and `taken` the step that each slot can stand for.
type Matcher {
  tracks: read Tracks,
  own: read OwnChanges,
  seen: [Size],
  upload: read Upload,
  taken: List<Step?>,
}

// An entry that the sender has added may have been in several places, and can only stand for one
// step. The best match of them all would take a search, so this tries the likeliest ones in turn.
fn Matcher.find_anchors(self) -> List<Size?> {
  proved require @is_sound()
  claim are_anchors(result, @tracks, @seen, @upload)

  kept = kept_slots(@seen, @upload.steps)
  by_last = @with_last_places(kept)
  if not @moves_an_addition(by_last) { return by_last }

  // The upload may go on from the one that added the entries.
  by_first = @with_first_places(kept)
  if not @moves_an_addition(by_first) { return by_first }

  @fill_in(kept, by_last)
}

// Fills in the anchors `by_last` with the added entries' other places. If that would move a pinned
// one, the pinned ones are matched first, so long as that needs no more moves.
fn Matcher.fill_in(self, kept: [Size?], by_last: [Size?]) -> List<Size?> {
  proved require @is_sound() and by_last.size == @upload.steps.size

  plain = @with_any_places(by_last)
  moved = Matching { ids: @entry_ids(plain), anchors: plain }.moving_ids().intersection(@own.added)
  detour_if_pinned(plain, @tracks.pinned, disturbs: id => moved.has(id), detour: () => {
    pinned_first = @with_last_places(@with_pinned_places(kept))
    is_longer = pinned_first.count(at => at is none) > by_last.count(at => at is none)
    if is_longer { none } else { @with_any_places(pinned_first) }
  })
}

fn Matcher.with_last_places(self, anchors: [Size?]) -> List<Size?> {
  @extend(anchors, (id, at) => @own.last_places[id] == at)
}

fn Matcher.with_pinned_places(self, anchors: [Size?]) -> List<Size?> {
  @extend(anchors, (id, at) => @own.last_places[id] == at and @tracks.pinned.has(id))
}

fn Matcher.with_first_places(self, anchors: [Size?]) -> List<Size?> {
  first = @tracks.first_slots()
  @extend(anchors, (id, at) => first[id] == at)
}

fn Matcher.with_any_places(self, anchors: [Size?]) -> List<Size?> {
  @extend(anchors, (_, _) => true)
}

// Anchors as many more steps as it can. An added entry stands for one at most, and only by a slot
// for whose id and index `is_place` is true.
fn Matcher.extend(self, take anchors: List<Size?>, is_place: fn(Int, Size) -> Bool) -> List<Size?> {
  claim result.size == (old anchors).size
  claim every position, anchor in result {
    anchor == (old anchors)[position]
      or (anchor is some(at)
        and at < @taken.size
        and position < @upload.steps.size
        and @taken[at] == @upload.steps[position])
  }

  var used = anchored_ids(@tracks, anchors)
  offered = List.filled_by(@taken.size, at => {
    id = @tracks.slots[at].entry.id
    if @own.added.has(id) and (used.has(id) or not is_place(id, at)) { none } else { @taken[at] }
  })

  for (at, position) in gaps.pair_up(anchors, offered, @upload.steps) {
    if @taken[at] != @upload.steps[position] { panic("only equal steps are paired") }
    if used.add(@tracks.slots[at].entry.id) { anchors[position] = at }
  }

  anchors
}

// Whether a step without an anchor adds a song of which the sender has added an entry to spare.
fn Matcher.moves_an_addition(self, anchors: [Size?]) -> Bool {
  if @own.added.is_empty() { return false }

  spare = spare_additions(@tracks, @own, anchors)
  for position, step in @upload.steps {
    if anchors[position] is none and step is :add(song) and spare.has(song) { return true }
  }

  false
}

// The id of the entry that each step stands for, unless it's a new one. An addition without an
// anchor moves an entry that the sender has added already, for as long as there's one to spare.
fn Matcher.entry_ids(self, anchors: [Size?]) -> List<Int?> {
  proved require @is_sound() and anchors.size == @upload.steps.size
  claim are_ids(result, @tracks, @seen, @upload, anchors)

  // They're moved in the same order as a song's fetched appearances, from the end of the queue.
  var spare = spare_additions(@tracks, @own, anchors), ids = List<Int?>()
  if not spare.is_empty() {
    latest = @tracks.latest_slots()
    for _, edit queue in spare {
      queue.sort_by(id => {
        standing = @own.standing_of(@tracks.slots[latest[id]], @tracks.pinned)
        inference.move_rank(standing, was_moved: true)
      })

      queue.reverse()
    }
  }

  for position, step in @upload.steps {
    invariant are_by_song(spare, @tracks, @own) and ids.size == position
    invariant every i, id in ids {
      is_id_for(id, @upload.steps[i], anchors[i], @tracks, @seen, @upload)
    }

    ids.push(match step {
      :keep(from) | :move(from) => @tracks.slots[@seen[from]].entry.id
      :add(_) if anchors[position] is some(at) => @tracks.slots[at].entry.id
      :add(song) => if edit spare.get(song) is some(queue) { queue.pop() } else { none }
    })
  }

  ids
}

// By song, the ids of the sender's added entries that have no anchor.
fn spare_additions(tracks: Tracks, own: OwnChanges, anchors: [Size?]) -> Map<Song, List<Int>> {
  claim are_by_song(result, tracks, own)

  taken = anchored_ids(tracks, anchors)
  spare = own.added.keys().filter(id => not taken.has(id))
  spare.group_by(id => tracks.slots[own.last_places[id]].entry.song)
}

fn anchored_ids(tracks: Tracks, anchors: [Size?]) -> Set<Int> {
  Set.of(anchors.filter_map(anchor => tracks.slots[try anchor].entry.id))
}
