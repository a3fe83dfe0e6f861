// Matches an upload's steps with what has been done since its version.
part of merge

// For each slot, the step by which this upload would only fill it again, if there's one. That's a
// move that a friend or an undo has made too, or anything that the sender did, as when their player
// missed the reply and tries again. Their own step counts even if it has been undone since, so a
// retry doesn't redo it.
fn repeatable_steps(tracks: Tracks, own: OwnChanges, seen: [Size], upload: Upload) -> List<Step?> {
  proved require own.are_of(tracks, upload.sender, upload.base)
  claim result.size == tracks.slots.size
  claim every at, done in result {
    if done is some(step) {
      step is not :keep(_) and stands_for(at, step, tracks, seen, upload)
    }
  }

  positions = positions_by_id(tracks, seen)
  tracks.slots.map(slot => {
    if slot.is_in(upload.base) or not (own.has_filled(slot) or slot.is_current()) { return none }

    if positions.get(slot.entry.id) is some(from) { return some(Step.move(from)) }
    if own.added.has(slot.entry.id) { Step.add(slot.entry.song) } else { none }
  })
}

// For each step that needs nothing done, returns the index of the slot that stands for it. Those
// are the steps that keep an entry, and those that repeat what was done since the sender's version.
fn find_anchors(tracks: Tracks, own: OwnChanges, seen: [Size], upload: Upload) -> List<Size?> {
  proved require own.are_of(tracks, upload.sender, upload.base)
  claim are_anchors(result, tracks, seen, upload)

  done = repeatable_steps(tracks, own, seen, upload)
  repeats = Repeats { tracks, own, steps: upload.steps, done }
  kept = kept_slots(seen, upload.steps)
  by_last = repeats.extend(kept, (id, at) => own.last_places[id] == at)
  if own.added.is_empty() or not repeats.moves_an_addition(by_last) { return by_last }

  // An added entry's other places count too. The best match of them all would take a search, so
  // they only fill in, unless the upload goes on from the one that added the entries.
  first = tracks.first_slots()
  by_first = repeats.extend(kept, (id, at) => first[id] == at)
  if not repeats.moves_an_addition(by_first) { return by_first }

  plain = repeats.extend(by_last, (_, _) => true)
  ids = entry_ids(tracks, own, seen, upload, plain)
  if not moves_pinned_addition(tracks, upload, plain, ids) { return plain }

  // Pinned entries are left alone if that needs no more moves.
  by_pins = repeats.extend(kept, (id, at) => own.last_places[id] == at and tracks.pinned.has(id))
  around_pins = repeats.extend(by_pins, (id, at) => own.last_places[id] == at)
  if around_pins.count(at => at is none) > by_last.count(at => at is none) { return plain }
  repeats.extend(around_pins, (_, _) => true)
}

fn kept_slots(seen: [Size], steps: [Step]) -> List<Size?> {
  steps.map(step => if step is :keep(from) { seen[from] } else { none })
}

// `done` has the step that would fill each slot again.
type Repeats { tracks: read Tracks, own: read OwnChanges, steps: [Step], done: [Step?] }

// Anchors as many more steps as it can. An added entry stands for one at most, and only by a slot
// for whose id and index `is_place` is true.
fn Repeats.extend(self, take anchors: List<Size?>, is_place: fn(Int, Size) -> Bool) -> List<Size?> {
  claim result.size == (old anchors).size
  claim every position, anchor in result {
    anchor == (old anchors)[position]
      or (anchor is some(at)
        and at < @done.size
        and position < @steps.size
        and @done[at] == @steps[position])
  }

  var taken = anchored_ids(@tracks, anchors)
  offered = List.filled_by(@done.size, at => {
    id = @tracks.slots[at].entry.id
    if @own.added.has(id) and (taken.has(id) or not is_place(id, at)) { none } else { @done[at] }
  })

  for (at, position) in pairs_in_gaps(anchors, offered, @steps) {
    if @done[at] != @steps[position] { panic("only equal steps are paired") }
    if taken.add(@tracks.slots[at].entry.id) { anchors[position] = at }
  }

  anchors
}

// Whether a step without an anchor adds a song of which the sender has added an entry to spare.
fn Repeats.moves_an_addition(self, anchors: [Size?]) -> Bool {
  spare = spare_additions(@tracks, @own, anchors)
  for position, step in @steps {
    if anchors[position] is none and step is :add(song) and spare.has(song) { return true }
  }

  false
}

// Whether a step without an anchor moves a pinned entry that the sender has added.
fn moves_pinned_addition(tracks: Tracks, upload: Upload, anchors: [Size?], ids: [Int?]) -> Bool {
  for position, step in upload.steps {
    if anchors[position] is none
        and step is :add(_)
        and ids[position] is some(id)
        and tracks.pinned.has(id) {
      return true
    }
  }

  false
}

fn anchored_ids(tracks: Tracks, anchors: [Size?]) -> Set<Int> {
  Set.of(anchors.filter_map(anchor => tracks.slots[try anchor].entry.id))
}

// By song, the ids of the sender's added entries that have no anchor.
fn spare_additions(tracks: Tracks, own: OwnChanges, anchors: [Size?]) -> Map<Song, List<Int>> {
  claim are_by_song(result, tracks, own)

  taken = anchored_ids(tracks, anchors)
  spare = own.added.keys().filter(id => not taken.has(id))
  spare.group_by(id => tracks.slots[own.last_places[id]].entry.song)
}

// Pairs as many slots with equal steps as can be in order, between each two anchors.
fn pairs_in_gaps<T: Key + Copy>(anchors: [Size?], slots: [T?], steps: [T]) -> List<(Size, Size)> {
  var pairs = List<(Size, Size)>()
  for gap in gaps_between(anchors, slots.size) {
    var items = List<T>(), indexes = List<Size>()
    for at in gap.first_slot..gap.end_slot {
      items.push(slots[at] else continue)
      indexes.push(at)
    }

    for (item, step) in pairing.longest(items, steps[gap.first_step..gap.end_step]) {
      pairs.push((indexes[item], gap.first_step + step))
    }
  }

  pairs
}

// A run of additions and moves, and the slots between the anchors on either side of it.
data Gap { first_step: Size, end_step: Size, first_slot: Size, end_slot: Size }

fn gaps_between(anchors: [Size?], slot_count: Size) -> List<Gap> {
  var gaps = List<Gap>(), first_step = 0, first_slot = 0
  for end_step in 0..=anchors.size {
    end_slot = if end_step == anchors.size { slot_count } else { anchors[end_step] else continue }
    if first_step < end_step {
      gaps.push(Gap { first_step, end_step, first_slot, end_slot })
    }

    (first_step, first_slot) = (end_step + 1, end_slot + 1)
  }

  gaps
}

// The id of the entry that each step stands for, unless it's a new one. An addition without an
// anchor moves an entry that the sender has added already, for as long as there's one to spare.
fn entry_ids(
  tracks: Tracks,
  own: OwnChanges,
  seen: [Size],
  upload: Upload,
  anchors: [Size?],
) -> List<Int?> {
  proved require anchors.size == upload.steps.size
    and own.are_of(tracks, upload.sender, upload.base)
  claim are_ids(result, tracks, seen, upload, anchors)

  var spare = spare_additions(tracks, own, anchors), ids = List<Int?>()
  if not spare.is_empty() {
    latest = tracks.latest_slots()
    for _, edit queue in spare {
      queue.sort_by(id => Int(own.standing_of(tracks.slots[latest[id]], tracks.pinned)))
      queue.reverse()
    }
  }

  for position, step in upload.steps {
    invariant are_by_song(spare, tracks, own) and ids.size == position
    invariant every i, id in ids {
      is_id_for(id, upload.steps[i], anchors[i], tracks, seen, upload)
    }

    ids.push(match step {
      :keep(from) | :move(from) => tracks.slots[seen[from]].entry.id
      :add(_) if anchors[position] is some(at) => tracks.slots[at].entry.id
      :add(song) => if edit spare.get(song) is some(queue) { queue.pop() } else { none }
    })
  }

  ids
}

// The ids of the entries that a step would move or add to where they are today.
fn repeated_ids(tracks: Tracks, anchors: [Size?], base: Int) -> Set<Int> {
  Set.of(anchors.filter_map(anchor => {
    slot = tracks.slots[try anchor]
    if slot.is_current() and not slot.is_in(base) { slot.entry.id } else { none }
  }))
}

fn positions_by_id(tracks: Tracks, seen: [Size]) -> Map<Int, Size> {
  claim every id, from in result {
    from < seen.size and seen[from] < tracks.slots.size and tracks.slots[seen[from]].entry.id == id
  }

  var positions = Map<Int, Size>()
  for from, at in seen { positions[tracks.slots[at].entry.id] = from }
  positions
}
