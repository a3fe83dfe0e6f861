// Works out what an upload's steps would do to today's list.
part of merge

// For each step, `ids` has its entry unless that's new, and `anchors` has the index of the slot
// that stands for it, if one does.
data Draft { plan: Plan, ids: List<Int?>, anchors: List<Size?> }

fn draft(tracks: Tracks, own: OwnChanges, upload: Upload) -> Draft {
  proved require tracks.has_version(upload.base) and own.are_of(tracks, upload.sender, upload.base)
  claim carries_out(result.plan, tracks, upload)
  claim keeps_upload_order(result.plan, tracks, upload) or is_agreed(tracks, upload)

  seen = seen_slots(tracks, upload.base)
  removals = left_out(tracks, own, sent_ids(tracks, seen, upload.steps))
  matching = match_steps(tracks, own, seen, upload)
  layout = agreed_layout(tracks, own, seen, upload, matching, removals) else Layout {
    anchors: matching.anchors,
    spots: find_spots(matching.anchors, tracks.slots.size),
  }

  plan = plan_for(upload.steps, matching, layout, removals)
  proof plan_carries_out(tracks, upload, seen, matching, layout, plan)
  proof plan_keeps_order(tracks, upload, seen, matching, layout, plan)
  Draft { plan, ids: matching.ids, anchors: layout.anchors }
}

// The ids of the fetched entries that the steps move, but that need no moving.
fn Draft.moves_made(self, steps: [Step]) -> Set<Int> {
  var made = Set<Int>()
  for position, step in steps {
    if step is :move(_) and @ids[position] is some(id) and not @plan.moves.has(id) { made.add(id) }
  }

  made
}

// The ids of the entries that a step would move or add to where they are today.
fn Draft.ids_to_second(self, tracks: Tracks, base: Int) -> Set<Int> {
  Set.of(@anchors.filter_map(anchor => {
    slot = tracks.slots[try anchor]
    if slot.is_current() and not slot.is_in(base) { slot.entry.id } else { none }
  }))
}

// For each step, the slot that stands for it, if one does, and where its entry would go. The
// entries whose ids are `settled` stay where they are, though a step moves them.
data Layout { anchors: List<Size?>, spots: List<Spot>, settled: Set<Int> = Set() }

// Where each step's entry goes. A track goes just before the next one that stays. So it follows
// whatever others have put in the same gap, and songs that friends append at the same time are in
// the order that they arrived.
fn find_spots(anchors: [Size?], slot_count: Size) -> List<Spot> {
  claim are_spots(result, anchors)

  var spots = List.filled(anchors.size, Spot { before: 0, position: 0 }), before = slot_count
  for position, anchor in reverse anchors {
    invariant every i in position..anchors.size {
      spots[i].before > before or (spots[i].before == before and spots[i].position >= position)
    }

    if anchor is some(at) {
      if at >= before { panic("the anchors are in the order of their slots") }
      before = at
    }

    spots[position] = Spot {
      before,
      position: if anchor is none { position } else { after_the_new_slots },
    }
  }

  spots
}

// The plan makes the moves and additions that haven't been made already, and aren't settled.
fn plan_for(steps: [Step], matching: Matching, layout: Layout, take removals: Set<Int>) -> Plan {
  proved require matching.ids.size == steps.size and matching.anchors.size == steps.size
  proved require layout.spots.size == steps.size
  claim identical(result.removals, old removals)
  claim has_moves(result, matching, layout, steps.size)
  claim has_additions(result, steps, matching.ids, matching.anchors, layout.spots, steps.size)

  var plan = Plan { removals }
  for position, step in steps {
    if matching.anchors[position] is not none { continue }
    if matching.ids[position] is some(id) {
      if not layout.settled.has(id) { plan.moves[id] = layout.spots[position] }
    } else if step is :add(song) {
      plan.additions.push((song, layout.spots[position]))
    }
  }

  plan
}

// The index of the slot at each position of a version.
fn seen_slots(tracks: Tracks, version: Int) -> List<Size> {
  claim are_seen(result, tracks, version)

  var seen = List<Size>()
  for at, slot in tracks.slots {
    if slot.is_in(version) { seen.push(at) }
  }

  seen
}

// The ids of the entries that the steps keep or move, in their order.
fn sent_ids(tracks: Tracks, seen: [Size], steps: [Step]) -> List<Int> {
  claim every step in steps {
    if step is :keep(from) | :move(from) { result.has(tracks.slots[seen[from]].entry.id) }
  }

  claim every step in steps {
    if step is :keep(from) | :move(from) { from < seen.size }
  }

  claim every id in result {
    any step in steps {
      step is :keep(from) | :move(from) and tracks.slots[seen[from]].entry.id == id
    }
  }

  steps.filter_map(step => match step {
    :keep(from) | :move(from) => some(tracks.slots[seen[from]].entry.id)
    :add(_) => none
  })
}

// The ids of the entries that the sender saw, and didn't send back. A removal that has been undone
// isn't made again.
fn left_out(tracks: Tracks, own: OwnChanges, sent: [Int]) -> Set<Int> {
  proved require own.are_of(tracks, own.sender, own.base)
  claim every id: Int {
    result.has(id)
      == (was_seen(tracks, own.base, id)
        and not sent.has(id)
        and not was_restored(tracks, own.sender, own.base, id))
  }

  var staying = copy own.undone_removals, ids = Set<Int>()
  staying.extend(sent)
  for at, slot in tracks.slots {
    invariant every id: Int {
      ids.has(id)
        == (not staying.has(id)
          and any done in tracks.slots[..at] { done.entry.id == id and was_filled(done, own.base) })
    }

    if slot.is_in(own.base) and not staying.has(slot.entry.id) { ids.add(slot.entry.id) }
  }

  ids
}
