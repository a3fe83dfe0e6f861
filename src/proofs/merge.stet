// The terms and lemmas for proving that a merge's plan is what the steps ask for.
part of merge

// `seen` has the index of each slot of the version.
spec fn are_seen(seen: [Size], tracks: Tracks, version: Int) -> Bool {
  (every at in seen { at < tracks.slots.size })
    and seen.map(at => tracks.slots[at]) == tracks.slots.filter(slot => was_filled(slot, version))
}

// Whether the step's work is done by the slot at `at`.
spec fn stands_for(at: Size, step: Step, tracks: Tracks, seen: [Size], upload: Upload) -> Bool {
  if step is :keep(from) { return seen.get(from) == at }
  slot = tracks.slots.get(at) else return false
  not was_filled(slot, upload.base)
    and ((slot.filled.version > upload.base and slot.filled.by == upload.sender)
      or (step is :add(_) and is_own_addition(tracks, upload.sender, upload.base, slot.entry.id))
      or (step is :move(from) and id_at(tracks, seen, from) is some(id) and holds(slot, id)))
}

spec fn id_at(tracks: Tracks, seen: [Size], from: Size) -> Int? {
  (try tracks.slots.get(try seen.get(from))).entry.id
}

spec fn are_anchors(anchors: [Size?], tracks: Tracks, seen: [Size], upload: Upload) -> Bool {
  anchors.size == upload.steps.size and every position, step in upload.steps {
    if anchors[position] is some(at) {
      stands_for(at, step, tracks, seen, upload)
    } else {
      step is not :keep(_)
    }
  }
}

// Whether these are the sender's changes since the version `base`, as far as the claims rest on
// them.
spec fn OwnChanges.are_of(self, tracks: Tracks, sender: Str, base: Int) -> Bool {
  @sender == sender
    and @base == base
    and (every id, at in @last_places {
      tracks.slots.get(at) is some(slot)
        and slot.entry.id == id
        and slot.filled.version > base
        and slot.filled.by == sender
    })
    and (every id in @added {
      @last_places.has(id) and is_own_addition(tracks, sender, base, id)
    })
    and every id: Int {
      @undone_removals.has(id) == was_restored(tracks, sender, base, id)
    }
}

// Each step that's been taken is one that its slot stands for.
spec fn are_taken(taken: [Step?], tracks: Tracks, seen: [Size], upload: Upload) -> Bool {
  taken.size == tracks.slots.size and every at, item in taken {
    if item is some(step) {
      step is not :keep(_) and stands_for(at, step, tracks, seen, upload)
    }
  }
}

spec fn Matcher.is_sound(self) -> Bool {
  @own.are_of(@tracks, @upload.sender, @upload.base) and are_taken(@taken, @tracks, @seen, @upload)
}

// Each id is that of an added entry, under its song.
spec fn are_by_song(ids: Map<Song, List<Int>>, tracks: Tracks, own: OwnChanges) -> Bool {
  every song, list in ids {
    every id in list {
      own.added.has(id)
        and own.last_places.get(id) is some(at)
        and tracks.slots.get(at)?.entry.song == song
    }
  }
}

spec fn is_id_for(
  id: Int?,
  step: Step,
  anchor: Size?,
  tracks: Tracks,
  seen: [Size],
  upload: Upload,
) -> Bool {
  match step {
    :keep(from) | :move(from) => id is not none and id == id_at(tracks, seen, from)
    :add(_) => if anchor is none and id is some(added) { may_repeat(tracks, upload, added) }
  }
}

spec fn are_ids(
  ids: [Int?],
  tracks: Tracks,
  seen: [Size],
  upload: Upload,
  anchors: [Size?],
) -> Bool {
  ids.size == upload.steps.size
    and anchors.size == ids.size
    and every position, step in upload.steps {
      is_id_for(ids[position], step, anchors[position], tracks, seen, upload)
    }
}

// The spots are in order, and an anchor's is that of its own slot.
spec fn are_spots(spots: [Spot], anchors: [Size?]) -> Bool {
  spots.size == anchors.size
    and (every position, anchor in anchors {
      if anchor is some(at) {
        spots[position] == Spot { before: at, position: after_the_new_slots }
      }
    })
    and every j in 0..spots.size {
      every i in 0..j { is_before(spots[i], spots[j]) }
    }
}

// The plan has just the moves of those of the first `count` steps that have no anchor, and an id
// that isn't settled.
spec fn has_moves(plan: Plan, matching: Matching, layout: Layout, count: Int) -> Bool {
  Matching { ids, anchors } = matching
  0 <= count <= ids.size
    and anchors.size == ids.size
    and layout.spots.size == ids.size
    and (every i in 0..count {
      if anchors[i] is none and ids[i] is some(id) { plan.moves.has(id) or layout.settled.has(id) }
    })
    and every id, spot in plan.moves {
      any i in 0..count {
        anchors[i] is none and ids[i] == id and layout.spots[i] == spot
      }
    }
}

// If each addition is new, the plan has just those of the first `count` steps.
spec fn has_additions(
  plan: Plan,
  steps: [Step],
  ids: [Int?],
  anchors: [Size?],
  spots: [Spot],
  count: Int,
) -> Bool {
  0 <= count <= steps.size
    and anchors.size == steps.size
    and spots.size == steps.size
    and ids.size == steps.size
    and if every i, step in steps {
      step is not :add(_) or (anchors[i] is none and ids[i] is none)
    } {
      plan.additions.size == additions_in(steps[..count])
        and (every i in 0..count {
          if steps[i] is :add(song) {
            plan.additions.get(additions_in(steps[..i])) == (song, spots[i])
          }
        })
        and every nth in 0..plan.additions.size {
          any i in 0..count { steps[i] is :add(_) and additions_in(steps[..i]) == nth }
        }
    }
}

spec fn are_listed(ids: Set<Int>, tracks: Tracks) -> Bool {
  every id in ids {
    any slot in tracks.slots { holds(slot, id) }
  }
}

spec fn is_matched(tracks: Tracks, upload: Upload, seen: [Size], matching: Matching) -> Bool {
  are_seen(seen, tracks, upload.base)
    and are_anchors(matching.anchors, tracks, seen, upload)
    and are_ids(matching.ids, tracks, seen, upload, matching.anchors)
}

spec fn is_planned(
  tracks: Tracks,
  upload: Upload,
  seen: [Size],
  matching: Matching,
  layout: Layout,
  plan: Plan,
) -> Bool {
  count = upload.steps.size
  is_matched(tracks, upload, seen, matching)
    and has_moves(plan, matching, layout, count)
    and has_additions(plan, upload.steps, matching.ids, matching.anchors, layout.spots, count)
    and every id in plan.removals { not was_sent(tracks, upload, id) }
}

// Whether the layout is just the one that the steps ask for.
spec fn follows_steps(layout: Layout, matching: Matching) -> Bool {
  layout.settled.is_empty() and are_spots(layout.spots, matching.anchors)
}

spec fn puts_in_order(tracks: Tracks, plan: Plan, a: Int, b: Int) -> Bool {
  any first: Spot {
    any second: Spot {
      tracks.puts(plan, a, first) and tracks.puts(plan, b, second) and is_before(first, second)
    }
  }
}

proof fn stayers_keep_order(tracks: Tracks, plan: Plan, a: Int, b: Int) {
  require tracks.precedes(a, b)
  require tracks.pinned.has(a) or not (plan.removals.has(a) or plan.moves.has(a))
  require tracks.pinned.has(b) or not (plan.removals.has(b) or plan.moves.has(b))
  claim puts_in_order(tracks, plan, a, b)

  prove every j in 0..tracks.slots.size {
    every i in 0..j {
      if holds(tracks.slots[i], a) and holds(tracks.slots[j], b) {
        first = Spot { before: i, position: after_the_new_slots }
        second = Spot { before: j, position: after_the_new_slots }
        tracks.puts(plan, a, first) and tracks.puts(plan, b, second) and is_before(first, second)
      }
    }
  }
}

proof fn step_is_planned(
  tracks: Tracks,
  upload: Upload,
  seen: [Size],
  matching: Matching,
  layout: Layout,
  plan: Plan,
  position: Int,
) {
  require tracks.is_valid(), is_orderly(upload.steps), is_first_try(tracks, upload)
  require tracks.has_version(upload.base)
  require is_planned(tracks, upload, seen, matching, layout, plan), follows_steps(layout, matching)
  require 0 <= position < upload.steps.size
  claim if placed_by(tracks, upload, position) is some(id) {
    tracks.puts(plan, id, layout.spots[position])
  }

  tracks.version_has_distinct_ids(upload.base)
}

spec fn is_orderly_first_try(tracks: Tracks, upload: Upload) -> Bool {
  tracks.is_valid() and is_orderly(upload.steps) and is_first_try(tracks, upload)
}

// What `merge` needs to know of its plan, whether or not today's order is agreed.
spec fn carries_out(plan: Plan, tracks: Tracks, upload: Upload) -> Bool {
  (every id: Int { plan.removals.has(id) == was_left_out(tracks, upload, id) })
    and (every id: Int {
      if plan.moves.has(id) {
        was_dragged(tracks, upload, id) or may_repeat(tracks, upload, id)
      }
    })
    and if is_orderly_first_try(tracks, upload) {
      (every position in 0..upload.steps.size {
        if placed_by(tracks, upload, position) is some(id) {
          0 <= id - tracks.new_id(0) < plan.additions.size
            or (not plan.removals.has(id) and any slot in tracks.slots { holds(slot, id) })
        }
      })
        and (every entry: Entry {
          if not tracks.lists(entry) {
            tracks.will_list(plan, entry) == is_added(tracks, upload, entry)
          }
        })
        and every slot in fetched_slots(tracks, upload) {
          if was_dragged(tracks, upload, slot.entry.id) and not tracks.lists(slot.entry) {
            plan.moves.has(slot.entry.id)
          }
        }
    }
}

// What else it needs to know, unless the order is agreed.
spec fn keeps_upload_order(plan: Plan, tracks: Tracks, upload: Upload) -> Bool {
  if is_orderly_first_try(tracks, upload) {
    (every j in 0..upload.steps.size {
      every i in 0..j {
        if placed_by(tracks, upload, i) is some(a) and placed_by(tracks, upload, j) is some(b) {
          puts_in_order(tracks, plan, a, b)
        }
      }
    })
      and every slot in fetched_slots(tracks, upload) {
        if was_dragged(tracks, upload, slot.entry.id) and slot.vacated is none {
          plan.moves.has(slot.entry.id)
        }
      }
  }
}

proof fn plan_carries_out(
  tracks: Tracks,
  upload: Upload,
  seen: [Size],
  matching: Matching,
  layout: Layout,
  plan: Plan,
) {
  require is_planned(tracks, upload, seen, matching, layout, plan), tracks.has_version(upload.base)
  require every id: Int { plan.removals.has(id) == was_left_out(tracks, upload, id) }
  require are_listed(layout.settled, tracks)

  claim carries_out(plan, tracks, upload)

  spec is_first = is_orderly_first_try(tracks, upload)
  prove every entry: Entry {
    if is_first and not tracks.lists(entry) {
      tracks.will_list(plan, entry) == is_added(tracks, upload, entry)
    }
  }

  prove every slot in fetched_slots(tracks, upload) {
    if is_first and was_dragged(tracks, upload, slot.entry.id) and not tracks.lists(slot.entry) {
      plan.moves.has(slot.entry.id)
    }
  }
}

proof fn plan_keeps_order(
  tracks: Tracks,
  upload: Upload,
  seen: [Size],
  matching: Matching,
  layout: Layout,
  plan: Plan,
) {
  require is_planned(tracks, upload, seen, matching, layout, plan), tracks.has_version(upload.base)

  claim if follows_steps(layout, matching) { keeps_upload_order(plan, tracks, upload) }

  spec is_first = is_orderly_first_try(tracks, upload) and follows_steps(layout, matching)
  prove every position in 0..upload.steps.size {
    if is_first and placed_by(tracks, upload, position) is some(id) {
      tracks.puts(plan, id, layout.spots[position])
    }
  } by {
    step_is_planned(tracks, upload, seen, matching, layout, plan, position)
  }

  prove every slot in fetched_slots(tracks, upload) {
    if is_first and was_dragged(tracks, upload, slot.entry.id) and slot.vacated is none {
      plan.moves.has(slot.entry.id)
    }
  } by {
    if tracks.is_valid() { tracks.has_one_current_slot() }
  }
}

proof fn others_keep_order(tracks: Tracks, upload: Upload, plan: Plan) {
  require carries_out(plan, tracks, upload)
  claim every a: Int {
    every b: Int {
      if tracks.precedes(a, b) and must_stay(tracks, upload, a) and must_stay(tracks, upload, b) {
        puts_in_order(tracks, plan, a, b)
      }
    }
  } by {
    stayers_keep_order(tracks, plan, a, b)
  }
}

// `places` has the index of each slot that holds one of the `ids`, beside its song.
spec fn are_matched(places: [Size?], slots: [Slot], ids: [Int?], songs: [Song]) -> Bool {
  places.size == songs.size and are_in_order(places) and every at, slot in slots {
    if slot.vacated is none and ids.has(slot.entry.id) {
      any position, place in places { place == at and songs[position] == slot.entry.song }
    }
  }
}

spec fn is_moving(matching: Matching, id: Int) -> Bool {
  any position, anchor in matching.anchors {
    anchor is none and (matching.ids.get(position) else none) == id
  }
}

spec fn moves_a_listed_entry(matching: Matching, tracks: Tracks) -> Bool {
  any slot in tracks.slots { slot.vacated is none and is_moving(matching, slot.entry.id) }
}

// The layout has a spot for each step, and only settles listed entries.
spec fn Overlap.settles(self, layout: Layout) -> Bool {
  layout.spots.size == @matching.anchors.size and every id in layout.settled { @listed.has(id) }
}

spec fn can_agree(matching: Matching, tracks: Tracks, songs: [Song]) -> Bool {
  moves_a_listed_entry(matching, tracks)
    and any places: [Size?] { are_matched(places, tracks.slots, matching.ids, songs) }
}

proof fn first_try_has_no_places(tracks: Tracks, own: OwnChanges, upload: Upload) {
  require own.are_of(tracks, upload.sender, upload.base)
  claim if is_first_try(tracks, upload) { own.last_places.is_empty() }
}

proof fn agreement_is_agreed(
  tracks: Tracks,
  upload: Upload,
  seen: [Size],
  matching: Matching,
  songs: [Song],
) {
  require is_matched(tracks, upload, seen, matching), upload.base < tracks.version
  require songs.size == upload.steps.size
  require every position, song in songs { song_at(tracks, upload, position) == song }

  claim if is_first_try(tracks, upload) and can_agree(matching, tracks, songs) {
    is_agreed(tracks, upload)
  }

  prove every places: [Size?] {
    if are_matched(places, tracks.slots, matching.ids, songs) {
      has_todays_order(places, tracks, upload)
    }
  }
}
