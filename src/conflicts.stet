// Finds where an upload contradicts a pin, or something that its sender hadn't seen. This only
// reports: it has no say in what the merge does.
import ./tracks { Entry, Plan, Slot, Spot, Tracks }

// - `moved_twice`: two uploads moved one entry to different places.
// - `crossed`: two uploads moved different entries, and one put its entry right beside the other.
//   They want the two in opposite orders, or together leave them in an order that neither wanted.
pub type Kind =
  | moved_twice
  | crossed
  | moved_after_removal
  | removed_after_move
  | moved_pinned
  | removed_pinned

pub data Conflict {
  kind: Kind,
  entry: Entry,
  crossed: Entry?,   // The entry that the rival moved, if it's another one.
  rival: Text?,      // The id of the member who sent the earlier upload. A pin has none.
  found_at: Size?,   // The entry's position just before this upload, unless it was gone.
  wanted_at: Size?,  // Its position in the uploaded list, unless that left it out.
}

pub spec fn reports(found: [Conflict], kind: Kind, entry: Entry) -> Bool {
  any conflict in found { conflict.kind == kind and conflict.entry == entry }
}

// Whether it's reported that the upload undid the move which filled this slot, and whose that was.
pub spec fn reports_undoing(found: [Conflict], slot: Slot) -> Bool {
  any conflict in found {
    conflict.kind is :moved_twice | :removed_after_move
      and conflict.entry == slot.entry
      and conflict.rival == slot.filled.by
  }
}

// `tracks` is as it was before `plan`, which came from an upload of the version `base`. `sent` has
// the ids of the entries that the upload kept or moved, in its order.
pub fn find(tracks: Tracks, plan: Plan, base: Int, sent: [Int]) -> List<Conflict> {
  claim every slot in tracks.slots {
    id = slot.entry.id
    if tracks.is_valid()
        and slot.vacated is none
        and (plan.moves.has(id) or plan.removals.has(id)) {
      if tracks.pinned.has(id) {
        reports(
          result,
          if plan.moves.has(id) { :moved_pinned } else { :removed_pinned },
          slot.entry,
        )
      } else if slot.filled.version > base {
        reports_undoing(result, slot)
      }
    }
  }

  claim every slot in tracks.slots {
    if tracks.is_valid() and plan.moves.has(slot.entry.id) and not tracks.lists(slot.entry) {
      reports(result, :moved_after_removal, slot.entry)
    }
  }

  (uploaded, today) = (Ranking(sent), Ranking(tracks.entries().map(entry => entry.id)))
  comparison = Comparison {
    tracks,
    plan,
    base,
    latest: tracks.latest_slots(),
    wanted: uploaded.shared_with(today),
    found: today.shared_with(uploaded),
  }

  prove every at, slot in tracks.slots {
    if tracks.is_valid() and slot.vacated is none { comparison.latest.get(slot.entry.id) == at }
  }

  comparison.latest.filter_map((id, at) => {
    slot = tracks.slots[at]
    Cause { kind, rival, crossed } = try comparison.cause(slot)
    (found_at, wanted_at) = (today.ranks.get(id), plan.moves.get(id)?.position)
    Conflict { kind, entry: slot.entry, crossed, rival, found_at, wanted_at }
  })
}

// `wanted` and `found` rank the same entries, as the upload has them and as today's list does.
type Comparison {
  tracks: read Tracks,
  plan: read Plan,
  base: Int,
  latest: Map<Int, Size>,
  wanted: Ranking,
  found: Ranking,
}

data Cause { kind: Kind, rival: Text? = none, crossed: Entry? = none }

// What the plan runs into for one entry, given that entry's latest slot.
fn Comparison.cause(self, slot: Slot) -> Cause? {
  id = slot.entry.id
  (is_pinned, was_moved) = (@tracks.pinned.has(id), slot.filled.version > @base)
  if @plan.moves.get(id) is some(spot) {
    if is_pinned { return Cause { kind: :moved_pinned } }
    if slot.vacated is some(stamp) { return Cause { kind: :moved_after_removal, rival: stamp.by } }
    if was_moved { return Cause { kind: :moved_twice, rival: slot.filled.by } }
    return @crossing(id, spot)
  }

  if @plan.removals.has(id) and slot.is_current() {
    if is_pinned { return Cause { kind: :removed_pinned } }
    if was_moved {
      return Cause { kind: :removed_after_move, rival: slot.filled.by }
    }
  }

  none
}

// Dragging tracks up can be read as moving their neighbor down. So two friends who drag the same
// tracks opposite ways may seem to have moved different entries, and only this finds them.
fn Comparison.crossing(self, id: Int, spot: Spot) -> Cause? {
  for neighbor in @wanted.neighbors(id) + @found.neighbors(id) {
    at = @latest[neighbor]
    slot = @tracks.slots[at]
    if slot.filled.version <= @base or @plan.moves.has(neighbor) { continue }

    will_precede = spot.before <= at
    if will_precede != @wanted.precedes(id, neighbor)
        or will_precede != @found.precedes(id, neighbor) {
      return Cause { kind: :crossed, rival: slot.filled.by, crossed: slot.entry }
    }
  }

  none
}

// Entries' ids in some order, and the position of each.
data Ranking { ids: List<Int>, ranks: Map<Int, Size> }

fn Ranking.new(ids: [Int]) -> Ranking {
  var ranks = Map<Int, Size>()
  for rank, id in ids { ranks[id] = rank }
  Ranking { ids, ranks }
}

fn Ranking.shared_with(self, other: Ranking) -> Ranking {
  Ranking(@ids.filter(id => other.ranks.has(id)))
}

fn Ranking.neighbors(self, id: Int) -> List<Int> {
  [-1, 1].filter_map(side => @ids.get(@ranks[id] + side))
}

fn Ranking.precedes(self, id: Int, other: Int) -> Bool { @ranks[id] < @ranks[other] }
