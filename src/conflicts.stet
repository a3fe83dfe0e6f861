// Finds where an upload contradicts a pin, or something that its sender hadn't seen. This only
// reports: it has no say in what the merge does.
import ./tracks { Entry, Plan, Slot, Spot, Stamp, Tracks, is_as_added }

// - `moved_twice`: two uploads moved one entry to different places.
// - `crossed`: two uploads moved different entries, and one put its entry right beside the other.
//   They want the two in opposite orders, or together leave them in an order that neither wanted.
pub type Kind =
  | moved_twice
  | crossed
  | moved_after_removal
  | removed_after_move
  | moved_pinned
  | removed_pinned

pub data Conflict {
  kind: Kind,
  entry: Entry,
  crossed: Entry?,   // The entry that the rival moved, if it's another one.
  rival: Text?,      // The id of the member who made the earlier change. A pin has none.
  found_at: Size?,   // The entry's position just before this upload, unless it was gone.
  wanted_at: Size?,  // Its position in the uploaded list, unless that left it out.
}

pub spec fn reports(found: [Conflict], kind: Kind, entry: Entry) -> Bool {
  any conflict in found { conflict.kind == kind and conflict.entry == entry }
}

// Whether it's reported that the upload undid the move which brought this slot's entry, and whose
// that was. If it was the sender's own, and a friend had made it too, it counts as the friend's.
pub spec fn reports_undoing(found: [Conflict], tracks: Tracks, slot: Slot, sender: Str) -> Bool {
  any conflict in found {
    conflict.kind is :moved_twice | :removed_after_move
      and conflict.entry == slot.entry
      and if slot.placed().by == sender and tracks.seconded.get(slot.entry.id) is some(friend) {
        conflict.rival == friend.by
      } else {
        conflict.rival == slot.placed().by
      }
  }
}

// `tracks` is as it was before `plan`, which came from an upload of the version `base`. `sent` has
// the ids of the entries in the upload that aren't new, in its order.
pub fn find(tracks: Tracks, plan: Plan, sender: Str, base: Int, sent: [Int]) -> List<Conflict> {
  claim every slot in tracks.slots {
    id = slot.entry.id
    if tracks.is_valid()
        and slot.vacated is none
        and (plan.moves.has(id) or plan.removals.has(id)) {
      if tracks.pinned.has(id) {
        reports(
          result,
          if plan.moves.has(id) { :moved_pinned } else { :removed_pinned },
          slot.entry,
        )
      } else if slot.placed().version > base and not is_as_added(tracks, slot) {
        reports_undoing(result, tracks, slot, sender)
      }
    }
  }

  claim every slot in tracks.slots {
    if tracks.is_valid() and plan.moves.has(slot.entry.id) and not tracks.lists(slot.entry) {
      reports(result, :moved_after_removal, slot.entry)
    }
  }

  (first, latest) = (tracks.first_slots(), tracks.latest_slots())
  comparison = Comparison {
    tracks,
    plan,
    sender,
    base,
    first,
    latest,
    places: places_of_moved(tracks, plan),
  }

  today = Ranking(tracks.entries().map(entry => entry.id))

  // A song that the sender has added may have come between two that they fetched.
  shared = sent.filter(id => today.ranks.has(id))
  fetched = shared.filter(id => tracks.slots[comparison.first[id]].filled.version <= base)
  var views = [comparison.view_of(shared)].list()
  if fetched.size < shared.size { views.push(comparison.view_of(fetched)) }

  prove every at, slot in tracks.slots {
    if tracks.is_valid() and slot.vacated is none { comparison.latest.get(slot.entry.id) == at }
  }

  // This step only keeps the proof quick.
  prove every slot in tracks.slots {
    if tracks.is_valid() and not tracks.lists(slot.entry) {
      not tracks.pinned.has(slot.entry.id)
        and comparison.latest.get(slot.entry.id) is some(at)
        and tracks.slots[at].entry == slot.entry
        and tracks.slots[at].vacated is not none
    }
  }

  var all = List<Conflict>()
  for id, at in comparison.latest {
    invariant every other, done in comparison.latest {
      slot = tracks.slots[done]
      if not _rest.has(other) and comparison.obstacle(slot) is some(cause) {
        any conflict in all {
          conflict.entry == slot.entry
            and conflict.kind == cause.kind
            and conflict.rival == cause.rival
        }
      }
    }

    slot = tracks.slots[at]
    (found_at, wanted_at) = (today.ranks.get(id), plan.moves.get(id)?.position)
    all.append(comparison.causes(slot, views).map(cause => {
      Cause { kind, rival, crossed } = cause
      Conflict { kind, entry: slot.entry, crossed, rival, found_at, wanted_at }
    }))
  }

  all
}

// For each entry that the plan moves, the index of each slot that it has had.
fn places_of_moved(tracks: Tracks, plan: Plan) -> Map<Int, List<Size>> {
  var places = Map<Int, List<Size>>()
  for at, slot in tracks.slots {
    if plan.moves.has(slot.entry.id) { places.get_or_insert(slot.entry.id, []).push(at) }
  }

  places
}

type Comparison {
  tracks: read Tracks,
  plan: read Plan,
  sender: Str,
  base: Int,
  first: Map<Int, Size>,
  latest: Map<Int, Size>,
  places: Map<Int, List<Size>>,
}

// Some of today's entries, as the upload ranks them, and their slots in order. What the sender has
// moved since may have come between two that a friend put side by side, so `found_by_friends`
// leaves that out.
data View { wanted: Ranking, found: List<Size>, found_by_friends: List<Size> }

fn Comparison.view_of(self, ids: [Int]) -> View {
  found = ids.map(id => @latest[id]).sorted()
  found_by_friends = found.filter(at => @move_to(@tracks.slots[at])?.by != @sender)
  View { wanted: Ranking(ids), found, found_by_friends }
}

data Cause { kind: Kind, rival: Text? = none, crossed: Entry? = none }

// What the plan runs into for one entry, given that entry's latest slot. The host isn't told of a
// conflict with the sender's own move, so that mustn't take the place of one with a friend's.
fn Comparison.causes(self, slot: Slot, views: [View]) -> List<Cause> {
  claim if @obstacle(slot) is some(cause) { result.has(cause) }

  var causes = List<Cause>()
  if @obstacle(slot) is some(cause) { causes.push(cause) }
  id = slot.entry.id
  if @plan.moves.get(id) is some(spot) and slot.is_current() and not @tracks.pinned.has(id) {
    for crossing in views.flat_map(view => @crossings(id, spot, view)) {
      if causes.all(cause => (cause.rival == @sender) != (crossing.rival == @sender)) {
        causes.push(crossing)
      }
    }
  }

  causes
}

// What has happened to the entry itself, if the plan runs into that.
fn Comparison.obstacle(self, slot: Slot) -> Cause? {
  id = slot.entry.id
  is_pinned = @tracks.pinned.has(id)
  if @plan.moves.has(id) {
    if is_pinned { return Cause { kind: :moved_pinned } }
    if slot.vacated is some(stamp) { return Cause { kind: :moved_after_removal, rival: stamp.by } }
    return Cause { kind: :moved_twice, rival: (try @move_to(slot)).by }
  }

  if @plan.removals.has(id) and slot.is_current() {
    if is_pinned { return Cause { kind: :removed_pinned } }
    return Cause { kind: :removed_after_move, rival: (try @move_to(slot)).by }
  }

  none
}

// The change that moved an entry to its latest slot, if that was after the sender's version. A
// friend's is preferred to the sender's own.
fn Comparison.move_to(self, slot: Slot) -> Stamp? {
  (added, placed) = (@tracks.slots[@first[slot.entry.id]].filled, slot.placed())
  if placed.version <= max(@base, added.version) { return none }
  if placed.by != @sender { return placed }
  @tracks.seconded.get(slot.entry.id) else placed
}

// Dragging tracks up can be read as moving their neighbor down. So two friends who drag the same
// tracks opposite ways may seem to have moved different entries, and only this finds them.
//
// If this entry has been moved already, what counts is the place in which the rival saw it.
fn Comparison.crossings(self, id: Int, spot: Spot, view: View) -> List<Cause> {
  if not view.wanted.ranks.has(id) { return [] }

  var causes = List<Cause>()
  for place in @places[id] {
    wanted_beside = view.wanted.neighbors(id).map(neighbor => @latest[neighbor])
    for at in wanted_beside + beside(place, view.found) + beside(place, view.found_by_friends) {
      slot = @tracks.slots[at]
      rival = @move_to(slot) else continue
      seen = max(rival.base else rival.version - 1, @base)
      if @plan.moves.has(slot.entry.id) or not @tracks.slots[place].is_in(seen) { continue }

      will_precede = spot.before <= at
      if will_precede != view.wanted.precedes(id, slot.entry.id) or will_precede != (place < at) {
        causes.push(Cause { kind: :crossed, rival: rival.by, crossed: slot.entry })
      }
    }
  }

  causes
}

// The nearest of `slots` on either side of the one at `place`.
fn beside(place: Size, slots: [Size]) -> List<Size> {
  (before, after) =
    (slots.partition_point(at => at < place), slots.partition_point(at => at <= place))
  [before - 1, after].filter_map(nth => slots.get(nth))
}

// Entries' ids in some order, and the position of each.
data Ranking { ids: List<Int>, ranks: Map<Int, Size> }

fn Ranking.new(ids: [Int]) -> Ranking {
  var ranks = Map<Int, Size>()
  for rank, id in ids { ranks[id] = rank }
  Ranking { ids, ranks }
}

fn Ranking.neighbors(self, id: Int) -> List<Int> {
  [-1, 1].filter_map(side => @ids.get(@ranks[id] + side))
}

fn Ranking.precedes(self, id: Int, other: Int) -> Bool { @ranks[id] < @ranks[other] }
