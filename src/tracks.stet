// A playlist's entries, in every version that a player may still hold.
//
// All the versions share one list of slots. An entry that's removed or moved leaves its old slot
// behind, marked with the version that vacated it. So any version is a filter of the slots, and
// "between these two tracks" still means something after both have gone.
import server/store
import ./inference { Song }

// One appearance of a song. It keeps its id when it moves, and no other entry ever gets that id.
pub data Entry { id: Int, song: Song }

// A version, and the id of the member whose upload made it.
pub data Stamp { version: Int, by: Text }

pub data Slot { entry: Entry, filled: Stamp, vacated: Stamp? = none }

pub fn Slot.is_current(self) -> Bool { @vacated is none }

pub fn Slot.is_in(self, version: Int) -> Bool {
  @filled.version <= version and not @is_vacated_by(version)
}

fn Slot.is_vacated_by(self, version: Int) -> Bool {
  @vacated is some(stamp) and stamp.version <= version
}

pub type Tracks {
  pub readonly slots: List<Slot> = [],
  pub readonly version: Int = 0,
  oldest_version: Int = 0,
  next_id: Int = 1,
  pub readonly pinned: Set<Int> = Set(),  // Entries' ids.
}

pub Tracks is store.Row

pub fn Tracks.new() -> Tracks { Tracks {} }

// Whether the entry is in today's list.
pub spec fn Tracks.lists(self, entry: Entry) -> Bool {
  any slot in @slots { slot.vacated is none and slot.entry == entry }
}

// Today's list.
pub fn Tracks.entries(self) -> List<Entry> {
  claim every entry: Entry { result.has(entry) == @lists(entry) }

  @slots.filter(slot => slot.is_current()).map(slot => slot.entry)
}

pub fn Tracks.has_version(self, version: Int) -> Bool { @oldest_version <= version <= @version }

pub fn Tracks.songs_in(self, version: Int) -> List<Song> {
  @slots.filter(slot => slot.is_in(version)).map(slot => slot.entry.song)
}

// For each entry's id, the index of the slot that it's in, or was removed from.
pub fn Tracks.latest_slots(self) -> Map<Int, Size> {
  var latest = Map<Int, Size>()
  for at, slot in @slots {
    edit known = latest.get_or_insert(slot.entry.id, at)
    if @slots[known].filled.version < slot.filled.version { known = at }
  }

  latest
}

// Returns false if today's list has no such entry.
pub fn Tracks.set_pinned(edit self, id: Int, is_pinned: Bool) -> Bool {
  if not @slots.any(slot => slot.is_current() and slot.entry.id == id) { return false }
  if is_pinned { @pinned.add(id) } else { @pinned.swap_remove(id) }
  true
}

// Where a new slot goes: just before the slot at `before`, or at the end if there's none. Those
// that go to the same place are in the order of `position`, which is their index in the uploaded
// list.
pub data Spot { before: Size, position: Size }

// Changes to today's list. `removals` and `moves` name entries by id.
pub data Plan {
  removals: Set<Int> = Set(),
  moves: Map<Int, Spot> = Map(),
  additions: List<(Song, Spot)> = [],
}

pub data Changes { added: Int = 0, removed: Int = 0, moved: Int = 0 }

// Carries out the plan, except for entries that are pinned or gone. If that changes anything, it
// makes a new version.
pub fn Tracks.apply(edit self, plan: Plan, sender: Str) -> Changes {
  // Only what the plan removes can leave the list.
  claim every slot in old @slots {
    if slot.vacated is none and not plan.removals.has(slot.entry.id) { @lists(slot.entry) }
  }

  // A pinned entry's slot isn't touched.
  claim every slot in old @slots {
    if @pinned.has(slot.entry.id) { @slots.has(slot) }
  }

  claim identical(@pinned, old @pinned)

  stamp = Stamp { version: @version + 1, by: sender }
  var placed = List<(Spot, Slot)>(), changes = Changes { added: plan.additions.size }
  for (song, spot) in plan.additions {
    placed.push((spot, Slot { entry: Entry { id: @next_id, song }, filled: stamp }))
    @next_id += 1
  }

  for at, slot in @slots {
    invariant every done in @slots[..at] {
      if done.vacated is none and not plan.removals.has(done.entry.id) {
        any item in placed { item.1.vacated is none and item.1.entry == done.entry }
      }
    }

    invariant every done in @slots[..at] {
      if @pinned.has(done.entry.id) {
        any item in placed { item.1 == done }
      }
    }

    here = Spot { before: at, position: after_the_new_slots }
    is_free = slot.is_current() and not @pinned.has(slot.entry.id)
    if is_free and plan.removals.has(slot.entry.id) {
      placed.push((here, Slot { ..slot, vacated: stamp }))
      changes.removed += 1
    } else if is_free and plan.moves.get(slot.entry.id) is some(spot) {
      placed.push((here, Slot { ..slot, vacated: stamp }))
      placed.push((spot, Slot { entry: slot.entry, filled: stamp }))
      changes.moved += 1
    } else {
      placed.push((here, slot))
    }
  }

  @slots = in_order(placed)
  if changes != Changes {} { @version = stamp.version }
  changes
}

const after_the_new_slots = Size.largest()

fn in_order(take placed: List<(Spot, Slot)>) -> List<Slot> {
  claim every item in old placed { result.has(item.1) }

  placed.sort_by(((spot, _)) => (spot.before, spot.position))
  placed.map(((_, slot)) => slot)
}

// Forgets as few of the oldest versions as will leave at most `max_vacated` vacated slots.
pub fn Tracks.forget_old_versions(edit self, max_vacated: Size) {
  claim every slot in old @slots {
    if slot.vacated is none { @slots.has(slot) }
  }

  vacated_in = @slots.filter_map(slot => slot.vacated?.version).sorted()
  oldest = vacated_in.get(vacated_in.size - max_vacated - 1) else return
  @slots.retain(slot => not slot.is_vacated_by(oldest))
  @oldest_version = oldest
}
