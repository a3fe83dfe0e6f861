// A playlist's entries, in every version that a player may still hold.
//
// All the versions share one list of slots. An entry that's removed or moved leaves its old slot
// behind, marked with the version that vacated it. So any version is a filter of the slots, and
// "between these two tracks" still means something after both have gone. Only an upload makes a
// slot, and only an undo puts an entry back in one that it has left.
part undo, tracks_terms, undo_terms, proofs/tracks, proofs/undo

import server/store
import ./inference { Song }

// One appearance of a song. It keeps its id when it moves, and no other entry ever gets that id.
pub data Entry { id: Int, song: Song }

// A version, the id of the member whose change made it, and the version that they had fetched,
// which earlier releases didn't save. An undo has an `origin` in place of that: the version of the
// upload whose work it takes back or, by undoing an undo, does again.
pub data Stamp { version: Int, by: Text, base: Int? = none, origin: Int? = none }

// An undo doesn't count toward its maker's uploads.
pub fn Stamp.is_upload_by(self, member_id: Str) -> Bool { @origin is none and @by == member_id }

// A time for which an entry was out of its slot, until an undo put it back. Unless it `was_moved`,
// it was out of the list.
pub data Absence { left: Stamp, returned: Stamp, was_moved: Bool }

fn Absence.covers(self, version: Int) -> Bool { @left.version <= version < @returned.version }

// `absences` are between `filled` and `vacated`, oldest first.
pub data Slot { entry: Entry, filled: Stamp, vacated: Stamp? = none, absences: List<Absence> = [] }

pub fn Slot.is_current(self) -> Bool { @vacated is none }

pub fn Slot.is_in(self, version: Int) -> Bool {
  @filled.version <= version
    and not @is_vacated_by(version)
    and not @absences.any(absence => absence.covers(version))
}

// The change that added the entry here, or last moved it here. Restoring isn't moving.
pub fn Slot.placed(self) -> Stamp {
  @absences.last_where(absence => absence.was_moved)?.returned else @filled
}

fn Slot.is_vacated_by(self, version: Int) -> Bool {
  @vacated is some(stamp) and stamp.version <= version
}

// The most entries that today's list may have.
pub const max_entries = 10_000

pub type Tracks {
  pub readonly slots: List<Slot> = [],
  pub readonly version: Int = 0,
  pub readonly oldest_version: Int = 0,
  next_id: Int = 1,
  pub readonly pinned: Set<Int> = Set(),  // Entries' ids.

  // By an entry's id, the first friend to have repeated the move that put it where it is, or
  // where it was removed from.
  pub readonly seconded: Map<Int, Stamp> = Map(),
}
  // `is_valid` isn't claimed outright, since a reader would then test every two slots of each row.
  claim every method {
    if (old self).is_valid() { @is_valid() and @follows(old self) }
  }

pub Tracks is store.Row

pub fn Tracks.new() -> Tracks {
  claim result.is_valid()

  Tracks {}
}

// So what each method claims holds over any number of them.
pub proof fn follows_is_transitive(first: Tracks, second: Tracks, third: Tracks) {
  require second.follows(first), third.follows(second)

  claim third.follows(first)
}

// An id that was once in the list never names another entry.
pub proof fn id_is_used_once(first: Tracks, later: Tracks, was: Entry, now: Entry) {
  require first.is_valid(), later.follows(first)
  require first.lists(was), later.lists(now), was.id == now.id

  claim was == now
}

// Today's list.
pub fn Tracks.entries(self) -> List<Entry> {
  claim every entry: Entry { result.has(entry) == @lists(entry) }

  // It's what the latest version holds, and no two of its entries have the same id.
  claim if @is_valid() {
    result == @today() and result.all_distinct(entry => entry.id)
  }

  @slots.filter(slot => slot.is_current()).map(slot => slot.entry)
}

pub fn Tracks.has_version(self, version: Int) -> Bool { @oldest_version <= version <= @version }

pub fn Tracks.songs_in(self, version: Int) -> List<Song> {
  claim result == @list_in(version).map(entry => entry.song)

  @slots.filter(slot => slot.is_in(version)).map(slot => slot.entry.song)
}

// For each entry's id, the index of the slot that it's in, or was removed from.
pub fn Tracks.latest_slots(self) -> Map<Int, Size> {
  claim every id, at in result { at < @slots.size and @slots[at].entry.id == id }
  claim every slot in @slots {
    result.get(slot.entry.id) is some(at)
      and (if @slots[at].vacated is some(last) {
        slot.vacated is some(stamp) and stamp.version <= last.version
      })
  }

  var latest = Map<Int, Size>()
  for at, slot in @slots {
    edit known = latest.get_or_insert(slot.entry.id, at)
    if @slots[known].vacated is some(stamp) and not slot.is_vacated_by(stamp.version) { known = at }
  }

  latest
}

// For each entry's id, the index of the slot that it was added in, or the oldest that's remembered.
pub fn Tracks.first_slots(self) -> Map<Int, Size> {
  claim every id, at in result { at < @slots.size and @slots[at].entry.id == id }
  claim every slot in @slots {
    result.get(slot.entry.id) is some(at) and @slots[at].filled.version <= slot.filled.version
  }

  var first = Map<Int, Size>()
  for at, slot in @slots {
    edit known = first.get_or_insert(slot.entry.id, at)
    if @slots[known].filled.version > slot.filled.version { known = at }
  }

  first
}

// Returns false if today's list has no such entry.
pub fn Tracks.set_pinned(edit self, id: Int, is_pinned: Bool) -> Bool {
  // It changes that entry's pin, and nothing else.
  claim result == any slot in @slots { holds(slot, id) }
  claim every other: Int {
    @pinned.has(other) == if result and other == id { is_pinned } else { (old @pinned).has(other) }
  }

  claim @slots == old @slots and @version == old @version

  if not @slots.any(slot => slot.is_current() and slot.entry.id == id) { return false }
  if is_pinned { @pinned.add(id) } else { @pinned.swap_remove(id) }
  true
}

// Notes that the sender has put these entries where they already are. That makes no version, but
// it's a move of theirs that a later upload may contradict.
pub fn Tracks.second_moves(edit self, ids: Set<Int>, sender: Str, base: Int) {
  claim identical(self, Tracks { ..old self, seconded: @seconded })
  claim every a: Int {
    every b: Int { @precedes(a, b) == (old self).precedes(a, b) }
  }

  if ids.is_empty() and @seconded.is_empty() { return }

  var seconded = Map<Int, Stamp>()
  for id, at in @latest_slots() {
    placed = @slots[at].placed()
    if @seconded.get(id) is some(stamp) and stamp.version >= placed.version {
      seconded[id] = stamp
    } else if ids.has(id) and placed.by != sender {
      seconded[id] = Stamp { version: placed.version, by: sender, base }
    }
  }

  @seconded = seconded
}

// Where a new slot goes: just before the slot at `before`, or at the end if there's none. Those
// that go to the same place are in the order of `position`, which is their index in the uploaded
// list.
pub data Spot { before: Size, position: Size }

// Changes to today's list. `removals` and `moves` name entries by id.
pub data Plan {
  removals: Set<Int> = Set(),
  moves: Map<Int, Spot> = Map(),
  additions: List<(Song, Spot)> = [],
}

pub data Changes { added: Int = 0, removed: Int = 0, moved: Int = 0 }

// Carries out the plan, except for entries that are pinned or gone. If that changes anything, it
// makes a new version.
pub fn Tracks.apply(edit self, plan: Plan, sender: Str, base: Int) -> Changes {
  // Only what the plan removes can leave the list.
  claim every slot in old @slots {
    if slot.vacated is none and not plan.removals.has(slot.entry.id) { @lists(slot.entry) }
  }

  // An entry's slot isn't touched if it's pinned, or if the plan doesn't name it.
  claim every slot in old @slots {
    id = slot.entry.id
    if @pinned.has(id) or not (plan.removals.has(id) or plan.moves.has(id)) { @slots.has(slot) }
  }

  claim identical(@pinned, old @pinned)

  // The list has just the entries that the plan calls for, in the order of their spots.
  claim every entry: Entry { @lists(entry) == (old self).will_list(plan, entry) }
  claim every nth in 0..plan.additions.size {
    any slot in @slots { holds(slot, (old self).new_id(nth)) }
  }

  claim every a: Int {
    every b: Int {
      every first: Spot {
        every second: Spot {
          if (old self).puts(plan, a, first)
              and (old self).puts(plan, b, second)
              and is_before(first, second) {
            @precedes(a, b)
          }
        }
      }
    }
  }

  claim (result == Changes {}) == (@version == old @version)

  spec was = self
  stamp = Stamp { version: @version + 1, by: sender, base }
  var placed = List<(Spot, Slot)>(), changes = Changes { added: plan.additions.size }
  for at, (song, spot) in plan.additions {
    invariant @next_id == was.next_id + at and placed.size == at
    invariant every i, item in placed { is_addition(was, plan, stamp, i, item) }

    placed.push((spot, Slot { entry: Entry { id: @next_id, song }, filled: stamp }))
    @next_id += 1
  }

  for at, slot in @slots {
    invariant is_laid_out(was, plan, stamp, at, placed)
    invariant changes.added == plan.additions.size and changes.moved >= 0 and changes.removed >= 0
    invariant if changes == Changes {} {
      every item in placed { was.slots.has(item.1) }
    }

    invariant if was.is_valid() {
      are_compatible_items(placed, was.oldest_version) and keeps_old_order(placed, was.version)
    }

    invariant every version: Int {
      if version <= was.version and was.is_valid() { has_version_of(placed, @slots[..at], version) }
    }

    spec earlier = placed
    here = Spot { before: at, position: after_the_new_slots }
    is_free = slot.is_current() and not @pinned.has(slot.entry.id)
    if is_free and plan.removals.has(slot.entry.id) {
      placed.push((here, Slot { ..slot, vacated: stamp }))
      changes.removed += 1
    } else if is_free and plan.moves.get(slot.entry.id) is some(spot) {
      placed.push((here, Slot { ..slot, vacated: stamp }))
      placed.push((spot, Slot { entry: slot.entry, filled: stamp }))
      changes.moved += 1
    } else {
      placed.push((here, slot))
    }

    prove every version: Int {
      if version <= was.version and was.is_valid() {
        has_version_of(placed, @slots[..at + 1], version)
      }
    } by {
      version_grows(earlier, placed, @slots, at, version)
    }
  }

  prove every id: Int {
    every spot: Spot {
      if was.puts(plan, id, spot) {
        any item in placed { item.0 == spot and holds(item.1, id) }
      }
    }
  }

  @slots = in_order(placed)
  if changes != Changes {} { @version = stamp.version }
  prove if was.is_valid() { @is_valid() }
  prove every version: Int {
    if version <= was.version and was.is_valid() { @list_in(version) == was.list_in(version) }
  }

  changes
}

// The `position` of a slot that was there already.
pub const after_the_new_slots = Size.largest()

fn in_order(take placed: List<(Spot, Slot)>) -> List<Slot> {
  claim every item in old placed { result.has(item.1) }

  claim every slot in result {
    any item in old placed { item.1 == slot }
  }

  claim every a in old placed {
    every b in old placed {
      if is_before(a.0, b.0) { appears_before(result, a.1, b.1) }
    }
  }

  claim every oldest: Int {
    if are_compatible_items(old placed, oldest) { are_compatible(result, oldest) }
  }

  claim every latest: Int {
    every version: Int {
      if version <= latest and keeps_old_order(old placed, latest) {
        has_version_of(old placed, result, version)
      }
    }
  }

  placed.sort_by(((spot, _)) => (spot.before, spot.position))
  prove every latest: Int {
    every version: Int {
      if version <= latest and keeps_old_order(old placed, latest) {
        has_version_of(old placed, placed.map(item => item.1), version)
      }
    }
  } by {
    sorting_keeps_version(old placed, placed, latest, version)
  }

  placed.map(((_, slot)) => slot)
}

// A version can be uploaded until more than this many entries have been moved or removed since.
pub const max_departures = 20_000

// Forgets as few of the oldest versions as will leave at most `limit` moves and removals.
pub fn Tracks.forget_old_versions(edit self, limit: Size) {
  claim every slot in old @slots {
    if slot.vacated is none { @keeps(slot) }
  }

  claim every entry: Entry { @lists(entry) == (old self).lists(entry) }
  claim every a: Int {
    every b: Int {
      if (old self).precedes(a, b) { @precedes(a, b) }
    }
  }

  claim @version == old @version and identical(@pinned, old @pinned)
  claim every version: Int {
    if @has_version(version) and (old self).is_back_at(version) { @is_back_at(version) }
  }

  departures = @departures().filter(version => version > @oldest_version).sorted()
  oldest = departures.get(departures.size - limit - 1) else return
  spec was = self
  @slots.retain(slot => not slot.is_vacated_by(oldest))
  spec remaining = @slots
  for edit slot in @slots { slot.forget_absences(oldest) }

  @oldest_version = oldest
  proof forgetting_is_valid(was, remaining, self)
  proof forgetting_stays_back(was, remaining, self)
}

fn Slot.forget_absences(edit self, oldest: Int) {
  claim has_forgotten(old self, self, oldest)

  @absences.retain(absence => absence.returned.version > oldest)
}

// The version of each move or removal that the slots remember.
fn Tracks.departures(self) -> List<Int> {
  claim if @is_valid() {
    every version in result { version <= @version }
  }

  var versions = List<Int>()
  for slot in @slots {
    if slot.vacated is some(stamp) { versions.push(stamp.version) }
    for absence in slot.absences { versions.push(absence.left.version) }
  }

  versions
}
