// One listener's way through a playlist, in which each entry plays once.
//
// A round stores what has been heard and what the listener has picked, and not what's to come. So
// nothing in it has to be mended when the list changes.
import json { Json }
import server/store
import ./tracks { Entry, Tracks, holds }

pub type Order = ordered | shuffled
pub Order is Json

pub type Round {
  pub readonly heard: List<Int> = [],  // Entries' ids, in the order that they played.
  pub readonly playing: Entry? = none,
  picked: Int? = none,  // An entry's id, which may since have left the list.
}

pub Round is store.Row

pub fn Round.new() -> Round { Round {} }

// The listener's pick, while it's in the list.
pub fn Round.pick(self, tracks: Tracks) -> Entry? {
  // It's the entry that was picked, wherever that is in today's list.
  claim if result is some(entry) { tracks.lists(entry) and @picked == entry.id }
  claim if @picked is some(id) and @can_play(tracks, id) { result is not none }

  @playable(tracks, try @picked)
}

// Returns false if that entry can't be played.
pub fn Round.set_pick(edit self, tracks: Tracks, id: Int) -> Bool {
  claim result == (old self).can_play(tracks, id)

  // Picking plays nothing, and a refusal changes nothing.
  claim @heard == old @heard and @playing == old @playing
  claim if result { @pick(tracks)?.id == id } else { identical(self, old self) }

  if @playable(tracks, id) is none { return false }
  @picked = id
  true
}

pub fn Round.clear_pick(edit self) { @picked = none }

spec fn Round.can_play(self, tracks: Tracks, id: Int) -> Bool {
  not @heard.has(id) and any slot in tracks.slots { holds(slot, id) }
}

fn Round.playable(self, tracks: Tracks, id: Int) -> Entry? {
  if @heard.has(id) { return none }
  tracks.slots.first_where(slot => slot.is_current() and slot.entry.id == id)?.entry
}

// Plays the pick, or else an entry that this round hasn't heard, or nothing if there's none left.
pub fn Round.advance(edit self, tracks: Tracks, order: Order) {
  // What plays is in today's list and hasn't played before, and nothing heard is forgotten.
  claim if @playing is some(entry) {
    tracks.lists(entry) and not (old @heard).has(entry.id) and @heard == old @heard + [entry.id]
  }

  // The round only ends once all of today's list has been heard.
  claim if @playing is none {
    @heard == old @heard and every entry: Entry {
      if tracks.lists(entry) { @heard.has(entry.id) }
    }
  }

  // A pick that shows is what plays, and none is left for later, whether it showed or not.
  claim if (old self).pick(tracks) is some(entry) { @playing == entry }
  claim @picked is none

  @playing = @pick(tracks) else @next_without_pick(tracks, order)
  @picked = none
  if @playing is some(entry) { @heard.push(entry.id) }
}

fn Round.next_without_pick(self, tracks: Tracks, order: Order) -> Entry? {
  claim if result is none {
    every slot in tracks.slots {
      if slot.vacated is none { @heard.has(slot.entry.id) }
    }
  }

  unheard = @unheard_slots(tracks)
  if unheard.is_empty() { return none }

  nth = match order {
    :shuffled => Random.below(unheard.size)
    :ordered => {
      // Past the end of the list, go back for what's unheard behind the listener.
      place = @place(tracks)
      unheard.find_where(at => at >= place) else 0
    }
  }

  tracks.slots[unheard[nth]].entry
}

pub fn Round.remaining(self, tracks: Tracks) -> Size { @unheard_slots(tracks).size }

fn Round.unheard_slots(self, tracks: Tracks) -> List<Size> {
  heard = Set.of(@heard)
  var unheard = List<Size>()
  for at, slot in tracks.slots {
    if slot.is_current() and not heard.has(slot.entry.id) { unheard.push(at) }
  }

  unheard
}

// The index of the slot after the entry that was heard last, wherever that has been moved, or
// wherever it was when it was removed.
fn Round.place(self, tracks: Tracks) -> Int {
  latest = tracks.latest_slots()
  for id in reverse @heard {
    if latest.get(id) is some(at) { return at + 1 }
  }

  0
}
