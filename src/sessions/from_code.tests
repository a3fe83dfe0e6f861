// What the drawn sessions take from the code's insides, because the record can't tell it. The
// checks that rest on any of this aren't independent of the code.
import ../inference { Song, Step }
import ../merge { Outcome, OwnChanges }
import ../tracks { Entry, Stamp, Tracks }

// What the code made of one upload.
pub data FromCode {
  // The tracks that it found, which are only for sending it again.
  tracks: Tracks,

  // How it was read. That's compared with how `inference.infer` reads it from the record, so
  // inference.tests is what checks the choice of steps.
  steps: List<Step>,

  // The ids of the fetched entries that fit the sender's earlier moves.
  fitting: Set<Int>,

  // The seconded moves that it found. `expect_seconded` checks how each upload changes those.
  seconded: Map<Int, Stamp>,

  // What the sender had fetched or added, in the order of the slots in which they last left it.
  own_order: List<Entry>,

  // The entries that it gave a new slot.
  arrived: List<Entry>,
}

// Reads and merges an upload.
pub fn run_upload(
  edit tracks: Tracks,
  sender: Str,
  base: Int,
  list: [Song],
) -> (Outcome, FromCode) {
  found = tracks
  upload = merge.interpret(found, sender, base, list)
  outcome = merge.merge(edit tracks, upload)
  code = FromCode {
    tracks: found,
    steps: upload.steps,
    fitting: merge.fitting_ids(found, OwnChanges(found, sender, base), list),
    seconded: found.seconded,
    own_order: own_order(found, sender, base),
    arrived: tracks.slots.filter(it => it.filled.version > found.version).map(it => it.entry),
  }

  (outcome, code)
}

// This is a slow model of `OwnChanges.is_last_place`, and mustn't call it.
fn own_order(tracks: Tracks, sender: Str, base: Int) -> List<Entry> {
  had = tracks.slots.filter(slot => {
    slot.is_in(base) or (slot.filled.version > base and slot.filled.by == sender)
  })

  last = had.filter(
    slot => had.all(it => it.entry != slot.entry or it.filled.version <= slot.filled.version)
  )
  last.map(slot => slot.entry)
}

// The entries of a version, as the slots have it.
pub fn entries_in(tracks: Tracks, version: Int) -> List<Entry> {
  tracks.slots.filter(slot => slot.is_in(version)).map(slot => slot.entry)
}
