// Makes each upload, undo and pin in the code, checks it against the record, and notes it there.
import ../inference { Song }
import ../letters { tracks_of }
import ../tracks { Changes, Effect, Entry, Skipped, Tracks }
import ./from_code { entries_in, run_upload }
import ./record { Deed, Record }
import ./trial { Trial }

pub data Session { tracks: Tracks, record: Record = Record {} }

pub fn Session.new(word: Str) -> Session {
  tracks = tracks_of(word)
  var session = Session { tracks }
  session.note(Effect { added: tracks.entries(), removed: [], moved: [] }, "host", 0)
  session
}

// Adds the latest change to the record, if it did anything.
fn Session.note(edit self, effect: Effect, by: Str, base: Int, undoes: Int? = none) {
  if effect == Effect { added: [], removed: [], moved: [] } { return }
  @record.add(@tracks.entries(), effect, by, base, undoes)
  expect @tracks.effect_of(@record.latest()) == effect
}

// Sends an upload, and checks how it's read and counted.
pub fn Session.upload(edit self, sender: Str, base: Int, list: [Song]) -> Trial {
  (outcome, code) = run_upload(edit @tracks, sender, base, list)
  trial = Trial {
    sender,
    base,
    seen: @record.versions[base],
    sent: list,
    since: @record.deeds.filter(deed => deed.version > base),
    pinned: @record.pinned,
    before: @record.today(),
    after: @tracks.entries(),
    conflicts: outcome.conflicts,
    code,
  }

  trial.expect_reading(@record)
  (added, removed, moved) = (trial.added(), trial.removed(), trial.moved())
  expect outcome.changes == Changes { added: added.size, removed: removed.size, moved: moved.size }
  trial.expect_seconded(@tracks.seconded)
  @note(Effect { added, removed, moved: trial.after.filter(it => moved.has(it)) }, sender, base)
  trial
}

// Undoes a change, and checks that against the record.
pub fn Session.undo(edit self, number: Int, by: Str) -> List<Skipped> {
  (latest, before) = (@record.latest(), @tracks.entries())
  var skipped = List<Skipped>(), free = List<Entry>()
  for Deed { entry, .. } in @record.deeds.filter(deed => deed.version == number) {
    if @record.mark(entry, latest) != @record.mark(entry, number) {
      skipped.push(Skipped { entry, reason: :changed_since })
    } else if @record.pinned.has(entry.id) {
      skipped.push(Skipped { entry, reason: :pinned })
    } else {
      free.push(entry)
    }
  }

  undone = @tracks.undo(number, by)
  after = @tracks.entries()
  expect undone.skipped == skipped
  expect after.filter(it => not free.has(it)) == before.filter(it => not free.has(it))
  expect free.all(entry => after.has(entry) == @record.versions[number - 1].has(entry))

  added = after.filter(entry => not before.has(entry))
  removed = before.filter(entry => not after.has(entry))
  moved = after.filter(entry => free.has(entry) and before.has(entry))
  expect undone.changes == Changes { added: added.size, removed: removed.size, moved: moved.size }
  @note(Effect { added, removed, moved }, by, latest, undoes: number)

  // Entries that are as they were in some version are in the order that they had there.
  for version, entries in @record.versions {
    same =
      entries.filter(entry => @record.mark(entry, version) == @record.mark(entry, @record.latest()))
    expect after.filter(entry => same.has(entry)) == same
  }

  skipped
}

pub fn Session.toggle_pin(edit self, entry: Entry) {
  is_pinned = @record.pinned.add(entry.id)
  if not is_pinned { @record.pinned.swap_remove(entry.id) }
  expect @tracks.set_pinned(entry.id, is_pinned)
}

pub fn Session.expect_history(self) {
  expect @tracks.version == @record.latest() and @tracks.has_version(@tracks.version)
  for version, entries in @record.versions {
    if @tracks.has_version(version) { expect entries_in(@tracks, version) == entries }
  }
}
