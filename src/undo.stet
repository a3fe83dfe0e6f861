// What a change did to the entries, and taking that back. A change's number is that of the version
// that it made.
part of tracks

// The entries that were added or moved are in the order that the change left them, and those that
// were removed are in the order that they had.
pub data Effect { added: List<Entry>, removed: List<Entry>, moved: List<Entry> }

pub fn Tracks.effect_of(self, number: Int) -> Effect {
  require @has_version(number - 1), @has_version(number)

  (arrived, left) = (@placed_only_in(number, number - 1), @placed_only_in(number - 1, number))
  (arrived_ids, left_ids) = (ids_of(arrived), ids_of(left))
  Effect {
    added: arrived.filter(entry => not left_ids.has(entry.id)),
    removed: left.filter(entry => not arrived_ids.has(entry.id)),
    moved: arrived.filter(entry => left_ids.has(entry.id)),
  }
}

// The entries of the slots that are filled in one version, and not in the other.
fn Tracks.placed_only_in(self, version: Int, other: Int) -> List<Entry> {
  @slots.filter(slot => slot.is_in(version) and not slot.is_in(other)).map(slot => slot.entry)
}

fn ids_of(entries: [Entry]) -> Set<Int> { Set.of(entries.map(entry => entry.id)) }

pub type Reason = changed_since | pinned
pub data Skipped { entry: Entry, reason: Reason }
pub data Undone { changes: Changes, skipped: List<Skipped> }

// Puts the change's entries back as they were before it, except for those that are pinned or no
// longer as it left them. If that leaves anything to do, it makes a new version.
pub fn Tracks.undo(edit self, number: Int, by: Str) -> Undone {
  require @has_version(number - 1), @has_version(number)

  Effect { added, removed, moved } = @effect_of(number)
  changed = @changed_since(number)
  var skipped = List<Skipped>(), free = Set<Int>()
  for entry in added + removed + moved {
    if changed.has(entry.id) {
      skipped.push(Skipped { entry, reason: :changed_since })
    } else if @pinned.has(entry.id) {
      skipped.push(Skipped { entry, reason: :pinned })
    } else {
      free.add(entry.id)
    }
  }

  if not free.is_empty() {
    @revert(free, ids_of(moved), number - 1, by)
    @forget_old_versions(max_departures)
  }

  changes = Changes {
    added: removed.count(entry => free.has(entry.id)),
    removed: added.count(entry => free.has(entry.id)),
    moved: moved.count(entry => free.has(entry.id)),
  }

  Undone { changes, skipped }
}

// The ids of the entries that aren't as this change left them.
fn Tracks.changed_since(self, number: Int) -> Set<Int> {
  var ids = Set<Int>()
  for slot in @slots {
    if slot.emptied_by(@version) != slot.emptied_by(number) { ids.add(slot.entry.id) }
  }

  ids
}

// The upload that accounts for the slot being empty in this version: one that took its entry away,
// or the one that fills it, if that's still to come or has been undone. So an entry that was
// restored, and then removed by another upload, isn't as the first removal left it.
fn Slot.emptied_by(self, version: Int) -> Int? {
  if version < @filled.version { return @filled.version }
  if @vacated is some(stamp) and stamp.version <= version { return stamp.upload() }
  (try @absences.first_where(absence => absence.covers(version))).left.upload()
}

fn Stamp.upload(self) -> Int { @origin else @version }

// Makes a version in which the entries with these `ids` are as they were in the version `before`.
// Those that are in `moved` are in the list both then and now.
fn Tracks.revert(edit self, ids: Set<Int>, moved: Set<Int>, before: Int, by: Str) {
  @version += 1
  for edit slot in @slots {
    id = slot.entry.id
    if ids.has(id) {
      slot.revert(before, Stamp { version: @version, by }, moved.has(id))
    }
  }

  @seconded.retain((id, _) => not (ids.has(id) and moved.has(id)))
}

fn Slot.revert(edit self, before: Int, take stamp: Stamp, was_moved: Bool) {
  match (@vacated, @emptied_by(before)) {
    (none, some(origin)) => @vacated = Stamp { ..stamp, origin }
    (some(left), none) => {
      @absences.push(Absence {
        left,
        returned: Stamp { ..stamp, origin: left.upload() },
        was_moved,
      })

      @vacated = none
    }
    else => {}
  }
}
