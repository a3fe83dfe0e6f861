// A plain record of every version of a playlist, and of who did what. It's independent of the code:
// it knows nothing of slots, and only borrows some types.
import ../inference { Fetched, Standing }
import ../tracks { Effect, Entry, Stamp }

pub type Action = added | moved | removed | restored

pub data Deed {
  version: Int,
  base: Int,
  by: Text,
  action: Action,
  entry: Entry,
  is_undo: Bool = false,
}

pub data Record {
  versions: List<List<Entry>> = [[]],
  deeds: List<Deed> = [],
  pinned: Set<Int> = Set(),

  // For each version, by an entry's id, the last upload to have changed it that still stands.
  marks: List<Map<Int, Int>> = [Map()],
}

pub fn Record.latest(self) -> Int { @versions.size - 1 }

pub fn Record.today(self) -> [Entry] { @versions[@latest()] }

pub fn Record.mark(self, entry: Entry, version: Int) -> Int { @marks[version].get(entry.id) else 0 }

// Notes a change that has made a new version, with this `list`. It's an undo if it `undoes` a
// change, and otherwise an upload.
pub fn Record.add(edit self, list: [Entry], effect: Effect, by: Str, base: Int, undoes: Int?) {
  (version, is_undo) = (@versions.size, undoes is not none)
  var marks = @marks[version - 1]
  for (action, entries) in [
    (if is_undo { Action.restored } else { Action.added }, effect.added),
    (Action.removed, effect.removed),
    (Action.moved, effect.moved),
  ] {
    for entry in entries {
      @deeds.push(Deed { version, base, by, action, entry, is_undo })
      marks[entry.id] = if undoes is some(number) { @mark(entry, number - 1) } else { version }
    }
  }

  @versions.push(list)
  @marks.push(marks)
}

// What has become of each entry of the version `base`, if those in `spared` count as pinned. It has
// to be told which are `fitting`, and whose moves are `seconded`.
pub fn Record.fetched(
  self,
  sender: Str,
  base: Int,
  spared: Set<Int>,
  fitting: Set<Int>,
  seconded: Map<Int, Stamp>,
) -> List<Fetched> {
  @versions[base].map(entry => {
    standing: Standing = match (@today().has(entry), spared.has(entry.id)) {
      (false, _) => :gone
      (true, true) => :pinned
      (true, false) => :listed
    }

    // The sender has moved it if they were the first to repeat its last move, too.
    deeds = @deeds.filter(deed => deed.entry == entry and deed.version > base)
    own = deeds.filter(deed => deed.by == sender and not deed.is_undo).map(deed => deed.action)
    was_moved = own.has(:moved)
      or (deeds.any(deed => deed.action == :moved) and seconded.get(entry.id)?.by == sender)
    item = Fetched { song: entry.song, standing, was_moved, fits: fitting.has(entry.id) }
    if own.has(:removed) {
      Fetched { ..item, standing: :withdrawn, if_sent_back: standing }
    } else {
      item
    }
  })
}
