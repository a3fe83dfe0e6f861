// What a change did to the entries. A change's number is that of the version that it made.
part of tracks

// The entries that were added or moved are in the order that the change left them, and those that
// were removed are in the order that they had.
pub data Effect { added: List<Entry>, removed: List<Entry>, moved: List<Entry> }

pub fn Tracks.effect_of(self, number: Int) -> Effect {
  require @has_version(number - 1), @has_version(number)

  (arrived, left) = (@placed_only_in(number, number - 1), @placed_only_in(number - 1, number))
  (arrived_ids, left_ids) = (ids_of(arrived), ids_of(left))
  Effect {
    added: arrived.filter(entry => not left_ids.has(entry.id)),
    removed: left.filter(entry => not arrived_ids.has(entry.id)),
    moved: arrived.filter(entry => left_ids.has(entry.id)),
  }
}

// The entries of the slots that are filled in one version, and not in the other.
fn Tracks.placed_only_in(self, version: Int, other: Int) -> List<Entry> {
  @slots.filter(slot => slot.is_in(version) and not slot.is_in(other)).map(slot => slot.entry)
}

fn ids_of(entries: [Entry]) -> Set<Int> { Set.of(entries.map(entry => entry.id)) }
