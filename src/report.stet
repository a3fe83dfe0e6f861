// The conflicts that a playlist's uploads have met, kept for its host.
import server/store
import ./conflicts { Conflict, Kind }

const max_incidents = 10_000

// A playlist's incidents are numbered from 1. `sender` is the id of the member who sent the later
// upload, and `base` is the version that they had fetched, which the first release didn't save.
pub data Incident { number: Int, at: Moment, sender: Text, conflict: Conflict, base: Int? = none }

pub type Report { pub readonly incidents: List<Incident> = [] }
pub Report is store.Row

pub fn Report.new() -> Report { Report {} }

// What a sender asked of an entry, and what stood in the way.
data Attempt { kind: Kind, id: Int, wanted_at: Size? }

fn attempt_in(conflict: Conflict) -> Attempt {
  Attempt { kind: conflict.kind, id: conflict.entry.id, wanted_at: conflict.wanted_at }
}

// Whether the sender's change was left undone. That leaves no mark in the list, so a retry runs
// into the same conflict again.
table is_refusal(kind: Kind) -> Bool {
  :moved_after_removal or :moved_pinned or :removed_pinned => true
  :moved_twice or :crossed or :removed_after_move          => false
}

spec fn Report.tells_of(self, conflict: Conflict, sender: Str, base: Int) -> Bool {
  any incident in @incidents {
    incident.sender == sender
      and incident.base == base
      and incident.conflict.kind == conflict.kind
      and incident.conflict.entry.id == conflict.entry.id
      and incident.conflict.wanted_at == conflict.wanted_at
  }
}

// The conflicts in `found` that the host hasn't been told of yet. One between a member and
// themselves isn't the host's concern.
pub fn Report.unreported(self, found: [Conflict], sender: Str, base: Int) -> List<Conflict> {
  // Any other is only left out if the report has it already, and a refusal that it has is always
  // left out.
  claim every conflict in found {
    if conflict.rival == sender {
      not result.has(conflict)
    } else {
      result.has(conflict) or @tells_of(conflict, sender, base)
    }
  }

  claim every conflict in result {
    found.has(conflict) and not (is_refusal(conflict.kind) and @tells_of(conflict, sender, base))
  }

  var told = Set<Attempt>()
  for incident in @incidents {
    if incident.sender == sender and incident.base == base {
      told.add(attempt_in(incident.conflict))
    }
  }

  found.filter(conflict => {
    conflict.rival != sender and not (is_refusal(conflict.kind) and told.has(attempt_in(conflict)))
  })
}

// The oldest incidents make way, so that a host who never reads them doesn't block uploads.
pub fn Report.add(edit self, found: [Conflict], sender: Str, base: Int, at: Moment) {
  // Nobody is reported as their own rival.
  proved require every conflict in found { conflict.rival != sender }

  // It has the latest 10,000 conflicts, in order, and these are known by their sender and version.
  spec all = (old @incidents).map(it => it.conflict) + found
  claim @incidents.map(it => it.conflict) == all[max(all.size - 10_000, 0)..]
  claim every conflict in found {
    if found.size <= 10_000 { @tells_of(conflict, sender, base) }
  }

  for done, conflict in found {
    invariant @incidents.size == (old @incidents).size + done
    invariant every i in 0..done {
      incident = @incidents[(old @incidents).size + i]
      incident.conflict == found[i] and incident.sender == sender and incident.base == base
    }

    number = (@incidents.last()?.number else 0) + 1
    @incidents.push(Incident { number, at, sender, conflict, base })
  }

  if @incidents.size > max_incidents { @incidents.remove_range(0, @incidents.size - max_incidents) }
}
