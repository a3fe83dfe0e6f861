// The conflicts that a playlist's uploads have met, kept for its host.
import server/store
import ./conflicts { Conflict }

// An upload has at most one conflict for each entry, so the latest upload's always fit.
const max_incidents = 10_000

// A playlist's incidents are numbered from 1. `sender` is the id of the member who sent the later
// upload.
pub data Incident { number: Int, at: Moment, sender: Text, conflict: Conflict }

pub type Report { pub readonly incidents: List<Incident> = [] }
pub Report is store.Row

pub fn Report.new() -> Report { Report {} }

// The oldest incidents make way, so that a host who never reads them doesn't block uploads.
pub fn Report.add(edit self, found: [Conflict], sender: Str, at: Moment) {
  for conflict in found {
    number = (@incidents.last()?.number else 0) + 1
    @incidents.push(Incident { number, at, sender, conflict })
  }

  if @incidents.size > max_incidents { @incidents.remove_range(0, @incidents.size - max_incidents) }
}
