// The routes by which a host looks after the list.
import error
import json { Json }
import server/http { Request, Response, SignedIn }
import server/verbs { Verbs }
import ./access
import ./accounts
import ./conflicts { Conflict, Kind }
import ./paging { EventsPerPage }
import ./report { Incident }
import ./state { database }
import ./tracks { Entry }
import ./turns

pub fn add_routes(edit router: http.Router<Text>) {
  router.read("GET /playlists/:id/entries", list_entries)
  router.write("PUT /playlists/:id/entries/:entry/pin", pin)
  router.write("DELETE /playlists/:id/entries/:entry/pin", unpin)
  router.read("GET /playlists/:id/conflicts", show_report)
}

data EntryResponse { id: Int, song: Text, pinned: Bool }
data EntriesResponse is Json { entries: List<EntryResponse> }

// Friends may see this too, to learn what's pinned.
fn list_entries(caller: SignedIn<Text>, request: Request, id: Str) -> EntriesResponse {
  database.read(request, state => {
    tracks = access.viewer_for(state, caller.id, id).tracks(state)
    entries = tracks.entries().map(entry => {
      EntryResponse { id: entry.id, song: entry.song, pinned: tracks.pinned.has(entry.id) }
    })

    EntriesResponse { entries }
  })
}

fn pin(caller: SignedIn<Text>, request: Request, id: Str, entry: Int) -> Response {
  set_pinned(caller, request, id, entry, true)
}

fn unpin(caller: SignedIn<Text>, request: Request, id: Str, entry: Int) -> Response {
  set_pinned(caller, request, id, entry, false)
}

fn set_pinned(
  caller: SignedIn<Text>,
  request: Request,
  id: Str,
  entry: Int,
  is_pinned: Bool,
) -> Response {
  turns.take_turn(caller.id, id, turn => {
    database.write(request, caller, (state, tx) => {
      viewer = access.viewer_for(state, tx.user_id, id)
      viewer.require_host()
      var tracks = viewer.tracks(state).value
      if not tracks.set_pinned(entry, is_pinned) { fail error.not_found() }
      viewer.save_same_version(edit state, turn, Frozen.of(tracks))
      http.empty(204)
    })
  })
}

data Wanted is http.Query { after: Int = 0, limit: EventsPerPage = 100 }

// `sender` and `rival` are names, which a member who has deleted their account no longer has.
data IncidentResponse {
  number: Int,
  at: Moment,
  kind: Kind,
  entry: Entry,
  crossed: Entry?,
  sender: Text?,
  rival: Text?,
  found_at: Size?,
  wanted_at: Size?,
}

IncidentResponse is Json { writes_null = true }

data ReportResponse is Json { conflicts: List<IncidentResponse>, more: Bool }

fn show_report(caller: SignedIn<Text>, id: Str, wanted: Wanted) -> ReportResponse {
  state = database.state()
  report = access.viewer_for(state, caller.id, id).report(state)
  unread = report.incidents[report.incidents.partition_point(it => it.number <= wanted.after)..]
  ReportResponse {
    conflicts: unread.first_items(wanted.limit).map(describe),
    more: unread.size > wanted.limit,
  }
}

fn describe(incident: Incident) -> IncidentResponse {
  Conflict { kind, entry, crossed, rival, found_at, wanted_at } = incident.conflict
  IncidentResponse {
    number: incident.number,
    at: incident.at,
    kind,
    entry,
    crossed,
    sender: accounts.name_of(incident.sender),
    rival: if rival is some(member_id) { accounts.name_of(member_id) } else { none },
    found_at,
    wanted_at,
  }
}
