// Who may do what. Handlers reach a playlist's contents only through a Viewer.
import error
import server/private_rows { Private, Reader }
import ./conflicts { Conflict }
import ./history { Change }
import ./report { Report }
import ./retries { Receipts }
import ./round { Order, Round }
import ./state { Playlist, State }
import ./tracks { Changes, Tracks, max_entries }
import ./turns { Turn }

// A member who shares a playlist.
pub check Viewer { pub readonly playlist: Playlist, member_id: Text, reader: Reader }

// To anyone else, the playlist doesn't exist.
pub fn viewer_for(state: State, member_id: Str, playlist_id: Str) -> Viewer {
  claim if succeeds {
    state.playlists.get(result.reader.owner) is some(row)
      and (row.host == member_id or row.friends.has(member_id))
  }

  // It's for that member and that playlist, and nobody who shares it is turned away.
  claim if state.playlists.get(playlist_id) is some(row)
      and (row.host == member_id or row.friends.has(member_id)) {
    succeeds
      and result.member_id == member_id
      and result.playlist == row
      and result.reader.owner == playlist_id
  } else {
    fails
  }

  playlist = error.found(state.playlists.get(playlist_id))
  if not playlist.is_shared_by(member_id) { fail error.not_found() }
  Viewer { playlist, member_id, reader: private_rows.read_as(playlist_id) }
}

pub fn Viewer.require_host(self) {
  if @member_id != @playlist.host {
    fail error.forbidden("Only the host can do that.", code: "not_host")
  }
}

pub fn Viewer.require_self_or_host(self, member_id: Str) {
  if @member_id != member_id { @require_host() }
}

fn Viewer.open<T: Copy + Owned>(self, stored: Private<T>) -> T {
  stored.read(@reader) else panic("a row belongs to the playlist that it's saved under")
}

pub fn Viewer.tracks(self, state: State) -> Frozen<Tracks> {
  @open(state.tracks.get(@reader.owner) else panic("every playlist has tracks"))
}

// Saves the version that the viewer's upload or undo has made, and adds it to the history. It
// refuses one that has made the list too long.
pub fn Viewer.save_version(
  self,
  edit state: State,
  turn: Turn,
  tracks: Frozen<Tracks>,
  changes: Changes,
  now: Moment,
  undoes: Int? = none,
) {
  if tracks.entries().size > max_entries {
    fail error.conflict("With what others have added, the list would be too long.", code: "full")
  }

  id = @reader.owner
  change = Change { at: now, by: @member_id, changes, undoes }
  state.history.insert((id, tracks.version), Private(id, change))
  _ = state.history.remove_range(:between((id, 0), (id, history.first_kept(tracks))))
  @save_tracks(edit state, turn, tracks)
}

// Saves a pin or a seconded move, which makes no version and so isn't in the history.
pub fn Viewer.save_same_version(self, edit state: State, turn: Turn, tracks: Frozen<Tracks>) {
  proved require tracks.version == @tracks(state).version

  @save_tracks(edit state, turn, tracks)
}

fn Viewer.save_tracks(self, edit state: State, turn: Turn, tracks: Frozen<Tracks>) {
  require turn.playlist_id == @reader.owner

  state.tracks.put(@reader.owner, Private(@reader.owner, tracks))
}

pub fn Viewer.change(self, state: State, number: Int) -> Change {
  @open(error.found(state.history.get((@reader.owner, number))))
}

// Up to `limit` changes with their numbers, newest first.
pub fn Viewer.changes_before(self, state: State, number: Int, limit: Int) -> List<(Int, Change)> {
  rows = state.history.all().under(@reader.owner).before((@reader.owner, number))
  rows.reversed().limit(limit).map(row => (row.key().1, @open(row.value())))
}

pub fn Viewer.report(self, state: State) -> Frozen<Report> {
  claim if succeeds { @member_id == @playlist.host }

  @require_host()
  @stored_report(state)
}

// A friend's upload adds to the report, though they can't read it.
pub fn Viewer.add_to_report(self, edit state: State, found: [Conflict], base: Int, now: Moment) {
  stored = @stored_report(state)
  news = stored.unreported(found, @member_id, base)
  if news.is_empty() { return }

  var report = stored.value
  report.add(news, @member_id, base, now)
  state.reports.put(@reader.owner, Private(@reader.owner, Frozen.of(report)))
}

fn Viewer.stored_report(self, state: State) -> Frozen<Report> {
  @open(state.reports.get(@reader.owner) else panic("every playlist has a report"))
}

// A viewer only ever gets their own round.
pub fn Viewer.round(self, state: State, order: Order) -> Round {
  @open(state.rounds.get(@round_key(order)) else return Round())
}

pub fn Viewer.save_round(self, edit state: State, order: Order, take round: Round) {
  // It leaves the playlist, the viewer's other round and everyone else's as they were.
  claim identical(state, State { ..old state, rounds: state.rounds })
  claim every key: (Text, Text, Text) {
    if key.0 != @reader.owner or key.1 != @member_id or key.2 != order.name {
      identical(state.rounds.row(key), (old state).rounds.row(key))
    }
  }

  state.rounds.put(@round_key(order), Private(@reader.owner, round))
}

fn Viewer.round_key(self, order: Order) -> (Text, Text, Text) {
  (@reader.owner, @member_id, order.name)
}

pub fn Viewer.receipts(self, state: State) -> Receipts {
  @open(state.receipts.get((@reader.owner, @member_id)) else return Receipts())
}

pub fn Viewer.save_receipts(self, edit state: State, take receipts: Receipts) {
  state.receipts.put((@reader.owner, @member_id), Private(@reader.owner, receipts))
}

// This is for `State.rules`, which has to look at a row whoever changed it.
pub fn have_same_pins(was: Private<Frozen<Tracks>>?, now: Private<Frozen<Tracks>>?) -> Bool {
  (some(before), some(after)) = (was, now) else return false
  reader = private_rows.read_as(before.owner)
  before.read(reader)?.pinned == after.read(reader)?.pinned
}
