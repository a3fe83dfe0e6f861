// These tests break each rule in `State.rules` on purpose. The routes never do, so nothing else
// would notice if a rule were weakened or removed.

import ./letters { tracks_of }
import ./tracks { Changes }

// Returns whether the rules let `user_id` make this edit, when Ann shares "trip" with Bo.
fn is_allowed(user_id: Str, make_edit: fn(edit State)) -> Bool {
  before = state_with_trip()
  var after = copy before, tx = saved_state.fake_tx(user_id, Moment.epoch())
  make_edit(edit after)
  saved_state.run_rules(before, after, edit tx)
  tx.broken_rule is none
}

fn state_with_trip() -> State {
  var state = State {}
  add_playlist(edit state, "trip", "ann")
  state.add_friend("trip", "bo")
  state
}

fn add_playlist(edit state: State, id: Str, host: Str) {
  state.add_playlist(id, Playlist { name: "Songs", host })
}

test "only its host manages a playlist" {
  expect is_allowed("ann", state => state.remove_playlist("trip"))
  expect not is_allowed("bo", state => state.remove_playlist("trip"))
  expect not is_allowed("bo", state => {
    _ = state.playlists.update("trip", trip => trip.host = "bo")
  })

  expect not is_allowed("bo", state => add_playlist(edit state, "party", "ann"))
}

test "a friend may leave, but not let anyone in or put anyone out" {
  expect is_allowed("bo", state => state.remove_friend("trip", "bo"))
  expect not is_allowed("eve", state => state.remove_friend("trip", "bo"))
  expect not is_allowed(each("bo", "eve"), state => state.add_friend("trip", "eve"))
}

fn set_tracks(edit state: State, take tracks: Tracks) {
  state.tracks.put("trip", Private("trip", Frozen.of(tracks)))
}

test "only those who share a playlist change its tracks" {
  expect is_allowed(each("ann", "bo"), state => set_tracks(edit state, tracks_of("a")))
  expect not is_allowed("eve", state => set_tracks(edit state, tracks_of("a")))
}

test "only those who share a playlist change its report" {
  expect not is_allowed("eve", state => state.reports.remove("trip"))
}

fn record_change(edit state: State, by: Str) {
  change = Change { at: Moment.epoch(), by, changes: Changes { added: 1 } }
  state.history.put(("trip", 1), Private("trip", change))
}

test "only those who share a playlist change its history" {
  expect is_allowed("bo", state => record_change(edit state, "bo"))
  expect not is_allowed("eve", state => record_change(edit state, "eve"))
}

test "only the host pins and unpins" {
  var tracks = tracks_of("a")
  expect tracks.set_pinned(1, true)
  expect is_allowed("ann", state => set_tracks(edit state, tracks))
  expect not is_allowed("bo", state => set_tracks(edit state, tracks))
}

fn start_round(edit state: State, listener: Str) {
  state.rounds.put(("trip", listener, "shuffled"), Private("trip", Round()))
}

test "only a listener moves their own place" {
  expect is_allowed("bo", state => start_round(edit state, "bo"))
  expect not is_allowed("ann", state => start_round(edit state, "bo"))
  expect not is_allowed("eve", state => start_round(edit state, "eve"))
}

fn clear_receipts(edit state: State, sender: Str) {
  state.receipts.put(("trip", sender), Private("trip", Receipts()))
}

test "only a sender changes their own receipts" {
  expect is_allowed("bo", state => clear_receipts(edit state, "bo"))
  expect not is_allowed("ann", state => clear_receipts(edit state, "bo"))
  expect not is_allowed("eve", state => clear_receipts(edit state, "eve"))
}

test "a member hosts at most 20 playlists" {
  expect is_allowed("ann", state => for i in 1..20 { add_playlist(edit state, "{i}", "ann") })
  expect not is_allowed("ann", state => for i in 1..21 { add_playlist(edit state, "{i}", "ann") })
}

test "a playlist has at most 200 friends" {
  expect is_allowed("ann", state => for i in 1..200 { state.add_friend("trip", "{i}") })
  expect not is_allowed("ann", state => for i in 1..201 { state.add_friend("trip", "{i}") })
}

test "a removed member's playlists are deleted, and nobody else's are" {
  var state = state_with_trip(), tx = saved_state.fake_tx("ann", Moment.epoch())
  add_playlist(edit state, "party", "bo")
  state.add_friend("party", "ann")
  state.remove_member(edit tx, "ann")
  expect not state.shares("party", "ann")
  expect state.playlists.all().keys() == ["party"] and state.tracks.all().keys() == ["party"]
  expect state.reports.all().keys() == ["party"]
}
