// The stored data, and the rules that every change to it has to pass.
import server/private_rows { Private }
import server/saved_state { Tx }
import server/store
import ./access
import ./history { Change }
import ./report { Report }
import ./retries { Receipts }
import ./round { Round }
import ./tracks { Tracks }

const max_hosted = 20
const max_friends = 200

pub type Name = Text where 1 <= it.size <= 200

// `host` and `friends` are members' ids.
pub data Playlist { name: Name, host: Text, friends: List<Text> = [] }

pub fn Playlist.is_shared_by(self, member_id: Str) -> Bool {
  @host == member_id or @friends.has(member_id)
}

pub data PlaylistIndexes { host: store.Index<Text>, member: store.Index<Text> }

pub PlaylistIndexes is store.Indexes<Text, Playlist> {
  fn add_keys(edit self, _id: Text, playlist: Playlist) {
    claim every key: Text {
      @host.has(key) == ((old @host).has(key) or key == playlist.host)
    }

    claim every key: Text {
      @member.has(key) == ((old @member).has(key) or playlist.is_shared_by(key))
    }

    @host.add(playlist.host)
    @member.add(playlist.host)
    for friend in playlist.friends { @member.add(friend) }
  }
}

// Each key begins with a playlist's id, which is also the owner of a `Private` row.
pub type State {
  pub playlists: store.Table<Text, Playlist, store.InMemory, PlaylistIndexes> = store.Table(),
  pub tracks: store.Table<Text, Private<Frozen<Tracks>>> = store.Table(),
  pub reports: store.Table<Text, Private<Frozen<Report>>> = store.Table(),

  // By playlist, listener and order.
  pub rounds: store.Table<(Text, Text, Text), Private<Round>> = store.Table(),

  // By playlist and sender.
  pub receipts: store.Table<(Text, Text), Private<Receipts>> = store.Table(),

  // By playlist and number.
  pub history: store.Table<(Text, Int), Private<Change>> = store.Table(),
}

pub State is store.Tables

pub const database = saved_state.Database<State>.new()

// Deletes what a removed member leaves behind. The library calls it as that member.
pub fn State.remove_member(edit self, edit tx: Tx, _member_id: Str) {
  // It leaves the lists that they had no share in.
  claim every id: Text {
    (old self).shares(id, tx.user_id) or identical(@tracks.row(id), (old @tracks).row(id))
  }

  hosted = @playlists.all_with_key(it => it.host, tx.user_id).keys()
  prove every id in hosted { @shares(id, tx.user_id) }
  for id in hosted {
    invariant every other: Text {
      hosted.has(other)
        or (identical(@tracks.row(other), (old @tracks).row(other))
          and identical(@reports.row(other), (old @reports).row(other)))
    }

    invariant every key: (Text, Int) {
      hosted.has(key.0) or identical(@history.row(key), (old @history).row(key))
    }

    @remove_playlist(id)
  }

  for id in @playlists.all_with_key(it => it.member, tx.user_id).keys() {
    @remove_friend(id, tx.user_id)
  }
}

pub fn State.add_playlist(edit self, id: Str, take playlist: Playlist) {
  @playlists.insert(id, playlist)
  @tracks.insert(id, Private(id, Frozen.of(Tracks())))
  @reports.insert(id, Private(id, Frozen.of(Report())))
}

pub fn State.remove_playlist(edit self, id: Str) {
  // A new table won't compile until it's listed here.
  State { playlists: _, tracks: _, reports: _, rounds: _, receipts: _, history: _ } = self
  @playlists.remove(id)
  @tracks.remove(id)
  @reports.remove(id)
  _ = @rounds.remove_range(:under(id))
  _ = @receipts.remove_range(:under(id))
  _ = @history.remove_range(:under(id))
}

pub fn State.add_friend(edit self, id: Str, member_id: Str) {
  _ = @playlists.update(id, playlist => playlist.friends.push(member_id))
}

pub fn State.remove_friend(edit self, id: Str, member_id: Str) {
  _ = @playlists.update(id, playlist => playlist.friends.retain(friend => friend != member_id))
  _ = @rounds.remove_range(:under((id, member_id)))
  @receipts.remove((id, member_id))
}

fn State.shares(self, playlist_id: Str, member_id: Str) -> Bool {
  @playlists.get(playlist_id) is some(playlist) and playlist.is_shared_by(member_id)
}

pub State is saved_state.Stored {
  keeps_members = true

  fn rules(before: State, after: State, edit tx: Tx) {
    // A new table won't compile until it's listed here.
    State { playlists, tracks, reports, rounds, receipts, history } = after

    user = tx.user_id
    playlists_rule = tx.keeps_rule(
      "only its host manages a playlist, though a friend may leave",
      playlists.all_changes(before.playlists, (_, was, now) => may_manage(user, was, now)),
    )
    proved require playlists_rule

    tracks_rule = tx.keeps_rule(
      "only those who share a playlist change its tracks",
      tracks.all_changes(before.tracks, (id, _, _) => may_edit(user, id, before, after)),
    )
    proved require tracks_rule

    report_rule = tx.keeps_rule(
      "only those who share a playlist change its report",
      reports.all_changes(before.reports, (id, _, _) => may_edit(user, id, before, after)),
    )
    proved require report_rule

    history_rule = tx.keeps_rule(
      "only those who share a playlist change its history",
      history.all_changes(before.history, ((id, _), _, _) => may_edit(user, id, before, after)),
    )
    proved require history_rule

    pinned_by_host = tracks.all_changes(before.tracks, (id, was, now) => {
      now is none or playlists.get(id)?.host == user or access.have_same_pins(was, now)
    })

    tx.guard_rule("only the host pins and unpins", pinned_by_host)

    rounds_rule = tx.keeps_rule(
      "only a listener moves their own place",
      rounds.all_changes(before.rounds, ((id, listener, _), _, now) => {
        may_edit_personal(user, id, listener, after, is_removal: now is none)
      }),
    )
    proved require rounds_rule

    receipts_rule = tx.keeps_rule(
      "only a sender changes their own receipts",
      receipts.all_changes(before.receipts, ((id, sender), _, now) => {
        may_edit_personal(user, id, sender, after, is_removal: now is none)
      }),
    )
    proved require receipts_rule

    tx.guard_rule(
      "a member hosts a limited number of playlists",
      playlists.count_by(it => it.host, user) <= max_hosted,
      message: "You host too many playlists.",
    )

    tx.guard_rule(
      "a playlist has a limited number of friends",
      playlists.all_new_values(
        before.playlists,
        it => it.friends.size,
        count => count <= max_friends,
      ),
      message: "This playlist has too many friends.",
    )
  }
}

fn may_manage(member_id: Str, was: Playlist?, now: Playlist?) -> Bool {
  playlist = was else return now?.host == member_id
  if playlist.host == member_id { return now is none or now?.host == member_id }
  now == Playlist { ..playlist, friends: playlist.friends.filter(friend => friend != member_id) }
}

// A playlist's contents are made and deleted with it, so it may be shared on either side of a
// change.
fn may_edit(member_id: Str, playlist_id: Str, before: State, after: State) -> Bool {
  before.shares(playlist_id, member_id) or after.shares(playlist_id, member_id)
}

// A member's own row is theirs to change while they share the playlist, and then can only go.
fn may_edit_personal(
  member_id: Str,
  playlist_id: Str,
  owner_id: Str,
  after: State,
  is_removal: Bool,
) -> Bool {
  if after.shares(playlist_id, owner_id) { owner_id == member_id } else { is_removal }
}
