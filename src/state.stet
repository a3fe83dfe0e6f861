// The stored data, and the rules that every change to it has to pass.
import server/saved_state { Tx }
import server/store

const max_hosted = 20

pub type Name = Text where 1 <= it.size <= 200

// `host` is a member's id.
pub data Playlist { name: Name, host: Text }

pub data PlaylistIndexes { host: store.Index<Text> }

pub PlaylistIndexes is store.Indexes<Text, Playlist> {
  fn add_keys(edit self, _id: Text, playlist: Playlist) { @host.add(playlist.host) }
}

pub type State {
  pub playlists: store.Table<Text, Playlist, store.InMemory, PlaylistIndexes> = store.Table(),
}

pub State is store.Tables

pub const database = saved_state.Database<State>.new()

// Deletes what a removed member leaves behind. The library calls it as that member.
pub fn State.remove_member(edit self, edit tx: Tx, _member_id: Str) {
  for id in @playlists.all_with_key(it => it.host, tx.user_id).keys() { @remove_playlist(id) }
}

pub fn State.remove_playlist(edit self, id: Str) {
  State { playlists: _ } = self  // A new table won't compile until it's listed here.
  @playlists.remove(id)
}

pub State is saved_state.Stored {
  keeps_members = true

  fn rules(before: State, after: State, edit tx: Tx) {
    // A new table won't compile until it's listed here.
    State { playlists } = after

    by_host = playlists.all_old_rows(before.playlists, playlist => playlist.host == tx.user_id)
      and playlists.all_new_values(before.playlists, it => it.host, host => host == tx.user_id)
    tx.guard_rule("only its host manages a playlist", by_host)

    tx.guard_rule(
      "a member hosts a limited number of playlists",
      playlists.count_by(it => it.host, tx.user_id) <= max_hosted,
      message: "You host too many playlists.",
    )
  }
}
