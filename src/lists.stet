// The two routes that a simple player needs: fetching the whole list, and uploading it.
import error
import json { Json }
import xxh
import server/http { Request, Response, SignedIn }
import server/verbs { Verbs }
import ./access
import ./conflicts { Kind }
import ./inference { Song }
import ./merge
import ./retries
import ./state { database }
import ./tracks { Changes, Entry, Tracks, max_entries }
import ./turns { Turn }

pub fn add_routes(edit router: http.Router<Text>) {
  router.read("GET /playlists/:id/songs", fetch)

  // The longest list fits even if JSON escapes every byte of it. Unknown fields are ignored, so
  // that a player can edit an upload's reply and send it straight back.
  options = http.Options { max_body: 16 << 20, cpu: 2s, ignores_unknown_names: true }
  router.with(options, group => { group.write("PUT /playlists/:id/songs", upload) })
}

// What players know a version by. Beside its number it has a hash of its songs and its playlist's
// id, so a tag that was miscounted, is another playlist's or is newer than a restored backup can't
// pass for a list that the player never saw.
fn version_tag(playlist_id: Str, version: Int, songs: [Song]) -> Text {
  "{version}-{xxh.xxh64(json.encode(songs), xxh.xxh64(playlist_id)).hex(16)}"
}

fn tagged_version(playlist_id: Str, tracks: Tracks, tag: Str) -> Int {
  if tag.cut('-').0.to_int() is some(version)
      and tracks.has_version(version)
      and tag == version_tag(playlist_id, version, tracks.songs_in(version)) {
    return version
  }

  fail error.conflict("That version isn't known. Fetch the list again.", code: "unknown_version")
}

pub type Songs = List<Song> where it.size <= max_entries

pub data WholeList is Json { version: Text, songs: Songs }

pub fn latest_list(playlist_id: Str, tracks: Tracks) -> WholeList {
  songs = tracks.songs_in(tracks.version)
  WholeList { version: version_tag(playlist_id, tracks.version, songs), songs }
}

fn fetch(caller: SignedIn<Text>, request: Request, id: Str) -> WholeList {
  database.read(
    request,
    state => latest_list(id, access.viewer_for(state, caller.id, id).tracks(state)),
  )
}

data ConflictSummary { kind: Kind, entry: Entry }

// A tag is only ever sent with its songs, since uploading it says that the player has seen them.
data UploadResponse is Json {
  version: Text,
  songs: Songs,
  changes: Changes,
  conflicts: List<ConflictSummary>,
}

fn upload(caller: SignedIn<Text>, request: Request, id: Str, sent: WholeList) -> Response {
  turns.take_turn(caller.id, id, turn => read_and_merge(caller, request, turn, sent))
}

fn read_and_merge(
  caller: SignedIn<Text>,
  request: Request,
  turn: Turn,
  sent: WholeList,
) -> Response {
  id = turn.playlist_id

  // The store's other writers don't wait for this part.
  digest = retries.digest_of(sent.songs)
  inferred = database.read(request, state => {
    tracks = access.viewer_for(state, caller.id, id).tracks(state)
    merge.interpret(tracks, caller.id, tagged_version(id, tracks, sent.version), sent.songs)
  })

  database.write(request, caller, (state, tx) => {
    viewer = access.viewer_for(state, tx.user_id, id)
    stored = viewer.tracks(state)
    var tracks = stored.value, receipts = viewer.receipts(state)
    merge.Outcome { changes, conflicts: found } = receipts.merge_once(edit tracks, inferred, digest)
    merged = Frozen.of(tracks)
    if merged.version != stored.version {
      viewer.save_version(edit state, turn, merged, changes, tx.now)
    } else if merged.seconded != stored.seconded {
      viewer.save_same_version(edit state, turn, merged)
    }

    if merged.version != inferred.base { viewer.save_receipts(edit state, receipts) }
    if not found.is_empty() {
      viewer.add_to_report(edit state, found, inferred.base, tx.now)
    }

    WholeList { version, songs } = latest_list(id, merged)
    summaries = found.map(it => ConflictSummary { kind: it.kind, entry: it.entry })
    http.json_of(200, UploadResponse { version, songs, changes, conflicts: summaries })
  })
}
