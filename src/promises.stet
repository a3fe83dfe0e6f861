// What a sender can rely on, in terms of just the list that they fetched and the songs that they
// uploaded. Nothing calls this: it's here to be proved.
part proofs/promises

import ./conflicts { reports }
import ./inference { Song, Step, is_orderly, is_thrifty, names, spells }
import ./merge {
  Outcome, Upload, fetched_slots, is_added, is_first_try, placed_by, was_dragged, was_left_out,
  was_seen,
}
import ./tracks { Entry, Tracks, holds, was_filled }

// The player fetches the list, the route reads its upload some time later, and merges it later
// still. Anything may happen to the playlist in between.
pub fn fetch_and_upload(
  when_fetched: Tracks,
  when_read: Tracks,
  edit tracks: Tracks,
  sender: Str,
  songs: [Song],
) -> Outcome {
  proved require when_fetched.is_valid() and tracks.is_valid()
  proved require when_read.follows(when_fetched) and tracks.follows(when_read)
  proved require tracks.has_version(when_fetched.version)

  // A song loses no more appearances than the upload lacks.
  claim every song: Song {
    lost = (old tracks).today().count(entry => entry.song == song and not tracks.lists(entry))
    lost <= max(when_fetched.today().count(entry => entry.song == song) - songs.count_of(song), 0)
  }

  // An entry that wasn't in the fetched list stays.
  claim every entry: Entry {
    if (old tracks).lists(entry) and not when_fetched.lists(entry) { tracks.lists(entry) }
  }

  // If the list hasn't changed, it becomes just what was uploaded, unless a pin is in the way.
  claim if old tracks.version == when_fetched.version {
    tracks.today().map(entry => entry.song) == songs or any entry in (old tracks).today() {
      tracks.pinned.has(entry.id) and is_pin_reported(result, entry)
    }
  }

  upload = merge.interpret(when_read, sender, when_fetched.version, songs)
  spec was = tracks
  spec fetched = when_fetched.today()
  prove was.list_in(upload.base) == fetched
  prove fetched_slots(was, upload).map(slot => slot.entry) == fetched
  proof was.version_has_distinct_ids(was.version)
  outcome = merge.merge(edit tracks, upload)
  prove every entry: Entry {
    if was.lists(entry) and was_seen(was, upload.base, entry.id) { fetched.has(entry) }
  }

  prove every entry in was.today() {
    if not tracks.lists(entry) {
      any at in 0..fetched.size { fetched[at] == entry and not names(upload.steps, at) }
    }
  }

  prove every song: Song {
    lost = was.today().count(entry => entry.song == song and not tracks.lists(entry))
    lost <= max(fetched.count(entry => entry.song == song) - songs.count_of(song), 0)
  } by {
    loses_no_more(was.today(), tracks, fetched, songs, upload.steps, song)
  }

  spec is_clear = was.version == upload.base
    and not (any entry in was.today() {
      tracks.pinned.has(entry.id) and is_pin_reported(outcome, entry)
    })

  prove every position in 0..songs.size {
    if is_clear { placed_by(was, upload, position) is not none }
  }

  prove every entry: Entry {
    if is_clear and tracks.lists(entry) {
      any position in 0..songs.size {
        placed_by(was, upload, position) == entry.id and songs[position] == entry.song
      }
    }
  }

  prove if is_clear { tracks.today().map(entry => entry.song) == songs } by {
    order_decides_list(
      tracks,
      range_list(0, songs.size).map(position => placed_by(was, upload, position) else 0),
      songs,
    )
  }

  outcome
}

spec fn is_pin_reported(outcome: Outcome, entry: Entry) -> Bool {
  reports(outcome.conflicts, :moved_pinned, entry)
    or reports(outcome.conflicts, :removed_pinned, entry)
}
