// Friends edit old versions of a list with many repeated songs, and each upload and undo is checked
// against a plain record. The folder sessions/ has the parts:
//
// - record.tests keeps the record, and is independent of the code.
// - from_code.tests has what's taken from the code's slots and steps, which the record can't tell.
// - trial.tests checks one upload, from those two.
// - session.tests runs the code beside the record, and checks each undo.
// - drawing.tests draws the sessions.
import random
import ./conflicts { Kind }
import ./letters { appearances, songs }
import ./sessions/drawing { drawn_series, drawn_sessions, drawn_trials, edited, songs_of }
import ./sessions/trial { alphabet }

test "a member's uploads from one version remove no more than the one that lacks most" (seed: u64) {
  for series in drawn_series(seed) {
    for song in songs(alphabet) {
      var removed = 0, most_lacked = 0
      for trial in series {
        removed += appearances(trial.removed(), song)
        most_lacked = max(most_lacked, -trial.growth(song))
        expect removed <= most_lacked
      }
    }
  }
}

test "a member's uploads from one version add no more than the one that adds most" (seed: u64) {
  for series in drawn_series(seed) {
    for song in songs(alphabet) {
      var added = 0, most_added = 0
      for trial in series {
        added += appearances(trial.added(), song)
        most_added = max(most_added, trial.growth(song))
        expect added <= most_added
      }
    }
  }
}

test "an upload of any version takes effect, and disturbs nothing else" (seed: u64) {
  for trial in drawn_trials(seed) {
    trial.expect_removals_and_additions()
    trial.expect_order()
  }
}

test "each move or removal that was overruled is reported, and nothing else is" (seed: u64) {
  for trial in drawn_trials(seed) { trial.expect_conflicts() }
}

test "tracks that are in an upload's order already stay in it, and no move is contradicted" (
  seed: u64,
) {
  for trial in drawn_trials(seed) {
    // If it has only some of the sender's added entries of a song, the record can't tell which.
    shared = trial.shared()
    is_known = shared.all(entry => {
      trial.seen.has(entry)
        or trial.code.steps.count(step => step == :add(entry.song))
          >= appearances(trial.own_deeds(:added), entry.song)
    })

    if is_known and trial.has_in_order(shared) {
      // Until someone has moved them, the reading decides which of a song's appearances they are.
      if shared.any(entry => trial.last_to(:moved, entry) is not none) {
        expect trial.after.filter(entry => shared.has(entry)) == shared
      } else if shared.all(
        it => appearances(shared, it.song) == trial.sent.count(song => song == it.song)
      ) {
        expect songs_of(trial.after.filter(entry => shared.has(entry))) == songs_of(shared)
      }

      expect not trial.conflicts.any(conflict => conflict.kind is :moved_twice | :crossed)
    }
  }
}

test "pins that aren't in an upload's way make no difference to it" (seed: u64) {
  for trial in drawn_trials(seed) {
    // If the sender has added a song twice, a step stands for an entry that isn't pinned first.
    added = trial.own_deeds(:added)
    if added.any(it => trial.pinned.has(it.id) and appearances(added, it.song) > 1) { continue }

    plain = trial.without_pins()
    if (plain.code.arrived + plain.removed()).all(entry => not trial.pinned.has(entry.id)) {
      expect trial.after == plain.after and trial.conflicts == plain.conflicts
    }
  }
}

test "no pin turns a move that its sender has made already into a new one" (seed: u64) {
  for trial in drawn_trials(seed) {
    plain = trial.without_pins()
    for entry in trial.own_deeds(:moved) {
      if plain.repeats_move(entry) { expect trial.spares(entry) }
    }
  }
}

test "the drawn uploads meet each kind of conflict, on songs that are repeated" {
  var kinds = Set<Kind>()
  for seed in 0..100 {
    for trial in drawn_trials(u64(seed)) {
      trial.expect_conflicts()
      for conflict in trial.conflicts {
        if trial.seen.count(it => it.song == conflict.entry.song) > 1 { kinds.add(conflict.kind) }
      }
    }
  }

  expect kinds == Set.of(Kind.all)
}

test "undoing the latest changes, newest first, gives each earlier list again" (seed: u64) {
  for (_, drawn) in drawn_sessions(seed) {
    var session = copy drawn
    for entry in drawn.tracks.entries() {
      if drawn.record.pinned.has(entry.id) { session.toggle_pin(entry) }
    }

    for number in reverse drawn.tracks.oldest_version + 1..drawn.record.versions.size {
      expect session.undo(number, "ann").is_empty()
      expect session.tracks.entries() == drawn.record.versions[number - 1]
    }
  }
}

test "a player that goes on from an undone upload only adds its new song" (seed: u64) {
  var rng = random.new(seed)
  for (_, drawn) in drawn_sessions(seed) {
    var session = copy drawn
    base = session.tracks.version
    var list = edited(edit rng, edited(edit rng, songs_of(session.record.versions[base])))
    if not session.upload("di", base, list).conflicts.is_empty() { continue }
    if session.tracks.version == base { continue }
    expect session.undo(base + 1, ["ann", "di"][rng.below(2)]).is_empty()
    for entry in session.tracks.entries() {
      if rng.below(4) == 0 { session.toggle_pin(entry) }
    }

    list.insert(rng.below(list.size + 1), "x")
    trial = session.upload("di", base, list)
    expect trial.after.filter(entry => entry.song != "x") == trial.before
      and trial.added().size == 1
    expect trial.conflicts.is_empty()
  }
}
