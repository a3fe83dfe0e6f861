// Draws three kinds of session from a seed, each with undos and without.
import random
import ../inference { Song }
import ../letters { songs }
import ../tracks { Entry }
import ./record { Record }
import ./session { Session }
import ./trial { Trial, alphabet }

pub fn songs_of(entries: [Entry]) -> List<Song> { entries.map(entry => entry.song) }

pub fn edited(edit rng: random.Rng, take list: List<Song>) -> List<Song> {
  for _ in 0..rng.below(4) {
    if list.is_empty() or rng.below(list.size + 4) < 3 {
      list.insert(rng.below(list.size + 1), songs(alphabet)[rng.below(alphabet.size)])
    } else {
      song = list.remove(rng.below(list.size))
      if rng.below(3) > 0 { list.insert(rng.below(list.size + 1), song) }
    }
  }

  list
}

// Now and then, someone undoes a recent change.
fn perhaps_undo(edit session: Session, edit rng: random.Rng) {
  while rng.below(3) == 0 {
    number = session.tracks.version - rng.below(5)
    if session.tracks.has_version(number - 1) {
      _ = session.undo(number, ["ann", "bo"][rng.below(2)])
    }
  }
}

// Three friends upload edits of recent versions, while pins come and go and versions are forgotten.
fn trials_from_recent_versions(seed: u64, has_undos: Bool) -> (List<Trial>, Session) {
  var rng = random.new(seed), session = Session("abacbdae"), trials = List<Trial>()
  for _ in 0..30 {
    if rng.below(4) == 0 and rng.choice(session.tracks.entries()) is some(entry) {
      session.toggle_pin(entry)
    }

    if rng.below(8) == 0 { session.tracks.forget_old_versions(rng.below(8)) }
    base = session.tracks.version - rng.below(6)
    if session.tracks.has_version(base) {
      sender = ["ann", "bo", "cy"][rng.below(3)]
      list = edited(edit rng, songs_of(session.record.versions[base]))
      trials.push(session.upload(sender, base, list))
    }

    if has_undos { perhaps_undo(edit session, edit rng) }
    session.expect_history()
  }

  (trials, session)
}

// What a player holds.
data Device { member: Text, base: Int, list: List<Song> }

// Players miss most of their replies, and go on editing the list that they have. Bo has two.
fn trials_with_lost_replies(seed: u64, has_undos: Bool) -> (List<Trial>, Session) {
  var rng = random.new(seed), session = Session("abacbaba"), trials = List<Trial>()
  var devices = ["ann", "bo", "bo"].map(member => {
    Device { member, base: 1, list: songs_of(session.record.versions[1]) }
  })

  for _ in 0..30 {
    if rng.below(8) == 0 and rng.choice(session.tracks.entries()) is some(entry) {
      session.toggle_pin(entry)
    }

    edit device = devices[rng.below(devices.size)]
    device.list = edited(edit rng, device.list)
    trial = session.upload(device.member, device.base, device.list)
    if rng.below(4) == 0 {
      (device.base, device.list) = (session.tracks.version, songs_of(trial.after))
    }

    trials.push(trial)
    if has_undos { perhaps_undo(edit session, edit rng) }
    session.expect_history()
  }

  (trials, session)
}

// Today's order of what the sender has fetched or added, give or take a few songs. Those that have
// gone are anywhere.
fn agreeing_list(edit rng: random.Rng, record: Record, sender: Str, base: Int) -> List<Song> {
  (seen, today) = (record.versions[base], record.today())
  var list = songs_of(today.filter(entry => {
    is_own = record.deeds.any(deed => {
      deed.entry == entry and deed.action == :added and deed.by == sender and deed.version > base
    })

    (is_own or seen.has(entry)) and rng.below(8) > 0
  }))

  others = songs_of(seen.filter(entry => not today.has(entry)))
    + songs(alphabet).filter(_ => rng.below(8) == 0)
  for song in others { list.insert(rng.below(list.size + 1), song) }
  list
}

// Every other upload is from an older version, but has the order that the list has now.
fn trials_that_agree(seed: u64, has_undos: Bool) -> (List<Trial>, Session) {
  var rng = random.new(seed), trials = List<Trial>()
  var session = Session(["abcde", "abacbdae"][rng.below(2)])
  for round in 0..20 {
    if rng.below(4) == 0 and rng.choice(session.tracks.entries()) is some(entry) {
      session.toggle_pin(entry)
    }

    (sender, latest) = (["ann", "bo", "cy"][rng.below(3)], session.tracks.version)
    base = if round % 2 == 0 { latest } else { max(latest - 1 - rng.below(3), 1) }
    list = if round % 2 == 0 {
      edited(edit rng, edited(edit rng, songs_of(session.record.versions[base])))
    } else {
      agreeing_list(edit rng, session.record, sender, base)
    }

    trials.push(session.upload(sender, base, list))
    if has_undos { perhaps_undo(edit session, edit rng) }
  }

  (trials, session)
}

pub fn drawn_sessions(seed: u64) -> List<(List<Trial>, Session)> {
  [false, true].flat_map(has_undos => {
    [
      trials_from_recent_versions(seed, has_undos),
      trials_with_lost_replies(seed, has_undos),
      trials_that_agree(seed, has_undos),
    ].list()
  })
}

pub fn drawn_trials(seed: u64) -> List<Trial> {
  drawn_sessions(seed).flat_map(((trials, _)) => trials)
}

// Each member's uploads from each version.
pub fn drawn_series(seed: u64) -> List<List<Trial>> {
  drawn_sessions(seed).flat_map(((trials, _)) => {
    trials.group_by(trial => (trial.sender, trial.base)).values()
  })
}
