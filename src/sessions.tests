// Friends edit old versions of a list with many repeated songs, and each upload and undo is checked
// against the plain record in sessions/record.tests. What that can't tell is taken from the code,
// by sessions/from_code.tests.
import random
import ./conflicts { Conflict, Kind }
import ./inference { Fetched, Song, Step }
import ./letters { appearances, songs, tracks_of }
import ./sessions/from_code { FromCode, entries_in, run_upload }
import ./sessions/record { Action, Deed, Record }
import ./tracks { Changes, Effect, Entry, Skipped, Stamp, Tracks }

// One upload, and what came of it. `since` is what was done after the version `base`, which is the
// list that the sender had `seen`, oldest first. All but `code` is known from outside.
data Trial {
  sender: Text,
  base: Int,
  seen: List<Entry>,
  sent: List<Song>,
  since: List<Deed>,
  pinned: Set<Int>,
  before: List<Entry>,
  after: List<Entry>,
  conflicts: List<Conflict>,
  code: FromCode,
}

fn Trial.step_for(self, entry: Entry) -> Step? {
  @code.steps.first_where(step => step is :keep(from) | :move(from) and @seen[from] == entry)
}

fn Trial.leaves_out(self, entry: Entry) -> Bool {
  @seen.has(entry) and @step_for(entry) is none and not @own_deeds(:removed).has(entry)
}

fn Trial.is_free(self, entry: Entry) -> Bool { @before.has(entry) and not @pinned.has(entry.id) }

// A move of the sender's that a friend has made too counts as the friend's.
fn Trial.last(self, action: Action, entry: Entry) -> Deed? {
  deed = try @since.last_where(it => it.action == action and it.entry == entry)
  if action == :moved and deed.by == @sender and @code.seconded.get(entry.id) is some(friend) {
    return Deed { ..deed, by: friend.by, base: try friend.base }
  }

  deed
}

fn Trial.last_to(self, action: Action, entry: Entry) -> Text? { @last(action, entry)?.by }

fn Trial.own_deeds(self, action: Action) -> List<Entry> {
  @since
    .filter(deed => deed.by == @sender and deed.action == action and not deed.is_undo)
    .map(deed => deed.entry)
}

fn Trial.conflict_on(self, entry: Entry) -> Conflict? {
  @conflicts.first_where(conflict => conflict.entry == entry)
}

// The record can't tell which of a song's added entries a step stands for.
fn Trial.may_stand_for_addition(self, entry: Entry) -> Bool {
  @own_deeds(:added).has(entry) and @code.steps.has(:add(entry.song))
}

// An entry that was moved since may only be moved again if that's reported. Otherwise it has to be
// where the sender wants it already.
fn Trial.moves(self, entry: Entry) -> Bool {
  if @may_stand_for_addition(entry) { return @is_free(entry) and @code.arrived.has(entry) }
  @step_for(entry) is some(:move(_))
    and @is_free(entry)
    and (@last_to(:moved, entry) is none or @conflict_on(entry) is not none)
    and not @is_settled()
}

// Today's entries that the upload has. It may not have all of those that its sender added.
fn Trial.shared(self) -> List<Entry> {
  @before.filter(entry => @step_for(entry) is not none or @may_stand_for_addition(entry))
}

// Whether the upload has these entries' songs in this order.
fn Trial.has_in_order(self, entries: [Entry]) -> Bool {
  var found = 0
  for song in @sent {
    if entries.get(found)?.song == song { found += 1 }
  }

  found == entries.size
}

// Whether the upload agreed with today's order or with its sender's own, and moved nothing.
fn Trial.is_settled(self) -> Bool {
  not @code.arrived.any(entry => @before.has(entry))
    and (@has_in_order(@before.filter(entry => @step_for(entry) is not none)) or @goes_on())
}

// Whether it removes nothing more, and has its fetched entries in the order in which the sender
// last left them.
fn Trial.goes_on(self) -> Bool {
  not (@own_deeds(:moved) + @own_deeds(:added)).is_empty()
    and @removed().is_empty()
    and @has_in_order(@code.own_order.filter(entry => @step_for(entry) is not none))
}

fn Trial.agrees_with_moves(self) -> Bool {
  @is_settled() and @shared().any(entry => @last_to(:moved, entry) is not none)
}

fn Trial.added(self) -> List<Entry> { @after.filter(entry => not @before.has(entry)) }

fn Trial.removed(self) -> List<Entry> { @before.filter(entry => not @after.has(entry)) }

fn Trial.moved(self) -> List<Entry> { @before.filter(entry => @moves(entry)) }

// It's read as if nothing were pinned, or else as sparing the pins whose moves are still to be
// made.
fn Trial.expect_reading(self, record: Record) {
  if @is_read_sparing(Set(), record) { return }
  plain = @without_pins()
  spared = @seen.filter(entry => @pinned.has(entry.id) and not plain.repeats_move(entry))
  expect @is_read_sparing(Set.of(spared.map(entry => entry.id)), record)
}

// If the sender has added or moved a song already, its additions and moves may have changed places.
fn Trial.is_read_sparing(self, spared: Set<Int>, record: Record) -> Bool {
  fetched = record.fetched(@sender, @base, spared, @code.fitting, @code.seconded)
  inferred = inference.infer(fetched, @sent)
  for at, step in inferred {
    is_own = appearances(@own_deeds(:added), @sent[at]) > 0
      or fetched.any(item => item.was_moved and item.song == @sent[at])
    may_differ = step is not :keep(_) and is_own
    if @code.steps.count(it => it == step) != inferred.count(it => it == step) { return false }
    if @code.steps[at] != step and not may_differ { return false }
  }

  true
}

fn Trial.expect_removals_and_additions(self) {
  expect @removed() == @before.filter(entry => @leaves_out(entry) and @is_free(entry))
  for song in songs(alphabet) {
    asked = @code.steps.count(step => step == :add(song))
    made = @added().count(entry => entry.song == song)
    expect made == max(asked - appearances(@own_deeds(:added), song), 0)
    expect @own_deeds(:added).count(entry => {
      entry.song == song and (@moves(entry) or @conflict_on(entry) is not none)
    }) <= asked - made
  }
}

// The entry that has to be where the step at `position` put it, if there is one.
fn Trial.placed_by(self, position: Size) -> Entry? {
  // An order that's agreed may have a song's appearances in other places than the steps do.
  has_moves =
    @code.steps.any(step => step is :move(_)) or @before.any(it => @may_stand_for_addition(it))
  if @sent.count(song => song == @sent[position]) > 1 and has_moves and @is_settled() {
    return none
  }

  match @code.steps[position] {
    :keep(from) => if @after.has(@seen[from]) and @last_to(:moved, @seen[from]) is none {
      @seen[from]
    } else {
      none
    }
    :move(from) => {
      entry = @seen[from]
      is_agreed = @conflict_on(entry) is none
        and not @own_deeds(:moved).has(entry)
        and not (@last_to(:moved, entry) is not none and @goes_on())
      if @moves(entry) or is_agreed { entry } else { none }
    }
    :add(song) => {
      if @own_deeds(:added).any(entry => entry.song == song) { return none }
      earlier = @code.steps[..position].count(step => step == :add(song))
      @added().filter(entry => entry.song == song)[earlier]
    }
  }
}

fn Trial.expect_order(self) {
  // What the upload didn't move, which includes whatever is pinned, keeps its order.
  unmoved = @before.filter(entry => @after.has(entry) and not @moves(entry))
  expect @after.filter(entry => unmoved.has(entry)) == unmoved

  placed = List.filled_by(@code.steps.size, position => @placed_by(position))
  wanted = placed.filter_map(entry => entry)
  expect @after.filter(entry => wanted.has(entry)) == wanted

  // So are the songs that it has added again, or moved after adding them.
  var rest = @sent[..]
  for entry in @after.filter(entry => wanted.has(entry) or @code.arrived.has(entry)) {
    rest = rest[(rest.find(entry.song) else panic("{entry.song} is out of order")) + 1..]
  }

  // What arrives goes after whatever others have put in the same gap.
  for position, item in placed {
    if item is some(entry)
        and not unmoved.has(entry)
        and (position + 1 == placed.size or placed[position + 1] is not none) {
      expect @after.get(index_in(@after, entry) + 1) == (placed.get(position + 1) else none)
    }
  }
}

// What the sender's move or removal of this entry ran into, and whose change that was.
fn Trial.obstacle(self, entry: Entry) -> (Kind, Text?)? {
  (is_pinned, mover) = (@pinned.has(entry.id), @last_to(:moved, entry))
  if @step_for(entry) is some(:move(_)) or @may_stand_for_addition(entry) {
    if is_pinned { return (:moved_pinned, none) }
    if not @before.has(entry) { return (:moved_after_removal, @last_to(:removed, entry)) }
    if mover is not none { return (:moved_twice, mover) }
  } else if @leaves_out(entry) and @before.has(entry) {
    if is_pinned { return (:removed_pinned, none) }
    if mover is not none { return (:removed_after_move, mover) }
  }

  none
}

// Whether the sender's move may have been made already: by them, or by whoever moved the entry
// last. In the second case, `expect_order` holds it to the sender's place.
fn Trial.may_repeat(self, entry: Entry) -> Bool {
  if @may_stand_for_addition(entry) { return not @moves(entry) }
  @step_for(entry) is some(:move(_))
    and (@own_deeds(:moved).has(entry)
      or (@before.has(entry) and @last_to(:moved, entry) is not none))
}

// The first to repeat a friend's move, or to agree with the order that it gave, is remembered until
// the entry is moved again.
fn Trial.expect_seconded(self, now: Map<Int, Stamp>) {
  stayed = @before.filter(entry => @after.has(entry) and not @moves(entry))
  expect now.all((id, stamp) => {
    is_gone = @after.all(entry => entry.id != id)
    stayed.any(entry => entry.id == id) or (is_gone and @code.seconded.get(id) == stamp)
  })

  for entry in @removed() { expect now.get(entry.id) == @code.seconded.get(entry.id) }
  for entry in stayed {
    is_repeat =
      @may_repeat(entry) and @conflict_on(entry) is none and @last_to(:moved, entry) != @sender
    match (@code.seconded.get(entry.id), now.get(entry.id)) {
      (some(first), kept) => expect kept == first
      (none, some(stamp)) => {
        expect is_repeat or (@agrees_with_moves() and @shared().has(entry))
        expect stamp.by == @sender and stamp.base == @base
      }
      (none, none) => {
        // An undo may have put it back where the sender saw it, or the order may be their own.
        is_elsewhere =
          (@agrees_with_moves() and @last(:moved, entry)?.is_undo == true) or @goes_on()
        expect not is_repeat
          or @own_deeds(:moved).has(entry)
          or not @seen.has(entry)
          or is_elsewhere
      }
    }
  }
}

// The entries that were moved by someone who saw this one where it is, and whose order with it
// isn't what both wanted. In today's list, what the sender has moved doesn't part it from a
// friend's.
fn Trial.crossed_by(self, entry: Entry) -> List<Entry> {
  sent = @code.steps.filter_map(step => if step is :keep(from) | :move(from) {
    @seen[from]
  } else {
    none
  })

  wanted = sent.filter(it => @before.has(it))
  wanted.filter(other => {
    found = @before.filter(it => {
      is_parting = @last_to(:moved, it) != @sender or @last_to(:moved, other) == @sender
      sent.has(it) and (it == entry or is_parting)
    })

    gaps = [wanted, found, @after].map(list => index_in(list, other) - index_in(list, entry))
    @last(:moved, other) is some(move)
      and max(move.base, @base) >= @moved_in(entry)
      and @was_listed(entry, max(move.base, @base))
      and @conflict_on(other) is none
      and (gaps[0].abs() == 1 or gaps[1].abs() == 1)
      and not gaps.all(gap => gap.sign() == gaps[0].sign())
  })
}

// Whether an entry that the sender saw was in this later version.
fn Trial.was_listed(self, entry: Entry, version: Int) -> Bool {
  @since.last_where(deed => deed.entry == entry and deed.version <= version)?.action != :removed
}

// The version in which the entry came to its place, or the sender's if that's later.
fn Trial.moved_in(self, entry: Entry) -> Int { @last(:moved, entry)?.version else @base }

fn Trial.expect_conflicts(self) {
  entries = @seen + @own_deeds(:added)
  expect @conflicts.all(conflict => entries.has(conflict.entry))
  for entry in entries { @expect_conflicts_on(entry) }
}

fn Trial.expect_conflicts_on(self, entry: Entry) {
  (step, obstacle) = (@step_for(entry), @obstacle(entry))
  found = @conflicts.filter(conflict => conflict.entry == entry)
  crossed = if @moves(entry) and @seen.has(entry) { @crossed_by(entry) } else { List<Entry>() }
  for conflict in found {
    expect conflict.found_at == @before.find(entry)
    if @seen.has(entry) {
      expect conflict.wanted_at == @code.steps.find_where(it => step == it)
    } else {
      expect conflict.wanted_at is some(at) and @code.steps[at] == :add(entry.song)
    }

    if conflict.crossed is some(other) {
      expect conflict.kind == :crossed and conflict.rival == @last_to(:moved, other)

      // The record doesn't know what's beside the places that an entry has left, or an added one.
      is_unknown = @moved_in(entry) > @base or [entry, other].any(it => @may_stand_for_addition(it))
      expect crossed.has(other) or (@moves(entry) and is_unknown)
    } else {
      expect obstacle == (conflict.kind, conflict.rival)
    }
  }

  if obstacle is not none and not found.any(it => obstacle == (it.kind, it.rival)) {
    is_agreed = obstacle is some((:moved_pinned, _)) and @agrees_with_moves()
    expect found.is_empty() and (@may_repeat(entry) or is_agreed)
  }

  // A conflict with the sender doesn't take the place of one with anyone else.
  for is_own in [true, false] {
    count = found.count(conflict => (conflict.rival == @sender) == is_own)
    is_crossed = crossed.any(other => (@last_to(:moved, other) == @sender) == is_own)
    expect Int(is_crossed) <= count <= 1
  }
}

// How the upload would have gone if nothing were pinned.
fn Trial.without_pins(self) -> Trial {
  var tracks = copy @code.tracks
  for id in @pinned { expect tracks.set_pinned(id, false) }
  (outcome, code) = run_upload(edit tracks, @sender, @base, @sent)
  Trial { ..self, pinned: Set(), after: tracks.entries(), conflicts: outcome.conflicts, code }
}

// Whether the upload neither gave the entry a new place, nor met a conflict over it.
fn Trial.spares(self, entry: Entry) -> Bool {
  not @code.arrived.has(entry) and @conflict_on(entry) is none
}

fn Trial.repeats_move(self, entry: Entry) -> Bool {
  @step_for(entry) is some(:move(_)) and @spares(entry)
}

fn index_in(entries: [Entry], entry: Entry) -> Size {
  entries.find(entry) else panic("the list has no entry {entry.id}")
}

const alphabet = "abcde"

fn songs_of(entries: [Entry]) -> List<Song> { entries.map(entry => entry.song) }

fn edited(edit rng: random.Rng, take list: List<Song>) -> List<Song> {
  for _ in 0..rng.below(4) {
    if list.is_empty() or rng.below(list.size + 4) < 3 {
      list.insert(rng.below(list.size + 1), songs(alphabet)[rng.below(alphabet.size)])
    } else {
      song = list.remove(rng.below(list.size))
      if rng.below(3) > 0 { list.insert(rng.below(list.size + 1), song) }
    }
  }

  list
}

// The code and the record, side by side.
data Session { tracks: Tracks, record: Record = Record {} }

fn Session.new(word: Str) -> Session {
  tracks = tracks_of(word)
  var session = Session { tracks }
  session.note(Effect { added: tracks.entries(), removed: [], moved: [] }, "host", 0)
  session
}

// Adds the latest change to the record, if it did anything.
fn Session.note(edit self, effect: Effect, by: Str, base: Int, undoes: Int? = none) {
  if effect == Effect { added: [], removed: [], moved: [] } { return }
  @record.add(@tracks.entries(), effect, by, base, undoes)
  expect @tracks.effect_of(@record.latest()) == effect
}

// Sends an upload, and checks how it's read and counted.
fn Session.upload(edit self, sender: Str, base: Int, list: [Song]) -> Trial {
  (outcome, code) = run_upload(edit @tracks, sender, base, list)
  trial = Trial {
    sender,
    base,
    seen: @record.versions[base],
    sent: list,
    since: @record.deeds.filter(deed => deed.version > base),
    pinned: @record.pinned,
    before: @record.today(),
    after: @tracks.entries(),
    conflicts: outcome.conflicts,
    code,
  }

  trial.expect_reading(@record)
  (added, removed, moved) = (trial.added(), trial.removed(), trial.moved())
  expect outcome.changes == Changes { added: added.size, removed: removed.size, moved: moved.size }
  trial.expect_seconded(@tracks.seconded)
  @note(Effect { added, removed, moved: trial.after.filter(it => moved.has(it)) }, sender, base)
  trial
}

// Undoes a change, and checks that against the record.
fn Session.undo(edit self, number: Int, by: Str) -> List<Skipped> {
  (latest, before) = (@record.latest(), @tracks.entries())
  var skipped = List<Skipped>(), free = List<Entry>()
  for Deed { entry, .. } in @record.deeds.filter(deed => deed.version == number) {
    if @record.mark(entry, latest) != @record.mark(entry, number) {
      skipped.push(Skipped { entry, reason: :changed_since })
    } else if @record.pinned.has(entry.id) {
      skipped.push(Skipped { entry, reason: :pinned })
    } else {
      free.push(entry)
    }
  }

  undone = @tracks.undo(number, by)
  after = @tracks.entries()
  expect undone.skipped == skipped
  expect after.filter(it => not free.has(it)) == before.filter(it => not free.has(it))
  expect free.all(entry => after.has(entry) == @record.versions[number - 1].has(entry))

  added = after.filter(entry => not before.has(entry))
  removed = before.filter(entry => not after.has(entry))
  moved = after.filter(entry => free.has(entry) and before.has(entry))
  expect undone.changes == Changes { added: added.size, removed: removed.size, moved: moved.size }
  @note(Effect { added, removed, moved }, by, latest, undoes: number)

  // Entries that are as they were in some version are in the order that they had there.
  for version, entries in @record.versions {
    same =
      entries.filter(entry => @record.mark(entry, version) == @record.mark(entry, @record.latest()))
    expect after.filter(entry => same.has(entry)) == same
  }

  skipped
}

// Now and then, someone undoes a recent change.
fn Session.perhaps_undo(edit self, edit rng: random.Rng) {
  while rng.below(3) == 0 {
    number = @tracks.version - rng.below(5)
    if @tracks.has_version(number - 1) { _ = @undo(number, ["ann", "bo"][rng.below(2)]) }
  }
}

fn Session.toggle_pin(edit self, entry: Entry) {
  is_pinned = @record.pinned.add(entry.id)
  if not is_pinned { @record.pinned.swap_remove(entry.id) }
  expect @tracks.set_pinned(entry.id, is_pinned)
}

fn Session.expect_history(self) {
  expect @tracks.version == @record.latest() and @tracks.has_version(@tracks.version)
  for version, entries in @record.versions {
    if @tracks.has_version(version) { expect entries_in(@tracks, version) == entries }
  }
}

// Three friends upload edits of recent versions, while pins come and go and versions are forgotten.
fn trials_from_recent_versions(seed: u64, has_undos: Bool) -> (List<Trial>, Session) {
  var rng = random.new(seed), session = Session("abacbdae"), trials = List<Trial>()
  for _ in 0..30 {
    if rng.below(4) == 0 and rng.choice(session.tracks.entries()) is some(entry) {
      session.toggle_pin(entry)
    }

    if rng.below(8) == 0 { session.tracks.forget_old_versions(rng.below(8)) }
    base = session.tracks.version - rng.below(6)
    if session.tracks.has_version(base) {
      sender = ["ann", "bo", "cy"][rng.below(3)]
      list = edited(edit rng, songs_of(session.record.versions[base]))
      trials.push(session.upload(sender, base, list))
    }

    if has_undos { session.perhaps_undo(edit rng) }
    session.expect_history()
  }

  (trials, session)
}

// What a player holds.
data Device { member: Text, base: Int, list: List<Song> }

// Players miss most of their replies, and go on editing the list that they have. Bo has two.
fn trials_with_lost_replies(seed: u64, has_undos: Bool) -> (List<Trial>, Session) {
  var rng = random.new(seed), session = Session("abacbaba"), trials = List<Trial>()
  var devices = ["ann", "bo", "bo"].map(member => {
    Device { member, base: 1, list: songs_of(session.record.versions[1]) }
  })

  for _ in 0..30 {
    if rng.below(8) == 0 and rng.choice(session.tracks.entries()) is some(entry) {
      session.toggle_pin(entry)
    }

    edit device = devices[rng.below(devices.size)]
    device.list = edited(edit rng, device.list)
    trial = session.upload(device.member, device.base, device.list)
    if rng.below(4) == 0 {
      (device.base, device.list) = (session.tracks.version, songs_of(trial.after))
    }

    trials.push(trial)
    if has_undos { session.perhaps_undo(edit rng) }
    session.expect_history()
  }

  (trials, session)
}

// Today's order of what the sender has fetched or added, give or take a few songs. Those that have
// gone are anywhere.
fn Session.agreeing_list(self, edit rng: random.Rng, sender: Str, base: Int) -> List<Song> {
  (seen, today) = (@record.versions[base], @tracks.entries())
  var list = songs_of(today.filter(entry => {
    is_own = @record.deeds.any(deed => {
      deed.entry == entry and deed.action == :added and deed.by == sender and deed.version > base
    })

    (is_own or seen.has(entry)) and rng.below(8) > 0
  }))

  others = songs_of(seen.filter(entry => not today.has(entry)))
    + songs(alphabet).filter(_ => rng.below(8) == 0)
  for song in others { list.insert(rng.below(list.size + 1), song) }
  list
}

// Every other upload is from an older version, but has the order that the list has now.
fn trials_that_agree(seed: u64, has_undos: Bool) -> (List<Trial>, Session) {
  var rng = random.new(seed), trials = List<Trial>()
  var session = Session(["abcde", "abacbdae"][rng.below(2)])
  for round in 0..20 {
    if rng.below(4) == 0 and rng.choice(session.tracks.entries()) is some(entry) {
      session.toggle_pin(entry)
    }

    (sender, latest) = (["ann", "bo", "cy"][rng.below(3)], session.tracks.version)
    base = if round % 2 == 0 { latest } else { max(latest - 1 - rng.below(3), 1) }
    list = if round % 2 == 0 {
      edited(edit rng, edited(edit rng, songs_of(session.record.versions[base])))
    } else {
      session.agreeing_list(edit rng, sender, base)
    }

    trials.push(session.upload(sender, base, list))
    if has_undos { session.perhaps_undo(edit rng) }
  }

  (trials, session)
}

fn drawn_sessions(seed: u64) -> List<(List<Trial>, Session)> {
  [false, true].flat_map(has_undos => {
    [
      trials_from_recent_versions(seed, has_undos),
      trials_with_lost_replies(seed, has_undos),
      trials_that_agree(seed, has_undos),
    ].list()
  })
}

fn drawn_trials(seed: u64) -> List<Trial> { drawn_sessions(seed).flat_map(((trials, _)) => trials) }

// Each member's uploads from each version.
fn drawn_series(seed: u64) -> List<List<Trial>> {
  drawn_sessions(seed).flat_map(((trials, _)) => {
    trials.group_by(trial => (trial.sender, trial.base)).values()
  })
}

// How many more appearances of the song the upload has than its version.
fn Trial.growth(self, song: Song) -> Int {
  @sent.count(it => it == song) - appearances(@seen, song)
}

test "a member's uploads from one version remove no more than the one that lacks most" (seed: u64) {
  for series in drawn_series(seed) {
    for song in songs(alphabet) {
      var removed = 0, most_lacked = 0
      for trial in series {
        removed += appearances(trial.removed(), song)
        most_lacked = max(most_lacked, -trial.growth(song))
        expect removed <= most_lacked
      }
    }
  }
}

test "nor do they add more than the one that adds most" (seed: u64) {
  for series in drawn_series(seed) {
    for song in songs(alphabet) {
      var added = 0, most_added = 0
      for trial in series {
        added += appearances(trial.added(), song)
        most_added = max(most_added, trial.growth(song))
        expect added <= most_added
      }
    }
  }
}

test "an upload of any version takes effect, and disturbs nothing else" (seed: u64) {
  for trial in drawn_trials(seed) {
    trial.expect_removals_and_additions()
    trial.expect_order()
  }
}

test "each move or removal that was overruled is reported, and nothing else is" (seed: u64) {
  for trial in drawn_trials(seed) { trial.expect_conflicts() }
}

test "tracks that are in an upload's order already stay in it, and no move is contradicted" (
  seed: u64,
) {
  for trial in drawn_trials(seed) {
    // If it has only some of the sender's added entries of a song, the record can't tell which.
    shared = trial.shared()
    is_known = shared.all(entry => {
      trial.seen.has(entry)
        or trial.code.steps.count(step => step == :add(entry.song))
          >= appearances(trial.own_deeds(:added), entry.song)
    })

    if is_known and trial.has_in_order(shared) {
      // Until someone has moved them, the reading decides which of a song's appearances they are.
      if shared.any(entry => trial.last_to(:moved, entry) is not none) {
        expect trial.after.filter(entry => shared.has(entry)) == shared
      } else if shared.all(
        it => appearances(shared, it.song) == trial.sent.count(song => song == it.song)
      ) {
        expect songs_of(trial.after.filter(entry => shared.has(entry))) == songs_of(shared)
      }

      expect not trial.conflicts.any(conflict => conflict.kind is :moved_twice | :crossed)
    }
  }
}

test "pins that aren't in an upload's way make no difference to it" (seed: u64) {
  for trial in drawn_trials(seed) {
    // If the sender has added a song twice, a step stands for an entry that isn't pinned first.
    added = trial.own_deeds(:added)
    if added.any(it => trial.pinned.has(it.id) and appearances(added, it.song) > 1) { continue }

    plain = trial.without_pins()
    if (plain.code.arrived + plain.removed()).all(entry => not trial.pinned.has(entry.id)) {
      expect trial.after == plain.after and trial.conflicts == plain.conflicts
    }
  }
}

test "no pin turns a move that its sender has made already into a new one" (seed: u64) {
  for trial in drawn_trials(seed) {
    plain = trial.without_pins()
    for entry in trial.own_deeds(:moved) {
      if plain.repeats_move(entry) { expect trial.spares(entry) }
    }
  }
}

test "the drawn uploads meet each kind of conflict, on songs that are repeated" {
  var kinds = Set<Kind>()
  for seed in 0..100 {
    for trial in drawn_trials(u64(seed)) {
      trial.expect_conflicts()
      for conflict in trial.conflicts {
        if trial.seen.count(it => it.song == conflict.entry.song) > 1 { kinds.add(conflict.kind) }
      }
    }
  }

  expect kinds == Set.of(Kind.all)
}

test "undoing the latest changes, newest first, gives each earlier list again" (seed: u64) {
  for (_, drawn) in drawn_sessions(seed) {
    var session = copy drawn
    for entry in drawn.tracks.entries() {
      if drawn.record.pinned.has(entry.id) { session.toggle_pin(entry) }
    }

    for number in reverse drawn.tracks.oldest_version + 1..drawn.record.versions.size {
      expect session.undo(number, "ann").is_empty()
      expect session.tracks.entries() == drawn.record.versions[number - 1]
    }
  }
}

test "a player that goes on from an undone upload only adds its new song" (seed: u64) {
  var rng = random.new(seed)
  for (_, drawn) in drawn_sessions(seed) {
    var session = copy drawn
    base = session.tracks.version
    var list = edited(edit rng, edited(edit rng, songs_of(session.record.versions[base])))
    if not session.upload("di", base, list).conflicts.is_empty() { continue }
    if session.tracks.version == base { continue }
    expect session.undo(base + 1, ["ann", "di"][rng.below(2)]).is_empty()
    for entry in session.tracks.entries() {
      if rng.below(4) == 0 { session.toggle_pin(entry) }
    }

    list.insert(rng.below(list.size + 1), "x")
    trial = session.upload("di", base, list)
    expect trial.after.filter(entry => entry.song != "x") == trial.before
      and trial.added().size == 1
    expect trial.conflicts.is_empty()
  }
}
