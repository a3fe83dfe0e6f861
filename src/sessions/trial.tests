// One upload in a drawn session, and the checks of what came of it. They go by the record, except
// where they read `code`, send the upload again without pins, or ask `inference.infer` for a
// reading.
import ../conflicts { Conflict, Kind }
import ../inference { Song, Step }
import ../letters { appearances, songs }
import ../tracks { Entry, Stamp }
import ./from_code { FromCode, run_upload }
import ./record { Action, Deed, Record }

// The songs that a session draws from.
pub const alphabet = "abcde"

// `since` is what was done after the version `base`, which is the list that the sender had `seen`,
// oldest first. All but `code` is known from outside.
pub data Trial {
  sender: Text,
  base: Int,
  seen: List<Entry>,
  sent: List<Song>,
  since: List<Deed>,
  pinned: Set<Int>,
  before: List<Entry>,
  after: List<Entry>,
  conflicts: List<Conflict>,
  code: FromCode,
}

fn Trial.step_for(self, entry: Entry) -> Step? {
  @code.steps.first_where(step => step is :keep(from) | :move(from) and @seen[from] == entry)
}

fn Trial.leaves_out(self, entry: Entry) -> Bool {
  @seen.has(entry) and @step_for(entry) is none and not @own_deeds(:removed).has(entry)
}

fn Trial.is_free(self, entry: Entry) -> Bool { @before.has(entry) and not @pinned.has(entry.id) }

// A move of the sender's that a friend has made too counts as the friend's.
fn Trial.last(self, action: Action, entry: Entry) -> Deed? {
  deed = try @since.last_where(it => it.action == action and it.entry == entry)
  if action == :moved and deed.by == @sender and @code.seconded.get(entry.id) is some(friend) {
    return Deed { ..deed, by: friend.by, base: try friend.base }
  }

  deed
}

pub fn Trial.last_to(self, action: Action, entry: Entry) -> Text? { @last(action, entry)?.by }

pub fn Trial.own_deeds(self, action: Action) -> List<Entry> {
  @since
    .filter(deed => deed.by == @sender and deed.action == action and not deed.is_undo)
    .map(deed => deed.entry)
}

fn Trial.conflict_on(self, entry: Entry) -> Conflict? {
  @conflicts.first_where(conflict => conflict.entry == entry)
}

// The record can't tell which of a song's added entries a step stands for.
fn Trial.may_stand_for_addition(self, entry: Entry) -> Bool {
  @own_deeds(:added).has(entry) and @code.steps.has(:add(entry.song))
}

// An entry that was moved since may only be moved again if that's reported. Otherwise it has to be
// where the sender wants it already.
fn Trial.moves(self, entry: Entry) -> Bool {
  if @may_stand_for_addition(entry) { return @is_free(entry) and @code.arrived.has(entry) }
  @step_for(entry) is some(:move(_))
    and @is_free(entry)
    and (@last_to(:moved, entry) is none or @conflict_on(entry) is not none)
    and not @is_settled()
}

// Today's entries that the upload has. It may not have all of those that its sender added.
pub fn Trial.shared(self) -> List<Entry> {
  @before.filter(entry => @step_for(entry) is not none or @may_stand_for_addition(entry))
}

// Whether the upload has these entries' songs in this order.
pub fn Trial.has_in_order(self, entries: [Entry]) -> Bool {
  var found = 0
  for song in @sent {
    if entries.get(found)?.song == song { found += 1 }
  }

  found == entries.size
}

// Whether the upload agreed with today's order or with its sender's own, and moved nothing.
fn Trial.is_settled(self) -> Bool {
  not @code.arrived.any(entry => @before.has(entry))
    and (@has_in_order(@before.filter(entry => @step_for(entry) is not none)) or @goes_on())
}

// Whether it removes nothing more, and has its fetched entries in the order in which the sender
// last left them.
fn Trial.goes_on(self) -> Bool {
  not (@own_deeds(:moved) + @own_deeds(:added)).is_empty()
    and @removed().is_empty()
    and @has_in_order(@code.own_order.filter(entry => @step_for(entry) is not none))
}

fn Trial.agrees_with_moves(self) -> Bool {
  @is_settled() and @shared().any(entry => @last_to(:moved, entry) is not none)
}

pub fn Trial.added(self) -> List<Entry> { @after.filter(entry => not @before.has(entry)) }

pub fn Trial.removed(self) -> List<Entry> { @before.filter(entry => not @after.has(entry)) }

pub fn Trial.moved(self) -> List<Entry> { @before.filter(entry => @moves(entry)) }

// It's read as if nothing were pinned, or else as sparing the pins whose moves are still to be
// made.
pub fn Trial.expect_reading(self, record: Record) {
  if @is_read_sparing(Set(), record) { return }
  plain = @without_pins()
  spared = @seen.filter(entry => @pinned.has(entry.id) and not plain.repeats_move(entry))
  expect @is_read_sparing(Set.of(spared.map(entry => entry.id)), record)
}

// If the sender has added or moved a song already, its additions and moves may have changed places.
fn Trial.is_read_sparing(self, spared: Set<Int>, record: Record) -> Bool {
  fetched = record.fetched(@sender, @base, spared, @code.fitting, @code.seconded)
  inferred = inference.infer(fetched, @sent)
  for at, step in inferred {
    is_own = appearances(@own_deeds(:added), @sent[at]) > 0
      or fetched.any(item => item.was_moved and item.song == @sent[at])
    may_differ = step is not :keep(_) and is_own
    if @code.steps.count(it => it == step) != inferred.count(it => it == step) { return false }
    if @code.steps[at] != step and not may_differ { return false }
  }

  true
}

pub fn Trial.expect_removals_and_additions(self) {
  expect @removed() == @before.filter(entry => @leaves_out(entry) and @is_free(entry))
  for song in songs(alphabet) {
    asked = @code.steps.count(step => step == :add(song))
    made = @added().count(entry => entry.song == song)
    expect made == max(asked - appearances(@own_deeds(:added), song), 0)
    expect @own_deeds(:added).count(entry => {
      entry.song == song and (@moves(entry) or @conflict_on(entry) is not none)
    }) <= asked - made
  }
}

// The entry that has to be where the step at `position` put it, if there is one.
fn Trial.placed_by(self, position: Size) -> Entry? {
  // An order that's agreed may have a song's appearances in other places than the steps do.
  has_moves =
    @code.steps.any(step => step is :move(_)) or @before.any(it => @may_stand_for_addition(it))
  if @sent.count(song => song == @sent[position]) > 1 and has_moves and @is_settled() {
    return none
  }

  match @code.steps[position] {
    :keep(from) => if @after.has(@seen[from]) and @last_to(:moved, @seen[from]) is none {
      @seen[from]
    } else {
      none
    }
    :move(from) => {
      entry = @seen[from]
      is_agreed = @conflict_on(entry) is none
        and not @own_deeds(:moved).has(entry)
        and not (@last_to(:moved, entry) is not none and @goes_on())
      if @moves(entry) or is_agreed { entry } else { none }
    }
    :add(song) => {
      if @own_deeds(:added).any(entry => entry.song == song) { return none }
      earlier = @code.steps[..position].count(step => step == :add(song))
      @added().filter(entry => entry.song == song)[earlier]
    }
  }
}

pub fn Trial.expect_order(self) {
  // What the upload didn't move, which includes whatever is pinned, keeps its order.
  unmoved = @before.filter(entry => @after.has(entry) and not @moves(entry))
  expect @after.filter(entry => unmoved.has(entry)) == unmoved

  placed = List.filled_by(@code.steps.size, position => @placed_by(position))
  wanted = placed.filter_map(entry => entry)
  expect @after.filter(entry => wanted.has(entry)) == wanted

  // So are the songs that it has added again, or moved after adding them.
  var rest = @sent[..]
  for entry in @after.filter(entry => wanted.has(entry) or @code.arrived.has(entry)) {
    rest = rest[(rest.find(entry.song) else panic("{entry.song} is out of order")) + 1..]
  }

  // What arrives goes after whatever others have put in the same gap.
  for position, item in placed {
    if item is some(entry)
        and not unmoved.has(entry)
        and (position + 1 == placed.size or placed[position + 1] is not none) {
      expect @after.get(index_in(@after, entry) + 1) == (placed.get(position + 1) else none)
    }
  }
}

// What the sender's move or removal of this entry ran into, and whose change that was.
fn Trial.obstacle(self, entry: Entry) -> (Kind, Text?)? {
  (is_pinned, mover) = (@pinned.has(entry.id), @last_to(:moved, entry))
  if @step_for(entry) is some(:move(_)) or @may_stand_for_addition(entry) {
    if is_pinned { return (:moved_pinned, none) }
    if not @before.has(entry) { return (:moved_after_removal, @last_to(:removed, entry)) }
    if mover is not none { return (:moved_twice, mover) }
  } else if @leaves_out(entry) and @before.has(entry) {
    if is_pinned { return (:removed_pinned, none) }
    if mover is not none { return (:removed_after_move, mover) }
  }

  none
}

// Whether the sender's move may have been made already: by them, or by whoever moved the entry
// last. In the second case, `expect_order` holds it to the sender's place.
fn Trial.may_repeat(self, entry: Entry) -> Bool {
  if @may_stand_for_addition(entry) { return not @moves(entry) }
  @step_for(entry) is some(:move(_))
    and (@own_deeds(:moved).has(entry)
      or (@before.has(entry) and @last_to(:moved, entry) is not none))
}

// The first to repeat a friend's move, or to agree with the order that it gave, is remembered until
// the entry is moved again.
pub fn Trial.expect_seconded(self, now: Map<Int, Stamp>) {
  stayed = @before.filter(entry => @after.has(entry) and not @moves(entry))
  expect now.all((id, stamp) => {
    is_gone = @after.all(entry => entry.id != id)
    stayed.any(entry => entry.id == id) or (is_gone and @code.seconded.get(id) == stamp)
  })

  for entry in @removed() { expect now.get(entry.id) == @code.seconded.get(entry.id) }
  for entry in stayed {
    is_repeat =
      @may_repeat(entry) and @conflict_on(entry) is none and @last_to(:moved, entry) != @sender
    match (@code.seconded.get(entry.id), now.get(entry.id)) {
      (some(first), kept) => expect kept == first
      (none, some(stamp)) => {
        expect is_repeat or (@agrees_with_moves() and @shared().has(entry))
        expect stamp.by == @sender and stamp.base == @base
      }
      (none, none) => {
        // An undo may have put it back where the sender saw it, or the order may be their own.
        is_elsewhere =
          (@agrees_with_moves() and @last(:moved, entry)?.is_undo == true) or @goes_on()
        expect not is_repeat
          or @own_deeds(:moved).has(entry)
          or not @seen.has(entry)
          or is_elsewhere
      }
    }
  }
}

// The entries that were moved by someone who saw this one where it is, and whose order with it
// isn't what both wanted. In today's list, what the sender has moved doesn't part it from a
// friend's.
fn Trial.crossed_by(self, entry: Entry) -> List<Entry> {
  sent = @code.steps.filter_map(step => if step is :keep(from) | :move(from) {
    @seen[from]
  } else {
    none
  })

  wanted = sent.filter(it => @before.has(it))
  wanted.filter(other => {
    found = @before.filter(it => {
      is_parting = @last_to(:moved, it) != @sender or @last_to(:moved, other) == @sender
      sent.has(it) and (it == entry or is_parting)
    })

    gaps = [wanted, found, @after].map(list => index_in(list, other) - index_in(list, entry))
    @last(:moved, other) is some(move)
      and max(move.base, @base) >= @moved_in(entry)
      and @was_listed(entry, max(move.base, @base))
      and @conflict_on(other) is none
      and (gaps[0].abs() == 1 or gaps[1].abs() == 1)
      and not gaps.all(gap => gap.sign() == gaps[0].sign())
  })
}

// Whether an entry that the sender saw was in this later version.
fn Trial.was_listed(self, entry: Entry, version: Int) -> Bool {
  @since.last_where(deed => deed.entry == entry and deed.version <= version)?.action != :removed
}

// The version in which the entry came to its place, or the sender's if that's later.
fn Trial.moved_in(self, entry: Entry) -> Int { @last(:moved, entry)?.version else @base }

pub fn Trial.expect_conflicts(self) {
  entries = @seen + @own_deeds(:added)
  expect @conflicts.all(conflict => entries.has(conflict.entry))
  for entry in entries { @expect_conflicts_on(entry) }
}

fn Trial.expect_conflicts_on(self, entry: Entry) {
  (step, obstacle) = (@step_for(entry), @obstacle(entry))
  found = @conflicts.filter(conflict => conflict.entry == entry)
  crossed = if @moves(entry) and @seen.has(entry) { @crossed_by(entry) } else { List<Entry>() }
  for conflict in found {
    expect conflict.found_at == @before.find(entry)
    if @seen.has(entry) {
      expect conflict.wanted_at == @code.steps.find_where(it => step == it)
    } else {
      expect conflict.wanted_at is some(at) and @code.steps[at] == :add(entry.song)
    }

    if conflict.crossed is some(other) {
      expect conflict.kind == :crossed and conflict.rival == @last_to(:moved, other)

      // The record doesn't know what's beside the places that an entry has left, or an added one.
      is_unknown = @moved_in(entry) > @base or [entry, other].any(it => @may_stand_for_addition(it))
      expect crossed.has(other) or (@moves(entry) and is_unknown)
    } else {
      expect obstacle == (conflict.kind, conflict.rival)
    }
  }

  if obstacle is not none and not found.any(it => obstacle == (it.kind, it.rival)) {
    is_agreed = obstacle is some((:moved_pinned, _)) and @agrees_with_moves()
    expect found.is_empty() and (@may_repeat(entry) or is_agreed)
  }

  // A conflict with the sender doesn't take the place of one with anyone else.
  for is_own in [true, false] {
    count = found.count(conflict => (conflict.rival == @sender) == is_own)
    is_crossed = crossed.any(other => (@last_to(:moved, other) == @sender) == is_own)
    expect Int(is_crossed) <= count <= 1
  }
}

// How the upload would have gone if nothing were pinned.
pub fn Trial.without_pins(self) -> Trial {
  var tracks = copy @code.tracks
  for id in @pinned { expect tracks.set_pinned(id, false) }
  (outcome, code) = run_upload(edit tracks, @sender, @base, @sent)
  Trial { ..self, pinned: Set(), after: tracks.entries(), conflicts: outcome.conflicts, code }
}

// Whether the upload neither gave the entry a new place, nor met a conflict over it.
pub fn Trial.spares(self, entry: Entry) -> Bool {
  not @code.arrived.has(entry) and @conflict_on(entry) is none
}

pub fn Trial.repeats_move(self, entry: Entry) -> Bool {
  @step_for(entry) is some(:move(_)) and @spares(entry)
}

fn index_in(entries: [Entry], entry: Entry) -> Size {
  entries.find(entry) else panic("the list has no entry {entry.id}")
}

// How many more appearances of the song the upload has than its version.
pub fn Trial.growth(self, song: Song) -> Int {
  @sent.count(it => it == song) - appearances(@seen, song)
}
