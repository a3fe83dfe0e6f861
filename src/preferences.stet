// The rules for choosing among readings that need equally few moves.
part of inference

// How often a song is in the upload, and what has become of its fetched entries.
data Tally { uploaded: Int = 0, still_there: Int = 0, gone: Int = 0, withdrawn: Int = 0 }

fn Tally.lacking(self) -> Int { @still_there + @gone + @withdrawn - @uploaded }

fn tallies_of(fetched: [Fetched], uploaded: [Song]) -> Map<Text, Tally> {
  var tallies = Map<Text, Tally>()
  for song in uploaded { tallies.get_or_insert(song, Tally {}).uploaded += 1 }
  for item in fetched {
    edit tally = tallies.get_or_insert(item.song, Tally {})
    match item.standing {
      :listed | :pinned => tally.still_there += 1
      :gone => tally.gone += 1
      :withdrawn => tally.withdrawn += 1
    }
  }

  tallies
}

// What may follow from keeping a fetched entry in its place. `weigh` relies on their order, which
// is from what matters least. To keep one that's gone can mean removing another appearance of its
// song instead.
type Concern = fits | spares_a_pin | forgets_a_move | may_cost_a_track | will_cost_a_track

fn Concern.applies_to(self, item: Fetched, tally: Tally) -> Bool {
  is_costly = item.standing is :gone and tally.still_there > 0 and tally.lacking() > tally.withdrawn
  match self {
    :fits => item.fits
    :spares_a_pin => item.standing is :pinned

    // Where the upload lacks a song, not keeping a pinned entry may remove it instead of moving it.
    :forgets_a_move =>
      item.was_moved and not (item.standing is :pinned and tally.lacking() > tally.withdrawn)
    :may_cost_a_track => is_costly and tally.uploaded > tally.still_there
    :will_cost_a_track => is_costly and tally.uploaded <= tally.still_there
  }
}

// What it's worth to keep each fetched entry in its place, where readings need equally few moves.
// Each concern counts for more than all the lesser ones together.
fn weigh(fetched: [Fetched], uploaded: [Song]) -> List<Score> {
  tallies = tallies_of(fetched, uploaded)
  var weights = List.filled(fetched.size, Score(0))
  for concern in Concern.all {
    worth = alignment.outweighing(weights)
    for at, item in fetched {
      if concern.applies_to(item, tallies[item.song]) {
        weights[at] += if concern is :fits | :spares_a_pin { worth } else { -worth }
      }
    }
  }

  weights
}

const rank_count = 7

// If some of a song's appearances were moved and others removed, those that were moved are taken in
// this order.
pub table move_rank(standing: Standing, was_moved: Bool) -> Int {
  :listed    | true  => 0
  :pinned    | true  => 1
  :listed    | false => 2
  :pinned    | false => 3
  :gone      | true  => 4
  :gone      | false => 5
  :withdrawn | _     => 6
}

fn Fetched.rank(self) -> Int { move_rank(@standing, @was_moved) }
