// Works out what a player did, from the list that it fetched and the list that it uploaded.
//
// As many appearances as possible keep their order. Of the rest, a song that left one place and
// turned up in another was moved, and only what's left over was added or removed.
import diff

pub type Song = Text where 1 <= it.size <= 200

// What has become of a fetched entry since. Where several readings of an upload need equally few
// moves, the one that leaves the most weight in place wins.
pub table Standing | weight: Int {
  gone             | 0
  listed           | 1
  pinned           | 2
}

pub data Fetched { song: Song, standing: Standing = :listed }

// Where one item of the uploaded list came from. The numbers are positions in the fetched list, and
// a position that no step names was removed.
pub type Step = keep(Size) | move(Size) | add(Song)

// Returns a step for each uploaded song, with the fewest moves that can explain the upload.
pub fn infer(fetched: [Fetched], uploaded: [Song]) -> List<Step> {
  kept = align(fetched, uploaded)
  var spare = spare_positions(fetched, Set.of(kept.filter_map(from => from)))
  var steps = List<Step>()
  for at, song in uploaded {
    if kept[at] is some(from) {
      steps.push(:keep(from))
    } else if edit spare.get(song) is some(positions) and positions.pop_front() is some(from) {
      steps.push(:move(from))
    } else {
      steps.push(:add(song))
    }
  }

  steps
}

// Each song's appearances that didn't keep their order. Those that can still be moved come first.
fn spare_positions(fetched: [Fetched], kept: Set<Size>) -> Map<Text, Deque<Size>> {
  var spare = Map<Text, Deque<Size>>()
  for is_movable in [true, false] {
    for at, item in fetched {
      if not kept.has(at) and (item.standing is :listed) == is_movable {
        spare.get_or_insert(item.song, Deque()).push_back(at)
      }
    }
  }

  spare
}

// For each uploaded song, returns its position in `fetched` if it's in the heaviest of the two
// lists' longest common subsequences.
fn align(fetched: [Fetched], uploaded: [Song]) -> List<Size?> {
  band = fill_band(fetched, uploaded)
  var kept: List<Size?> = List.filled(uploaded.size, none)
  var row = fetched.size - 1, column = uploaded.size - 1
  while row >= 0 and column >= 0 {
    match band.choice(row, column) {
      :skip_fetched => row -= 1
      :skip_uploaded => column -= 1
      :pair => {
        kept[column] = row
        row -= 1
        column -= 1
      }
    }
  }

  kept
}

type Choice = skip_fetched | skip_uploaded | pair

// The usual table for a longest common subsequence, with a row for each fetched song and a column
// for each uploaded one. It only has the cells from `behind` columns before the diagonal to `ahead`
// columns after it. A complete reshuffle needs them all, so four are packed into each byte.
type Band { behind: Size, ahead: Size, cells: List<u8> }

// The library's diff may not be the shortest, and can't weigh ties. But the best alignment skips no
// more songs than it does, so a small edit of a long list only needs a narrow band.
fn Band.new(fetched: [Fetched], uploaded: [Song]) -> Band {
  same = diff.items(fetched.map(item => item.song), uploaded).count(change => change is :same(_, _))
  (behind, ahead) = (fetched.size - same, uploaded.size - same)
  cell_count = fetched.size * (behind + ahead + 1)
  Band { behind, ahead, cells: List.filled(cell_count.ceil_div(4), u8(0)) }
}

fn Band.width(self) -> Int { @behind + @ahead + 1 }

fn Band.diagonal(self, row: Int, column: Int) -> Int { column - row + @behind }

fn Band.choice(self, row: Int, column: Int) -> Choice {
  cell: Size = row * @width() + @diagonal(row, column)
  Choice.all[(@cells[cell / 4] >> (cell % 4 * 2)) & 3]
}

fn Band.choose(edit self, row: Int, column: Int, choice: Choice) {
  cell: Size = row * @width() + @diagonal(row, column)
  @cells[cell / 4] |= u8(Int(choice)) << (cell % 4 * 2)
}

// The score of a cell that's outside the band, which is never chosen.
const outside = -1

fn fill_band(fetched: [Fetched], uploaded: [Song]) -> Band {
  var band = Band(fetched, uploaded)

  // The inner loop compares numbers in place of texts.
  var numbers = Map<Text, Int>()
  columns = uploaded.map(song => numbers.get_or_insert(song, numbers.size))

  // One more pair is worth more than all the weights together.
  pair_score = fetched.sum(item => item.standing.weight) + 1

  // The best score so far on each diagonal.
  var scores = List.filled(band.width(), 0) + [outside]
  for row, item in fetched {
    number = numbers.get(item.song)
    gain = pair_score + item.standing.weight
    var left = if row < band.behind { 0 } else { outside }
    for column in max(row - band.behind, 0)..min(row + band.ahead + 1, columns.size) {
      diagonal = band.diagonal(row, column)
      var best = scores[diagonal + 1], choice = Choice.skip_fetched
      if left > best { (best, choice) = (left, :skip_uploaded) }
      if number == columns[column] and scores[diagonal] + gain > best {
        (best, choice) = (scores[diagonal] + gain, :pair)
      }

      band.choose(row, column, choice)
      scores[diagonal] = best
      left = best
    }
  }

  band
}
