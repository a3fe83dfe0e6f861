// Finds the heaviest of two lists' longest common subsequences.
//
// It fills the usual table, with a row for each fetched song and a column for each uploaded one,
// but only where a longest subsequence can run.
import ./inference { Song }
import ./pairing

// In the longest list, an alignment's score can pass 2^63.
pub type Score = i128

// A score that counts for more than all of these together.
pub fn outweighing(weights: [Score]) -> Score { weights.sum(weight => weight.abs()) + 1 }

// For each uploaded song, returns its position in `fetched` if it's in the subsequence. Each
// fetched song has a weight, and one that's none is never paired.
pub fn heaviest(fetched: [Str?], uploaded: [Song], weights: [Score]) -> List<Size?> {
  claim result.size == uploaded.size
  claim every at, item in result {
    if item is some(from) { from < fetched.size and fetched[from] == uploaded[at][..] }
  }

  claim every j in 0..result.size {
    every i in 0..j {
      if result[i] is some(a) and result[j] is some(b) { a < b }
    }
  }

  // The table compares songs by number, and no uploaded one is -1.
  var numbers = Map<Text, Int>()
  across = uploaded.map(song => numbers.get_or_insert(song, numbers.size))
  down = fetched.map(item => if item is some(song) { numbers.get(song) else -1 } else { -1 })
  band = fill_band(down, across, weights)

  var kept: List<Size?> = List.filled(uploaded.size, none)
  var row = fetched.size - 1, column = uploaded.size - 1
  while row >= 0 and column >= 0 {
    invariant every at, item in kept {
      if item is some(from) { at > column and from > row }
    }

    match band.choice(row, column) {
      :skip_fetched => row -= 1
      :skip_uploaded => column -= 1
      :pair => {
        // With this check, nothing that's claimed of a reading rests on the table.
        if fetched[row] != uploaded[column][..] { panic("only equal songs are paired") }
        kept[column] = row
        row -= 1
        column -= 1
      }
    }
  }

  kept
}

// The score of a column that the band hasn't reached.
const outside: Score = -1

// A cell is as good as the one above it, and so skips its fetched song, unless a pair in its own
// row does better. So only those cells are visited.
fn fill_band(down: [Int], across: [Int], weights: [Score]) -> Band {
  corridor = Corridor(down, across)
  var band = Band(down.size, across.size, corridor.left.size)
  columns = List.filled_by(across.size, at => at).group_by(at => across[at])

  // One more pair is worth more than all the weights together.
  pair_score = outweighing(weights)

  // The best score so far for each number of uploaded songs.
  var scores =
    List.filled_by(across.size + 1, count => if count <= band.ahead { Score(0) } else { outside })
  for row, number in down {
    end = min(row + band.ahead + 1, across.size)
    if columns.get(number) is some(all) {
      matches = corridor.narrow(all, row)
      gain = pair_score + weights[row]
      for nth, column in reverse matches {
        // Of two pairs that are as good, the earlier is taken.
        if nth > 0 and scores[matches[nth - 1]] == scores[column] { continue }

        score = scores[column] + gain
        for at in column..end {
          if scores[at + 1] >= score { break }
          scores[at + 1] = score
          band.choose(row, at, if at == column { :pair } else { :skip_uploaded })
        }
      }
    }

    if scores[end] == outside {
      scores[end] = scores[end - 1]
      band.choose(row, end - 1, :skip_uploaded)
    }
  }

  band
}

data Cell { row: Size, column: Size }

// The longest subsequences that run furthest to the left and to the right. Every other lies between
// them, so no pair outside them need be tried.
type Corridor { left: List<Cell>, right: List<Cell> }

fn Corridor.new(down: [Int], across: [Int]) -> Corridor {
  Corridor {
    left: pairing.edge(down, across).map(((row, column)) => Cell { row, column }),
    right: pairing.edge(across, down).map(((column, row)) => Cell { row, column }),
  }
}

// Those of a row's `columns`, which are in order, that are inside the corridor.
fn Corridor.narrow(self, columns: [Int], row: Size) -> [Int] {
  first = @first_column(row) else return []
  last = @last_column(row) else return []
  up_to_last = columns[..columns.partition_point(at => at <= last)]
  up_to_last[up_to_last.partition_point(at => at < first)..]
}

// The column of the left edge's first pair in or below this row.
fn Corridor.first_column(self, row: Size) -> Size? {
  @left.get(@left.partition_point(cell => cell.row < row))?.column
}

// The column of the right edge's last pair in or above this row.
fn Corridor.last_column(self, row: Size) -> Size? {
  @right.get(@right.partition_point(cell => cell.row <= row) - 1)?.column
}

type Choice = skip_fetched | skip_uploaded | pair

// The table's cells from `behind` columns before the diagonal to `ahead` columns after it. A
// complete reshuffle needs them all, so four are packed into each byte.
type Band { behind: Size, ahead: Size, cells: List<u8> }

// The best alignment keeps `same` songs and skips the rest, so a small edit of a long list only
// needs a narrow band.
fn Band.new(row_count: Size, column_count: Size, same: Size) -> Band {
  (behind, ahead) = (row_count - same, column_count - same)
  cell_count = row_count * (behind + ahead + 1)
  Band { behind, ahead, cells: List.filled(cell_count.ceil_div(4), u8(0)) }
}

fn Band.width(self) -> Int { @behind + @ahead + 1 }

fn Band.diagonal(self, row: Int, column: Int) -> Int { column - row + @behind }

fn Band.choice(self, row: Int, column: Int) -> Choice {
  cell: Size = row * @width() + @diagonal(row, column)
  Choice.all[(@cells[cell / 4] >> (cell % 4 * 2)) & 3]
}

fn Band.choose(edit self, row: Int, column: Int, choice: Choice) {
  cell: Size = row * @width() + @diagonal(row, column)
  @cells[cell / 4] |= u8(Int(choice)) << (cell % 4 * 2)
}
