// Finds a longest common subsequence, which the library's diff only does for similar lists.
//
// It may run while other writers wait, so it fills the usual table 64 cells at a time, by Hyyrö's
// method. There's a row for each prefix of the first list, with a bit for each item of the second.
// The bit is set if the longest subsequence is no longer with that item than without it.

// Returns the positions of as many pairs of equal items as can be in order in both lists, in that
// order. Where there's a choice, it pairs the earlier items.
pub fn longest<T: Key + Copy>(first: [T], second: [T]) -> List<(Size, Size)> {
  trace_back(first, second, :earliest)
}

// Returns one edge of the longest subsequences, in order. No other's nth pair has an earlier item
// of `second`, or a later one of `first`.
pub fn edge<T: Key + Copy>(first: [T], second: [T]) -> List<(Size, Size)> {
  trace_back(first, second, :latest)
}

// Which of the first list's items is paired, where several would do.
type Partner = earliest | latest

// Follows the table from its last cell, and pairs the earliest items of `second` that it can.
fn trace_back<T: Key + Copy>(first: [T], second: [T], partner: Partner) -> List<(Size, Size)> {
  rows = fill_table(first, second)
  var pairs = List<(Size, Size)>(), row = first.size, column = second.size - 1
  while row > 0 and column >= 0 {
    if is_set(rows[row], column) {
      column -= 1
      continue
    }

    // The column's item is needed. If its bit is set in the row above, so is this row's item.
    row -= 1
    is_pair = match partner {
      :earliest => is_set(rows[row], column)
      :latest => first[row] == second[column]
    }

    if is_pair {
      pairs.push((row, column))
      column -= 1
    }
  }

  pairs.reverse()
  pairs
}

fn fill_table<T: Key + Copy>(first: [T], second: [T]) -> List<List<u64>> {
  word_count = second.size.ceil_div(64)
  var places = Map<T, List<u64>>()
  for at, item in second {
    edit bits = places.get_or_insert_by(item, () => List.filled(word_count, u64(0)))
    bits[at / 64] |= u64(1) << (at % 64)
  }

  var rows: List<List<u64>> = [List.filled(word_count, u64.max_value())]
  for at, item in first {
    rows.push(if places.get(item) is some(bits) { next_row(rows[at], bits) } else { rows[at] })
  }

  rows
}

fn is_set(bits: [u64], at: Size) -> Bool { (bits[at / 64] >> (at % 64)) & 1 == 1 }

// It's `(above + (above & matches)) | (above & ~matches)`, where each row is one long number.
fn next_row(above: [u64], matches: [u64]) -> List<u64> {
  var row = List<u64>(), carry: u64 = 0
  for at, word in above {
    sum = word +% (word & matches[at]) +% carry
    carry = if sum < word or (sum == word and carry == 1) { 1 } else { 0 }
    row.push(sum | (word & ~matches[at]))
  }

  row
}
