import random

// The length of a longest common subsequence, from the plain table.
fn most_pairs(first: [Int], second: [Int]) -> Int {
  var above = List.filled(second.size + 1, 0)
  for item in first {
    var row: List<Int> = [0]
    for at, other in second {
      row.push(if item == other { above[at] + 1 } else { max(row[at], above[at + 1]) })
    }

    above = row
  }

  above[second.size]
}

// Long runs of one item make a carry cross whole words.
fn drawn_list(edit rng: random.Rng, variety: Int, longest_run: Int) -> List<Int> {
  var list = List<Int>()
  size = rng.below(300)
  while list.size < size { list.grow_by(1 + rng.below(longest_run), rng.below(variety)) }
  list
}

test "a longest subsequence pairs equal items in order, and as many as the plain table does" (
  seed: u64,
) {
  var rng = random.new(seed)
  (variety, longest_run) = ([2, 5, 200][rng.below(3)], [1, 150][rng.below(2)])
  first = drawn_list(edit rng, variety, longest_run)
  second = drawn_list(edit rng, variety, longest_run)
  pairs = longest(first, second)
  expect pairs.size == most_pairs(first, second)

  var later = (first.size, second.size)
  for (i, j) in reverse pairs {
    expect first[i] == second[j] and i < later.0 and j < later.1
    later = (i, j)
  }
}

test "no pair of a longest subsequence lies beyond its edge" (seed: u64) {
  var rng = random.new(seed)
  variety = 1 + rng.below(4)
  [first, second] =
    [0, 1].map(_ => List.filled_by(rng.below(12), _ => rng.below(variety))) else return
  pairs = edge(first, second)
  expect pairs.size == most_pairs(first, second) and pairs.all(((i, j)) => first[i] == second[j])
  for i, item in first {
    for j, other in second {
      nth = most_pairs(first[..i], second[..j])
      if item == other and nth + 1 + most_pairs(first[i + 1..], second[j + 1..]) == pairs.size {
        expect i <= pairs[nth].0 and j >= pairs[nth].1
      }
    }
  }
}

test "of equal items, the earlier one is paired" {
  expect longest([7], [7, 7]) == [(0, 0)] and longest([7, 7], [7]) == [(0, 0)]
}
