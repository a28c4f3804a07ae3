import random

test "a tie is a crowd if it has over half of a ranking, wherever its entries are" (seed: u64) {
  var rng = random.new(seed)
  size = rng.between(short_ranking + 1, 40)
  tied = each(size / 2, size / 2 + 1, size)
  var entries = List.filled_by(size, item => {
    Entry { item, rank: if item < tied { 7 } else { 2 * item } }
  })

  rng.shuffle(edit entries)
  expect rank_of_crowd(entries) == if tied > size / 2 { some(7) } else { none }
}
