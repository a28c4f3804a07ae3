import random

test "an item that's reached by two chains counts their start once" {
  expect ancestor_counts([[1, 2], [3], [3], [], []]) == [0, 1, 1, 3, 0]
}

test "the counts are the sizes of the sets of ancestors, over several batches" {
  var rng = random.new(u64(each(0..3)))
  size = 1400
  longest_link = each(3, 40, size)
  var links = List<List<Size>>(), ancestors = List.filled(size, Set<Int>())
  for item in 0..size {
    own: List<Size> = List.filled_by(rng.below(5), _ => item + rng.between(1, longest_link))
    links.push(own.filter(next => next < size))
    passed_on = ancestors[item].union(Set.of([item]))
    for next in links[item] { ancestors[next].add_all(passed_on) }
  }

  expect ancestor_counts(links) == ancestors.map(own => own.size)
}
