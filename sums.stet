// Lemmas about sums, which the proofs of several modules use.

import ./places

// Adds up a term for each pair of the numbers in `0..size`, taken both ways and with itself.
pub spec fn over_pairs(size: Int, term: fn(Int, Int) -> Int) -> Int {
  range_list(0, size).sum(a => range_list(0, size).sum(b => term(a, b)))
}

// A sum over items with different keys is a sum over all the keys, if the others add nothing.
pub proof fn by_key<T: Exact>(
  xs: [T],
  key: fn(T) -> Int,
  size: Int,
  of_item: fn(T) -> Int,
  of_key: fn(Int) -> Int,
) {
  require xs.all_distinct(key)
  require every x in xs { 0 <= key(x) < size and of_item(x) == of_key(key(x)) }
  require every k in 0..size {
    of_key(k) == 0 or any x in xs { key(x) == k }
  }

  claim xs.sum(of_item) == range_list(0, size).sum(of_key)

  key_by_key(xs, key, size, of_item, of_key)
}

pub proof fn in_any_order(order: [Size], term: fn(Int) -> Int) {
  require places.is_order(order, order.size)
  claim order.sum(item => term(item)) == range_list(0, order.size).sum(term)

  by_key(order, item => item, order.size, item => term(item), term)
}

// A sum can be taken a key at a time.
pub proof fn key_by_key<T: Exact>(
  xs: [T],
  key: fn(T) -> Int,
  size: Int,
  of_item: fn(T) -> Int,
  of_key: fn(Int) -> Int,
) {
  require every x in xs { 0 <= key(x) < size }
  require every k in 0..size {
    of_key(k) == xs.sum(x => if key(x) == k { of_item(x) } else { 0 })
  }

  claim xs.sum(of_item) == range_list(0, size).sum(of_key)

  prove every x in xs {
    of_item(x) == range_list(0, size).sum(k => if key(x) == k { of_item(x) } else { 0 })
  } by {
    only_term(range_list(0, size), key(x), k => if key(x) == k { of_item(x) } else { 0 })
  }

  sum_by_rows_or_columns(
    xs,
    range_list(0, size),
    (x, k) => if key(x) == k { of_item(x) } else { 0 },
    of_item,
    of_key,
  )
}

pub proof fn only_term<T: Exact>(xs: [T], at: Int, term: fn(T) -> Int) {
  require 0 <= at < xs.size, every i, x in xs { i == at or term(x) == 0 }
  claim xs.sum(term) == term(xs[at])
}

pub proof fn at_least_one_term<T: Exact>(xs: [T], at: Int, term: fn(T) -> Int) {
  require 0 <= at < xs.size, every x in xs { term(x) >= 0 }
  claim term(xs[at]) <= xs.sum(term)
}

// A running total of terms that aren't negative stays within the whole.
pub proof fn first_terms<T: Exact>(xs: [T], next: Int, term: fn(T) -> Int) {
  require 0 <= next < xs.size, every x in xs { term(x) >= 0 }
  claim xs[..next].sum(term) >= 0 and xs[..next].sum(term) + term(xs[next]) <= xs.sum(term)
}

pub proof fn transposed(size: Int, term: fn(Int, Int) -> Int) {
  claim over_pairs(size, term) == over_pairs(size, (a, b) => term(b, a))

  sum_by_rows_or_columns(
    range_list(0, size),
    range_list(0, size),
    term,
    a => range_list(0, size).sum(b => term(a, b)),
    b => range_list(0, size).sum(a => term(a, b)),
  )
}

// Only what a pair adds in its two directions together matters.
pub proof fn pair_by_pair(size: Int, less: fn(Int, Int) -> Int, more: fn(Int, Int) -> Int) {
  require every a in 0..size {
    every b in 0..size { less(a, b) + less(b, a) <= more(a, b) + more(b, a) }
  }

  claim over_pairs(size, less) <= over_pairs(size, more)

  transposed(size, less)
  transposed(size, more)
  added(size, less, (a, b) => less(b, a), (a, b) => less(a, b) + less(b, a))
  added(size, more, (a, b) => more(b, a), (a, b) => more(a, b) + more(b, a))
  term_by_term(size, (a, b) => less(a, b) + less(b, a), (a, b) => more(a, b) + more(b, a))
}

pub proof fn term_by_term(size: Int, less: fn(Int, Int) -> Int, more: fn(Int, Int) -> Int) {
  require every a in 0..size {
    every b in 0..size { less(a, b) <= more(a, b) }
  }

  claim over_pairs(size, less) <= over_pairs(size, more)
}

pub proof fn added(
  size: Int,
  first: fn(Int, Int) -> Int,
  second: fn(Int, Int) -> Int,
  both: fn(Int, Int) -> Int,
) {
  require every a in 0..size {
    every b in 0..size { both(a, b) == first(a, b) + second(a, b) }
  }

  claim over_pairs(size, both) == over_pairs(size, first) + over_pairs(size, second)
}

pub proof fn at_least_one_row(size: Int, row: Int, term: fn(Int, Int) -> Int) {
  require 0 <= row < size
  require every a in 0..size {
    every b in 0..size { term(a, b) >= 0 }
  }

  claim range_list(0, size).sum(b => term(row, b)) <= over_pairs(size, term)

  at_least_one_term(range_list(0, size), row, a => range_list(0, size).sum(b => term(a, b)))
}
