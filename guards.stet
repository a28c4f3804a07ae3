// Holds the guards that generic code can only prove from claims. None of these clamps: an index
// or an end comes back unchanged, and a sum is a plain sum.
//
// An importer's release checks generic code again, and refuses such a guard there. These functions
// aren't generic, so their guards are proved once, in this package. Each caller still has to prove
// that it meets their conditions, in an importer too.

pub fn proved_index(index: Size, size: Size) -> Size {
  proved require index < size
  claim result == index and result < size

  if index < size { index } else { never }
}

pub fn proved_end(end: Size, size: Size) -> Size {
  proved require end <= size
  claim result == end and result <= size

  if end <= size { end } else { never }
}

pub fn proved_sum(a: Int, b: Int) -> Int {
  proved require Int.min_value() <= a + b <= Int.max_value()
  claim result == a + b

  a + b
}

pub fn proved_unreachable() -> never {
  proved require false

  never
}
