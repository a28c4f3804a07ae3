// Counts the items that lead to each item by a chain of links.
//
// No way is known to do that in linear time. This gives a bit to each item of a batch, and passes
// the bits along the links for the whole batch at once.

const words = 8
const batch_size = 64 * words

type Bits = [u64; words]

// `links[item]` has the items that it leads straight to, which all have higher numbers.
pub fn ancestor_counts(links: [List<Size>]) -> List<Int> {
  proved require every own in links {
    every next in own { next < links.size }
  }

  // This limit is only here to rule out overflow.
  claim result.size == links.size
    and every count in result { -1 <= count <= links.size + batch_size }

  // Only an item with links gets a bit, and it mustn't count its own.
  var counts = links.map(own => if own.is_empty() { 0 } else { -1 })
  var reached_by: List<Bits> = List.filled(links.size, [0; words])
  items: List<Size> = List.filled_by(links.size, item => item)
  sources = items.filter(item => not links[item].is_empty())
  for done in 0..sources.size.ceil_div(batch_size) {
    invariant every count in counts { -1 <= count <= done * batch_size }

    batch = sources[done * batch_size..].first_items(batch_size)
    for index, source in batch { reached_by[source][index / 64] = u64(1) << (index % 64) }

    var furthest = batch[batch.size - 1]
    for item in batch[0]..links.size {
      if item > furthest { break }

      bits = replace(edit reached_by[item], [0; words])
      counts[item] += bits.sum(word => word.count_ones())
      if bits == [0; words] { continue }
      for next in links[item] {
        for word in 0..words { reached_by[next][word] |= bits[word] }
        furthest = max(furthest, next)
      }
    }
  }

  counts
}
