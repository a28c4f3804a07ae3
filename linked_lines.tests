import random

test "a linked line agrees with a plain list, however many moves go to one place" (seed: u64) {
  var rng = random.new(seed)
  size = rng.between(1, 100)
  var order: List<Size> = List.filled_by(size, item => item)
  var linked = LinkedLine.of(order)
  crowded = rng.choice([0, size / 2, size - 1]) else panic("there are three choices")
  for _ in 0..300 {
    from = rng.below(size)
    to = if rng.chance(0.95) { crowded } else { rng.below(size) }
    if from == to { continue }

    item = order.remove(from)
    linked.move_between(item, order.get(to - 1), order.get(to))
    order.insert(to, item)

    // There's also a free point between any two, so no slot is hidden.
    points = order.map(each => linked.line.points[each])
    expect every i in 1..size { points[i - 1] + 1 < points[i] }
  }
}
