// Runs the package on long, narrow tangles of many drawn shapes, and checks that its time keeps in
// proportion to their length.
import consensus { Options, Ranking }
import random

// A match usually takes up to 4 times as long as in a plain circle. If the time grew with the
// square of the length, it would take hundreds of times as long.
const most_slowdown = 50

// Up to three ladders, whose weights rise, fall or stay level. A pattern of light matches repeats
// at every rung. The last rung may beat the first, and one item may have met all the others.
fn ladders(seed: u64, length: Size) -> List<Ranking<Int>> {
  var rng = random.new(seed), matches = List<Ranking<Int>>()
  count = rng.between(1, 3)
  size = count * length
  slope = rng.between(-1, 1)
  for item in 0..size - count {
    matches.push(Ranking<Int>.of([item, item + count], 10 * (size + slope * item)))
  }

  if rng.chance(0.5) { matches.push(Ranking<Int>.of([size - count, 0], 10 * size)) }

  reach = 4 * count
  for _ in 0..rng.between(0, 5) {
    winner = rng.below(reach)
    loser = (winner + rng.between(1, reach - 1)) % reach
    weight = rng.between(1, 3)
    for start in 0..size - reach by count {
      matches.push(Ranking<Int>.of([start + winner, start + loser], weight))
    }
  }

  if rng.chance(0.3) {
    for item in 0..size {
      matches.push(Ranking<Int>.of(if rng.chance(0.5) { [item, size] } else { [size, item] }))
    }
  }

  if rng.chance(0.5) { rng.shuffle(edit matches) }
  matches
}

fn nanoseconds_per_match(matches: [Ranking<Int>], options: Options) -> Int {
  start = Clock.monotonic()
  _ = consensus.find(matches, options)
  (Clock.monotonic() - start).micros() * 1000 / matches.size
}

fn main() {
  circle = List.filled_by(100_000, item => Ranking<Int>.of([item, (item + 1) % 100_000]))
  for effort in [0, 10] {
    options = Options { effort }
    usual = nanoseconds_per_match(circle, options)
    var worst = 0
    for seed in 0..80 {
      time = nanoseconds_per_match(ladders(u64(seed), 10_000), options)
      if time > most_slowdown * usual {
        Console.print("effort {effort}: shape {seed} is {time / usual} times as slow as a circle")
        panic("a long tangle is too slow")
      }

      worst = max(worst, time)
    }

    Console.print("effort {effort}: at worst {worst} ns a match, and {usual} ns in a circle")
  }
}
