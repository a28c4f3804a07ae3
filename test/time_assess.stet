// Assesses large inputs of several shapes, checks the answers, and prints how long each took.
import consensus { Assessment, PlaceRange, Ranking }
import ./helpers/judges { nine_judges }
import ./helpers/timing

// `assess` takes from one to six times as long as `find` on these. Work for each pair of items
// would take the long ones hundreds of times as long.
const most_slowdown = 30

fn timed(name: Str, rankings: [Ranking<Int>]) -> Assessment<Int> {
  (plain, found) = timing.against_plain_find("assessing {name}", rankings, most_slowdown, () => {
    consensus.assess(rankings)
  })

  if found.consensus.order != plain.order { panic("assess and find disagree") }

  for k in [1, 3, plain.order.size / 2, plain.order.size - 1] {
    other = found.alternative(k) else continue
    if consensus.score(other, rankings).disagreement > plain.disagreement
        or Set.of(other[..k]) == Set.of(plain.order[..k]) {
      panic("the alternative doesn't show that the top {k} is open")
    }
  }

  found
}

fn check_firm_tops(found: Assessment<Int>, firm: [Int]) {
  for k in 1..=found.consensus.order.size {
    if found.verdict(k) != if firm.has(k) { :firm } else { :open } {
      panic("the top {k} has the wrong verdict")
    }
  }
}

fn check_range(found: Assessment<Int>, item: Int, best: Int, worst: Int) {
  if found.range(item) != PlaceRange { best, worst, is_exact: true } {
    panic("{item} has the wrong range")
  }
}

fn check_chain(size: Size) {
  stray = 0
  chain = List.filled_by(size - 1, index => Ranking<Int>.of([index + 1, index + 2]))
  found = timed("a chain of {size}", chain + [Ranking<Int>.of([1, stray])])
  check_firm_tops(found, [1, size + 1])
  check_range(found, 1, 1, 1)
  check_range(found, stray, 2, size + 1)
  for item in 2..=size { check_range(found, item, item, item + 1) }
}

fn check_top_three(size: Size) {
  rest = List.filled_by(size - 3, index => index + 4)
  rising = Ranking<Int>.of_tiers([[1], [2], [3], rest])
  falling = Ranking<Int>.of_tiers([[3], [2], [1], rest])
  found = timed("a top three of {size}", [rising, rising, falling])
  check_firm_tops(found, [1, 2, 3, size])
  for item in 1..=3 { check_range(found, item, item, item) }
  for item in rest { check_range(found, item, 4, size) }
}

fn main() {
  check_chain(100_000)
  check_top_three(40_000)
  for noise in [10, 20, 30, 1 << 30] {
    _ = timed("nine judges, with a noise of {noise}", nine_judges(noise))
  }
}
