// The rules for setting a ranking aside, tried on generated tastings.

import consensus { Assessment, Options, Ranking }
import random
import ./helpers/inputs
import ./helpers/model

const item_count = 7

fn assess(rankings: [Ranking<Int>], seed: u64, set_aside_outlier: Bool) -> Assessment<Int> {
  var rng = random.new(seed +% 1)
  options = Options { exact_limit: rng.below(8), effort: rng.below(3), set_aside_outlier }
  consensus.assess(rankings, options)
}

// Compares all that rankings with no say mustn't change. The groups have the compared items' order.
fn expect_same_outcome(a: Assessment<Int>, b: Assessment<Int>) {
  expect a.groups() == b.groups()
  expect a.consensus.disagreement == b.consensus.disagreement
  expect a.consensus.lower_bound == b.consensus.lower_bound
  expect a.consensus.tangles == b.consensus.tangles
  expect a.consensus.contested == b.consensus.contested
  expect every k in 0..=item_count { a.verdict(k) == b.verdict(k) }
  expect every item in 0..item_count { a.range(item) == b.range(item) }
}

test "the largest share among the rankings with a say decides" {
  var chosen = 0, trainees = 0, overruled = 0
  for seed in 0..1000 {
    rankings = inputs.random_tasting(u64(seed), item_count)
    order = assess(rankings, u64(seed), false).consensus.order
    all = List.filled_by(rankings.size, index => index)
    heard = all.filter(index => model.has_say(rankings[index]))
    of_heard = model.outlier(order, rankings, heard)
    expect assess(rankings, u64(seed), true).consensus.set_aside == of_heard

    // The draws have to include many that would go wrong if every ranking took part.
    of_all = model.outlier(order, rankings, all)
    if of_heard is none and of_all is some(index) and not heard.has(index) {
      trainees += 1
    } else if of_all != of_heard {
      overruled += 1
    } else if of_heard is not none {
      chosen += 1
    }
  }

  expect chosen >= 50 and trainees >= 50 and overruled >= 50
}

test "the result is that of giving the ranking weight 0, with the option off" (seed: u64) {
  var rankings =
    each(inputs.random_tasting(seed, item_count), inputs.random_circles(seed, item_count))
  found = assess(rankings, seed, true)
  if found.consensus.set_aside is some(index) { rankings[index].weight = 0 }

  by_hand = assess(rankings, seed, false)
  expect by_hand.consensus.set_aside is none
  expect_same_outcome(found, by_hand)
  expect found.consensus.order == by_hand.consensus.order
  expect found.consensus.distances == by_hand.consensus.distances
  expect every k in 0..=item_count { found.alternative(k) == by_hand.alternative(k) }
}

test "with the option on, rankings with no say still change nothing" (seed: u64) {
  rankings = inputs.random_tasting(seed, item_count)
  heard = rankings.filter(model.has_say)
  expect_same_outcome(assess(rankings, seed, true), assess(heard, seed, true))
}
