// Worked examples of verdicts and ranges.

import consensus { Assessment, Entry, EntryIndex, Options, PlaceRange, Ranking, Verdict }
import ./helpers/shorthand { items, ranking }

fn with_ranks(ranks: [(Text, Int)]) -> Ranking<Text> {
  Ranking { entries: ranks.map(((item, rank)) => Entry { item, rank }) }
}

fn verdicts(found: Assessment<Text>) -> List<Verdict?> {
  List.filled_by(found.consensus.order.size, index => found.verdict(index + 1))
}

// Each item's range, with a ~ if it isn't exact.
fn ranges(found: Assessment<Text>) -> Text {
  shown = found.consensus.order.map(item => {
    range = found.range(item) else return "{item} none"
    "{item} {if range.is_exact { "" } else { "~" }}{range.best}-{range.worst}"
  })

  shown.join(", ")
}

test "a draw for first place leaves the top 1 open" {
  found = consensus.assess([ranking("a b c"), ranking("b a c")])
  expect found.consensus.order == items("a b c")
  expect verdicts(found) == [:open, :firm, :firm]
  expect found.alternative(1) == items("b a c") and found.alternative(2) is none
  expect found.groups() == [items("a b"), items("c")]
  expect ranges(found) == "a 1-2, b 1-2, c 3-3"
}

test "an item that met only the winner could be anywhere below, and an uncompared one stays last" {
  found = consensus.assess([ranking("x e", weight: 0), ranking("a b c d"), ranking("a e")])
  expect found.consensus.order == items("a b c d e x")
  expect verdicts(found) == [:firm, :open, :open, :open, :firm, none] and found.verdict(0) is none
  expect found.alternative(2) == items("a e b c d x")
  expect found.groups() == [items("a"), items("b c d e")]
  expect ranges(found) == "a 1-1, b 2-3, c 3-4, d 4-5, e 2-5, x none"
}

test "a top k can be firm although it cuts a tangle" {
  rankings = [ranking("a b", 3), ranking("b c", 2), ranking("c a"), ranking("a d")]
  found = consensus.assess(rankings, each(Options {}, Options { exact_limit: 3 }))
  expect found.consensus.order == items("a b c d")
  expect found.consensus.items_in(found.consensus.tangles[0]) == items("a b c")
  expect verdicts(found) == [:firm, :open, :open, :firm]
  expect ranges(found) == "a 1-1, b 2-3, c 3-4, d 2-4"
}

test "a top k can be open although no move of one item shows it" {
  found = consensus.assess([ranking("a b c d e"), ranking("b e c d a"), ranking("d a b e c")])
  expect found.consensus.order == items("a b c d e") and found.consensus.disagreement == 10
  expect verdicts(found) == [:open, :open, :open, :open, :firm]
  expect found.alternative(1) == items("b d a e c") or found.alternative(1) == items("d a b e c")
  expect ranges(found) == "a 1-3, b 1-3, c 3-5, d 1-5, e 3-5"
}

test "a free move opens a large tangle, and the item that beats it is firm" {
  rankings = [ranking("w a b"), ranking("w b c"), ranking("w c a")]
  found = consensus.assess(rankings, Options { exact_limit: 2 })
  expect found.consensus.order == items("w a b c")
  expect verdicts(found) == [:firm, :open, :open, :firm]
  expect ranges(found) == "w 1-1, a ~2-4, b ~2-4, c ~2-4"
}

test "a large tangle with no free move is unknown inside" {
  rankings = [ranking("w a b", 3), ranking("w b c", 2), ranking("w c a")]
  found = consensus.assess(rankings, Options { exact_limit: 2 })
  expect found.consensus.order == items("w a b c")
  expect verdicts(found) == [:firm, :unknown, :unknown, :firm]
  expect ranges(found) == "w 1-1, a ~2-4, b ~2-4, c ~2-4"
}

test "one light upset leaves an optimal order's places unknown, until the exact limit is raised" {
  chain = List.filled_by(20, index => Ranking<Int>.of([index + 1, index + 2], 100))
  rankings = chain + [Ranking<Int>.of([21, 1])]
  found = consensus.assess(rankings)
  expect found.consensus.is_optimal()
  expect every k in 1..=20 { found.verdict(k) == :unknown }
  expect found.range(1) == PlaceRange { best: 1, worst: 21, is_exact: false }

  solved = consensus.assess(rankings, Options { exact_limit: 21 })
  expect every k in 1..=21 { solved.verdict(k) == :firm }
  expect solved.range(1) == PlaceRange { best: 1, worst: 1, is_exact: true }
}

test "ranks can be any numbers, in any order, and another ranking can break their tie" {
  rankings = [
    with_ranks([("c", 40), ("a", -5), ("b", 7), ("d", 7)]),
    with_ranks([("d", 1), ("b", 1000)]),
  ]

  found = consensus.assess(rankings)
  expect found.consensus.order == items("a d b c") and found.consensus.disagreement == 0
  expect verdicts(found) == [:firm, :firm, :firm, :firm]
  expect found.consensus.distances.map(distance => distance.ranked_pairs) == [5, 1]
}

test "two items can trade places although neither can cross the cut alone" {
  rankings = [ranking("a c"), ranking("b c"), ranking("b d")]
  found = consensus.assess(rankings, Options { exact_limit: each(0, 20) })
  expect found.consensus.order == items("a b c d")
  expect found.alternative(2) == items("b d a c")
}

test "one missing majority between two circles opens the cut, once both are turned" {
  var rankings = ["a b", "b c", "c a", "d e", "e f", "f d"].map(pair => ranking(pair))
  for pair in ["a d", "a e", "a f", "b d", "b f", "c d", "c e", "c f"] {
    rankings.push(ranking(pair))
  }

  found = consensus.assess(rankings)
  expect found.consensus.order == items("a b c d e f")
  expect found.alternative(3) == items("c a e b f d")
  expect consensus.assess(rankings + [ranking("b e")]).verdict(3) == :firm
}

test "a winner isn't firm if it never met an item that could lead the large tangle below it" {
  var rankings = ["w a", "w c", "w d", "w e"].map(pair => ranking(pair))
  rankings.append([ranking("a b c d e"), ranking("b e c d a"), ranking("d a b e c")])
  found = consensus.assess(rankings, Options { exact_limit: 2 })
  expect found.consensus.order[0] == "w" and found.verdict(1) == :unknown
  expect consensus.score(items("b w d a e c"), rankings).disagreement
    == found.consensus.disagreement
}

test "any other k has no verdict and no alternative" {
  found = consensus.assess([ranking("a b"), ranking("b a")])
  k = each(Int.min_value(), -1, 0, 3, Int.max_value())
  expect found.verdict(k) is none and found.alternative(k) is none
}

test "if nobody has a say, there's nothing to assess" {
  found = consensus.assess(List.filled(each(0, 1), ranking("a b", weight: 0)))
  expect found.verdict(0) is none and found.verdict(1) is none and found.groups().is_empty()
  expect found.range("a") is none and found.range("never named") is none
}

test "invalid rankings are refused, even if they have no say" {
  expect consensus.assess([ranking("a b"), ranking("x x", weight: 0)]) fails :repeated_item(
    EntryIndex { ranking: 1, entry: 1 }
  )
  expect consensus.assess([ranking("a b c", Int.max_value())]) fails :weights_too_large
}

test "weights that nearly fill an Int are assessed like small ones" {
  third = Int.max_value() / 3
  circle = [ranking("a b", third), ranking("b c", third), ranking("c a", third)]
  found = consensus.assess(circle, Options { exact_limit: each(0, 3) })
  expect verdicts(found) == [:open, :open, :firm]
}
