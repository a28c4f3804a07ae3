// Worked examples of setting aside the ranking that goes against the panel.

import consensus { Consensus, Distance, Entry, EntryIndex, Options, Ranking }
import ./helpers/shorthand { items, ranking }

const on = Options { set_aside_outlier: true }

fn tasting() -> List<Ranking<Text>> {
  [ranking("b a c d"), ranking("a b c d"), ranking("a b c d"), ranking("d c b a")]
}

fn either_call(rankings: [Ranking<Text>]) -> Consensus<Text> {
  each(consensus.find(rankings, on), consensus.assess(rankings, on).consensus)
}

test "a backwards form counts by default" {
  assessed = consensus.assess(tasting())
  found = assessed.consensus
  expect found.set_aside is none and found.order == items("b a c d") and found.disagreement == 7
  expect assessed.verdict(1) == :open
}

test "a backwards form is set aside, and measured against the new consensus" {
  assessed = consensus.assess(tasting(), on)
  found = each(assessed.consensus, consensus.find(tasting(), on))
  expect found.set_aside == 3 and found.order == items("a b c d")
  expect found.disagreement == 1 and found.is_optimal() and assessed.verdict(1) == :firm
  expect found.distances[3] == Distance { ranked_pairs: 6, reversed_pairs: 6, cost: 0 }
  expect consensus.score(found.order, tasting()).disagreement == 7
}

test "a share of exactly a half isn't set aside" {
  found = consensus.find([ranking("a b c d"), ranking("a b c d"), ranking("c b a d")], on)
  expect found.set_aside is none and found.order == items("a b c d") and found.disagreement == 3
}

test "only the largest share is set aside, however short and light its ranking" {
  found = consensus.find([ranking("a b c d e", 5), ranking("e d"), ranking("d c b a e", 2)], on)
  expect found.set_aside == 1 and found.order == items("a b c d e") and found.disagreement == 12
}

test "none is set aside if two have the largest share" {
  found = consensus.find([ranking("a b c", 3), ranking("c b a"), ranking("b a")], on)
  expect found.set_aside is none and found.order == items("a b c") and found.disagreement == 4
}

test "neither of two rankings is set aside" {
  found = consensus.find([ranking("a b", 2), ranking("b a")], on)
  expect found.set_aside is none and found.order == items("a b") and found.disagreement == 1
}

test "an item that only the outlier names comes last, and has no range" {
  rankings = [ranking("x d c b a"), ranking("a b c d"), ranking("a b c d")]
  expect consensus.find(rankings).order == items("x a b c d")

  assessed = consensus.assess(rankings, on)
  found = assessed.consensus
  expect found.set_aside == 0 and found.order == items("a b c d x") and found.disagreement == 0
  expect assessed.range("x") is none and assessed.verdict(5) is none
}

test "rankings are refused even if setting one aside would mend them" {
  heavy = [ranking("a b", 1 << 62), ranking("a b", (1 << 62) - 1), ranking("b a")]
  options = each(Options {}, on)
  expect consensus.find(heavy, options) fails :weights_too_large
  expect consensus.assess(heavy, options) fails :weights_too_large
}

test "a backwards form is still refused for repeating an item" {
  rankings = [ranking("a b c"), ranking("a b c"), ranking("c b a a")]
  expect consensus.find(rankings, on) fails :repeated_item(EntryIndex { ranking: 2, entry: 3 })
}

test "a trainee with as large a share, or a larger one, doesn't shield a backwards form" {
  trainee = ranking(each("d c b a", "d c a b"), 0)
  found = consensus.find([trainee] + tasting(), on)
  expect found.set_aside == 4 and found.order == items("a b c d") and found.disagreement == 1
}

test "a ranking with no say doesn't get one of two judges set aside" {
  third = each(ranking("a b", 0), ranking("a"), ranking(""), Ranking<Text>.of_tiers([["a", "b"]]))
  found = either_call([ranking("a b", 2), ranking("b a"), third])
  expect found.set_aside is none and found.disagreement == 1
}

test "a trainee whom nobody contradicts isn't named, however its entries are listed" {
  entries: List<Entry<Text>> = [Entry { item: "x", rank: 2 }, Entry { item: "y", rank: 1 }]
  is_as_listed = each(true, false)
  trainee = Ranking { entries: if is_as_listed { entries } else { entries.reversed() }, weight: 0 }
  found = either_call([ranking("a b"), ranking("a b"), trainee])
  expect found.set_aside is none and found.disagreement == 0
  expect found.order == items(if is_as_listed { "a b x y" } else { "a b y x" })
  expect found.distances[2]
    == Distance { ranked_pairs: 1, reversed_pairs: Int(is_as_listed), cost: 0 }
}

test "a trainee who alone goes against the panel is measured, but isn't named" {
  found = either_call(List.filled(3, ranking("a b c")) + [ranking("c b a", 0)])
  expect found.set_aside is none and found.order == items("a b c")
  expect found.distances[3] == Distance { ranked_pairs: 3, reversed_pairs: 3, cost: 0 }
}

test "a trainee doesn't tie for the largest share" {
  found = either_call([ranking("a b c"), ranking("a b c"), ranking("c b a"), ranking("c b a", 0)])
  expect found.set_aside == 2 and found.disagreement == 0
}

test "in a dead heat, the order of the forms decides who goes, and who is firmly first" {
  circle = [ranking("a b"), ranking("b c"), ranking("c a"), ranking("a b")]
  (start, winner) = each((0, "a"), (1, "b"))
  assessed = consensus.assess(circle[start..start + 3], on)
  expect assessed.consensus.set_aside == 2
  expect assessed.consensus.order[0] == winner and assessed.verdict(1) == :firm
}

test "a backwards form stays if it outweighs the rest, or a short ranking goes in its place" {
  heavy = [ranking("a b c d"), ranking("b a c d"), ranking("d c b a", 3)]
  expect consensus.find(heavy, on).set_aside == 0
  expect consensus.find(tasting() + [ranking("d c")], on).set_aside == 4
}

test "a backwards form with a tie is measured by the pairs that it ranks" {
  backwards = Ranking<Text>.of_tiers([["d"], ["c", "b"], ["a"]])
  found = either_call([ranking("a b c d"), ranking("a b c d"), backwards])
  expect found.set_aside == 2 and found.order == items("a b c d") and found.disagreement == 0
  expect found.distances[2] == Distance { ranked_pairs: 5, reversed_pairs: 5, cost: 0 }
}

test "the outlier's own item goes among the other uncompared ones, in order of first mention" {
  rankings = ["a b c d", "x", "p d c b a", "a b c d", "y"].map(text => ranking(text))
  plain = consensus.find(rankings)
  expect plain.order == items("p a b c d x y") and plain.disagreement == 6

  found = either_call(rankings)
  expect found.set_aside == 2 and found.order == items("a b c d x p y") and found.disagreement == 0
  expect found.distances[2] == Distance { ranked_pairs: 10, reversed_pairs: 10, cost: 0 }

  assessed = consensus.assess(rankings, on)
  expect items("x p y").all(item => assessed.range(item) is none)
}

test "setting a ranking aside can undo a large tangle, and make its places firm" {
  rankings = [ranking("a b", 3), ranking("b c", 2), ranking("c a")]
  options = Options { exact_limit: 2, effort: 0 }
  plain = consensus.assess(rankings, options)
  expect plain.consensus.order == items("a b c")
  expect plain.consensus.disagreement == 1 and plain.consensus.lower_bound == 0
  expect plain.verdict(1) == :unknown and plain.verdict(2) == :unknown

  assessed = consensus.assess(rankings, Options { ..options, set_aside_outlier: true })
  found = assessed.consensus
  expect found.set_aside == 2 and found.order == items("a b c")
  expect found.is_optimal() and found.tangles.is_empty()
  expect every k in 1..=3 { assessed.verdict(k) == :firm }
}
