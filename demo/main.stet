// A program that uses the package. Four judges have each tasted some of six pies, and the head
// judge's opinion counts double.
import consensus { Consensus, Ranking }

fn print_report(found: Consensus<Text>, judges: [Text]) {
  for position, pie in found.order { Console.print("{position + 1}. {pie}") }

  verdict = if found.is_optimal() { "optimal" } else { "the least may be {found.lower_bound}" }
  Console.print("Disagreement: {found.disagreement} ({verdict})")
  for tangle in found.tangles {
    Console.print("Goes in circles: {found.items_in(tangle).join(", ")}")
  }

  for region in found.contested {
    Console.print("Could gain up to {region.gap}: {found.items_in(region).join(", ")}")
  }

  for index, distance in found.distances {
    Console.print(
      "{judges[index]}: {distance.reversed_pairs} of {distance.ranked_pairs} pairs reversed"
    )
  }
}

fn main() {
  rankings = [
    Ranking<Text>.of(["apple", "cherry", "pecan", "mince"], weight: 2),
    Ranking<Text>.of(["apple", "pecan", "lemon", "plum"]),
    Ranking<Text>.of(["lemon", "cherry", "apple", "plum"]),
    Ranking<Text>.of_tiers([["apple"], ["pecan"], ["lemon", "plum"], ["mince"]]),
  ]

  print_report(consensus.find(rankings), ["Ada", "Ben", "Cy", "Dee"])
}
