// Sets a backwards form aside from large panels, checks the answers, and prints how long each took.
import consensus { Options, Ranking }
import ./helpers/judges { nine_judges }
import ./helpers/timing

// The option should about double the time. The rest allows for a noisy machine.
const most_slowdown = 6

fn check(name: Str, panel: [Ranking<Int>], backwards: Ranking<Int>) {
  rankings = panel + [backwards]
  (plain, found) = timing.against_plain_find(
    "setting aside, {name}",
    rankings,
    most_slowdown,
    () => {
      consensus.find(rankings, Options { set_aside_outlier: true })
    },
  )

  if plain.set_aside is not none or found.set_aside != panel.size {
    panic("the wrong ranking was set aside")
  }

  by_hand = consensus.find(panel + [Ranking { ..backwards, weight: 0 }])
  if found.order != by_hand.order or found.distances != by_hand.distances {
    panic("setting a ranking aside differs from giving it weight 0")
  }
}

fn check_nine_judges(noise: Size) {
  backwards = Ranking<Int>.of(List.filled_by(1000, index => 999 - index))
  check("nine judges, with a noise of {noise}", nine_judges(noise), backwards)
}

fn check_chain(size: Size) {
  chain = List.filled_by(size, item => Ranking<Int>.of([item, item + 1], weight: 2))
  check("a chain of {size} matches", chain, Ranking<Int>.of([1, 0]))
}

fn main() {
  for noise in [10, 1000] { check_nine_judges(noise) }
  check_chain(1_000_000)
}
