import consensus { Entry, Ranking }
import random

// Each of nine judges misplaces each of 1,000 items by up to `noise`.
pub fn nine_judges(noise: Size) -> List<Ranking<Int>> {
  var rng = random.new(1)
  List.filled_by(9, _ => {
    Ranking { entries: List.filled_by(1000, item => Entry { item, rank: item + rng.below(noise) }) }
  })
}
