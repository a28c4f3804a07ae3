// Lets a worked example write an order or a ranking as words, best first, such as "a b c".

import consensus { Ranking }

pub fn items(text: Str) -> List<Text> { text.words().map(word => copy word) }

pub fn ranking(text: Str, weight: consensus.Weight = 1) -> Ranking<Text> {
  Ranking<Text>.of(items(text), weight)
}
