// Gives the verdicts and ranges in terms of items, where the modules below only know positions.

import ./guards
import ./input { Ranking }
import ./lineup { Lineup }
import ./ranges { PlaceRange }
import ./scoring
import ./solver { ExactLimit }
import ./stretches { Region, Stretch }
import ./verdicts { Verdict, Verdicts }

// It keeps no copy of the order. A method that takes one needs the consensus's, which begins with
// the compared items.
pub type Firmness<Item: Key + Copy + Owned> { verdicts: Verdicts, range_of: Map<Item, PlaceRange> }

// `compared` and `tangles` are the consensus of these rankings, which all have a say.
pub fn Firmness.of(
  compared: [Item],
  tangles: [Region],
  heard: [read Ranking<Item>],
  exact_limit: ExactLimit,
) -> Firmness<Item> {
  proved require input.is_valid(heard) and scoring.has_each_once(compared, heard)
  proved require stretches.are_separate(tangles, compared.size)
  claim result.compared_count() == compared.size

  // This tallies the rankings again, since `find` saves memory by using up its own tally.
  lined_up = Lineup.of(compared, tangles, heard, exact_limit)
  judged = Verdicts.of(lined_up)
  var range_of = Map<Item, PlaceRange>()
  for group in judged.groups() {
    for offset, range in ranges.in_group(lined_up, judged.leeways, group) {
      range_of[compared[guards.proved_index(group.start + offset, compared.size)]] = range
    }
  }

  Firmness { verdicts: judged, range_of }
}

pub fn Firmness.compared_count(self) -> Size { @verdicts.item_count() }

pub fn Firmness.verdict(self, k: Int) -> Verdict? { @verdicts.of_top(k) }

pub fn Firmness.alternative(self, k: Int, order: [Item]) -> List<Item>? {
  proved require @compared_count() <= order.size

  positions = try @verdicts.alternative(k)
  positions.map(position => order[guards.proved_index(position, order.size)])
    + order[guards.proved_end(positions.size, order.size)..]
}

pub fn Firmness.groups(self, order: [Item]) -> List<List<Item>> {
  proved require @compared_count() <= order.size

  cut_into(@verdicts.groups(), order[..guards.proved_end(@compared_count(), order.size)])
}

fn cut_into<Item: Key + Copy + Owned>(groups: [Stretch], compared: [Item]) -> List<List<Item>> {
  proved require every group in groups { group.end <= compared.size }

  groups.map(group => copy compared[group.start..guards.proved_end(group.end, compared.size)])
}

pub fn Firmness.range(self, item: Item) -> PlaceRange? { @range_of.get(item) }
