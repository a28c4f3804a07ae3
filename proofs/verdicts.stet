// The terms behind the claim that an alternative has a different top k.

part of verdicts

spec fn Change.is_shown(self, k: Int, leeways: [Leeway]) -> Bool {
  match self {
    :crossing(item) => item < leeways.size and leeways[item].up.to < k <= leeways[item].down.to
    :trade(upper, lower) => upper < k <= lower < leeways.size
  }
}

spec fn Change.is_within(self, k: Int, reaches: [Stretch]) -> Bool {
  match self {
    :crossing(item) => item < reaches.size and reaches[item].start < k < reaches[item].end
    :trade(upper, lower) => upper < k <= lower < reaches.size
  }
}

spec fn are_changes(found: [Change?], reaches: [Stretch]) -> Bool {
  every index, own in found {
    if own is some(change) { change.is_within(index + 1, reaches) }
  }
}
