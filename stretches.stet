// Names the runs of positions in an order.
//
// A Stretch is just the positions, such as those of a block or a group. A Region is what a caller
// is told about a tangle, or about a contested part of one: its stretch, and its gap.

// The positions `start..end` of an order.
pub data Stretch { start: Size, end: Size } where start <= end

pub fn Stretch.size(self) -> Size { @end - @start }

pub fn Stretch.has(self, position: Size) -> Bool { @start <= position < @end }

// The positions `start..end` of a tangle, or of a contested part of one. Rearranging the items that
// are there can lower the disagreement by at most `gap`.
pub data Region { start: Size, end: Size, gap: Int }

internal fn Region.stretch(self) -> Stretch {
  proved require @start <= @end

  Stretch { start: @start, end: @end }
}

// The claims are written in terms of these definitions.

// Whether each region ends by the start of the next, and by `end`.
pub spec fn are_separate(regions: [Region], end: Int) -> Bool {
  (every region in regions { region.start <= region.end <= end })
    and every i in 1..regions.size { regions[i - 1].end <= regions[i].start }
}

// Whether each region has some items and a gap, and ends by the start of the next and by `end`.
pub spec fn are_in_order(regions: [Region], end: Int) -> Bool {
  (every region in regions { region.start < region.end <= end and region.gap > 0 })
    and every i in 1..regions.size { regions[i - 1].end <= regions[i].start }
}

pub spec fn total_gap(regions: [Region]) -> Int {
  claim if (every region in regions { region.gap >= 0 }) { result >= 0 }

  regions.sum(region => region.gap)
}
