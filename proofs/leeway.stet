// The terms behind the claim that a shift keeps each item once.

part of leeway

pub spec fn Shift.fits(self, item_count: Int) -> Bool {
  places.is_order(@rearranged, @rearranged.size)
    and @start + @rearranged.size <= item_count
    and @item < item_count
    and @to < item_count
}

// Whether this could be the leeway of an item among so many.
pub spec fn Leeway.fits(self, item: Int, item_count: Int) -> Bool {
  @up.fits(item_count)
    and @down.fits(item_count)
    and @up.item == item
    and @down.item == item
    and @up.to <= item <= @down.to
    and @possible.start <= item < @possible.end <= item_count
}

pub spec fn all_fit(leeways: [Leeway]) -> Bool {
  every item, own in leeways { own.fits(item, leeways.size) }
}
