# Notes

## Open question about the spec
- **May the choice among equally good orders change, so that ties never cost time?** That choice looks at the first ranking that has both items of a pair, even in a tie, and finding it is slow on some contrived inputs (README.md has one). The choice is kept. Ignoring tied meetings would remove that cost and meetings.stet, and would give another equally good order for some rankings with ties.

## Rules that must always hold
1. Every item that anyone ranked is in the consensus exactly once, and nothing else is.
2. The disagreement total, and each contributor's distance, are exactly what I'd get by counting the reversed pairs myself.
3. No order disagrees less than the lower bound, so a result that's called optimal can't be beaten.
4. An item that a majority prefers to every other comes first, however large the tangles below it.
5. Leaving an item out of my ranking counts neither for it nor against it.
6. If every tangle is small, I get an optimal order.
7. An order can only beat the consensus by rearranging a contested region, and by no more than that region's gap.
8. Adding, moving or removing a ranking with no say never changes the order of the items that were compared, or any total, bound or region, unless the input is refused.
9. An item that nobody with a say compared comes after every item that somebody did.

## Other rules
- A majority is counted among the rankings that have both items, so it needn't be half of all the weight. An item that was never compared with some other isn't preferred to it.
- Ties are allowed, and express no opinion, so neither order of a tied pair costs anything.
- A region is contested when a better order hasn't been ruled out there. A tangle that's been solved exactly isn't contested, even if several orders of it are equally good.
- Among equally good orders, first mention decides, but only a mention by a ranking with a say. That includes a mention in a tie. It can also change how good a large tangle's order and bound are. Two neighbors in the consensus may never have been compared.
- There's no limit on a ranking's length. README.md has to give the time and memory that long ones take.
- `effort` doesn't limit the final moves, so no move of a single item ever improves the consensus, even with an effort of 0.
- The bound may be weak on a huge, sparse tangle, so long as README.md says so.
- No rankings, or only empty ones, give an empty order, which is optimal.
- A weight or an option outside its range is the caller's mistake, and panics. `Weight.of(n)` tests a number from outside.
