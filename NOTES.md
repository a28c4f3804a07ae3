# Notes

## Open questions about the spec
- **A majority of whom?** Since leaving an item out expresses no opinion, a majority for a over b is taken to be more weight for a than for b among the rankings that have both. It needn't be half of all the weight. An item that was never compared with some other isn't "preferred to every other", so it isn't promised first place.
- **May a ranking have ties?** The spec doesn't say. It may, and a tie expresses no opinion about that pair, so neither order of the two costs anything.
- **What is a contested region?** It's taken to be a stretch of the consensus where a better order hasn't been ruled out. A tangle that's been solved exactly isn't contested, even if several orders of it are equally good.

## Rules that must always hold
1. Every item that anyone ranked is in the consensus exactly once, and nothing else is.
2. The disagreement total, and each contributor's distance, are exactly what I'd get by counting the reversed pairs myself.
3. No order disagrees less than the lower bound, so a result that's called optimal can't be beaten.
4. An item that a majority prefers to every other comes first, however large the tangles below it.
5. Leaving an item out of my ranking counts neither for it nor against it.
6. If every tangle is small, I get an optimal order.
7. An order can only beat the consensus by rearranging a contested region, and by no more than that region's gap.

## Other rules
- Among equally good orders, which one is returned can depend on the order in which items are first mentioned. Two neighbors in the consensus may never have been compared.
- A ranking with weight 0 has no say, but its items are placed and its distance is measured.
- No rankings, or only empty ones, give an empty order, which is optimal.
- Even with an effort of 0, no move of a single item improves the consensus.
- A weight or an option outside its range is the caller's mistake, and panics. `Weight.of(n)` tests a number from outside.
