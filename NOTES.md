# Notes

## Open questions about the spec
- **A majority of whom?** Since leaving an item out expresses no opinion, a majority for a over b is taken to be more weight for a than for b among the rankings that have both. It needn't be half of all the weight. An item that was never compared with some other isn't "preferred to every other", so it isn't promised first place.
- **May a ranking have ties?** The spec doesn't say. It may, and a tie expresses no opinion about that pair, so neither order of the two costs anything.
- **What is a contested region?** It's taken to be a stretch of the consensus where a better order hasn't been ruled out. A tangle that's been solved exactly isn't contested, even if several orders of it are equally good.
- **How long may a ranking be?** The spec gives no size. Three rankings of 40,000 items take 20 s even if all but three items in each are tied, and complete rankings of 30,000 items would need about 24 GB. Nothing refuses them. The alternatives are to skip tied pairs and not store the pairs between blocks, or to fail above a limit.
- **Should `effort` limit all the work on a large tangle?** It doesn't: items are moved until no single move helps, however many moves that takes. A limit would give up that rule.

## Rules that must always hold
1. Every item that anyone ranked is in the consensus exactly once, and nothing else is.
2. The disagreement total, and each contributor's distance, are exactly what I'd get by counting the reversed pairs myself.
3. No order disagrees less than the lower bound, so a result that's called optimal can't be beaten.
4. An item that a majority prefers to every other comes first, however large the tangles below it.
5. Leaving an item out of my ranking counts neither for it nor against it.
6. If every tangle is small, I get an optimal order.
7. An order can only beat the consensus by rearranging a contested region, and by no more than that region's gap.
8. Adding, moving or removing a ranking with no say never changes the order of the items that were compared, or any total, bound or region, unless the input is refused.
9. An item that nobody with a say compared comes after every item that somebody did.

## Other rules
- Among equally good orders, first mention decides, but only a mention by a ranking with a say. It can also change how good a large tangle's order and bound are. Two neighbors in the consensus may never have been compared.
- No rankings, or only empty ones, give an empty order, which is optimal.
- Even with an effort of 0, no move of a single item improves the consensus.
- A weight or an option outside its range is the caller's mistake, and panics. `Weight.of(n)` tests a number from outside.
