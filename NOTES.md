# Notes

## Rules that must always hold
1. Every item that anyone ranked is in the consensus exactly once, and nothing else is.
2. The disagreement total, and each contributor's distance, are exactly what I'd get by counting the reversed pairs myself.
3. No order disagrees less than the lower bound, so a result that's called optimal can't be beaten.
4. An item that a majority prefers to every other comes first, however large the tangles below it.
5. Leaving an item out of my ranking counts neither for it nor against it.
6. If every tangle is small, I get an optimal order.
7. An order can only beat the consensus by rearranging a contested region, and by no more than that region's gap.
8. Adding, moving or removing a ranking with no say never changes the order of the items that were compared, or any total, bound or region, unless the input is refused.
9. An item that nobody with a say compared comes after every item that somebody did.
10. No best order ever contradicts a firm verdict, or puts an item outside its range.
11. For every open verdict, the order that I'm given has each item once and a different top k, and scores no worse than the consensus.
12. A ranking with no say changes no verdict, group or range.
13. At most one ranking is set aside, and I'm told which. With the option off, none is.
14. Apart from telling me that, the result is exactly what I'd get with the option off and that ranking's weight at 0. So in the rules above, it has weight 0 and no say.
15. A ranking with no say is never named as set aside, and never changes which one is.
16. A program that imports the package can be proved and released, and can repeat its proofs, with no edit to it and no check turned off. README.md has to name any kind of item for which that fails.

## Other rules
- A majority is counted among the rankings that have both items, so it needn't be half of all the weight. An item that was never compared with some other isn't preferred to it.
- Ties are allowed, and express no opinion, so neither order of a tied pair costs anything.
- A region is contested when a better order hasn't been ruled out there. A tangle that's been solved exactly isn't contested, even if several orders of it are equally good.
- Among equally good orders, first mention decides, but only a mention by a ranking with a say. An item in a tie is mentioned there, but doesn't meet the items that it's tied with. First mention can also change how good a large tangle's order and bound are. Two neighbors in the consensus may never have been compared.
- There's no limit on a ranking's length. README.md has to give the time and memory that long ones take.
- With many voters and few items, `assess`, setting aside, or both together take at most one and a half times the memory of a plain `find`, beyond the rankings themselves.
- `effort` doesn't limit the final moves, so no move of a single item ever improves the consensus, even with an effort of 0.
- The bound may be weak on a huge, sparse tangle, so long as README.md says so.
- A verdict may be unknown only inside a group that has an item of a large tangle. Whatever the tangles, the top k is firm if a majority prefers each of its items to each item below, and open if moving one item changes it at no cost.
- A range stays inside its item's group, and leaves room for each item that's above or below it by a chain of majorities with no link inside a tangle.
- A range is marked exact just when its group has no item of a tangle, or has no more items than the exact limit. Any other range isn't marked, even if best orders do reach both of its ends.
- No rankings, or only empty ones, give an empty order, which is optimal.
- A weight or an option outside its range is the caller's mistake, and panics. `Weight.of(n)` tests a number from outside.
