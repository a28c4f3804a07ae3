# Notes

## Rules that must always hold
1. Every item that anyone ranked is in the consensus exactly once, and nothing else is.
2. The disagreement total, and each contributor's distance, are exactly what I'd get by counting the reversed pairs myself. So leaving an item out of my ranking counts neither for it nor against it.
3. No order disagrees less than the lower bound, so a result that's called optimal can't be beaten. An order can only beat the consensus by rearranging a contested region, and by no more than that region's gap.
4. If every tangle is small, I get an optimal order.
5. An item that a majority prefers to every other comes first, however large the tangles below it.
6. An item that nobody with a say compared comes after every item that somebody did.
7. Adding, moving or removing a ranking with no say never changes the order of the compared items, any total, bound, region, verdict, group or range, or which ranking is set aside, unless the input is refused. Nor is it ever named as set aside.
8. No best order ever contradicts a firm verdict, or puts an item outside its range.
9. For every open verdict, the order that I'm given has each item once and a different top k, and scores no worse than the consensus.
10. At most one ranking is set aside, and only with the option on. I'm told which, and the rest of the result is exactly what I'd get with the option off and that ranking's weight at 0. So in the rules above, it has weight 0 and no say.
11. A program that imports the package can be proved and released, and can repeat its proofs, with no edit to it and no check turned off. README.md has to name any kind of item for which that fails.

## Other rules
- Among equally good orders, first mention decides, but only a mention by a ranking with a say. An item in a tie is mentioned there, but doesn't meet the items that it's tied with.
- With many voters and few items, `assess`, setting aside, or both together take at most one and a half times the memory of a plain `find`, beyond the rankings themselves.
- No rankings, or only empty ones, give an empty order, which is optimal.
