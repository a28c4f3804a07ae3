# consensus
Several judges, voters or tools have each ranked some of the same items, and they don't agree. This package finds one overall order that goes against as few of their preferences as it can, which is known as a Kemeny consensus. It can also tell you which places are firm, and set aside one ranking that goes against the rest.

## Getting a consensus
Add the package to a Stet program with `stet add PATH_TO_THIS_FOLDER local/consensus`. Then give `find` the rankings, each with its best item first.

```stet
import local/consensus { Ranking }

fn main() {
  found = consensus.find([
    Ranking<Text>.of(["apple", "cherry", "pecan"], weight: 3),
    Ranking<Text>.of(["pecan", "lemon"], weight: 2),
    Ranking<Text>.of_tiers([["lemon", "plum"], ["cherry"]]),  // Lemon and plum are tied.
  ])

  Console.print(found.order.join(", "))  // apple, plum, cherry, pecan, lemon
  Console.print("{found.disagreement}, optimal: {found.is_optimal()}")  // 1, optimal: true
  Console.print("{found.distances.map(distance => distance.reversed_pairs)}")  // [0, 0, 1]
}
```

A ranking can leave items out or tie them, and it then says nothing about those pairs. Its weight is how many times it counts. An order's **disagreement** is the total weight of the preferences that it reverses. Here the order reverses one, which is the third judge's for lemon over cherry.

Majorities can go in circles, as when cherry beats pecan, pecan beats lemon and lemon beats cherry. Such items form a **tangle**. By default, a tangle of up to 20 items is solved exactly. For a larger one, you get the best order that a search found, a lower bound on the disagreement, and the **contested** regions where a better order may exist. So check `is_optimal()` before you call an order the best.

demo/main.stet is a longer example.

## What's proved, and what's only tested
Stet's prover has checked these for all rankings and options:
- The consensus has every ranked item exactly once, and nothing else.
- The disagreement, and each ranking's distance from the order, are exact.
- No order disagrees less than the lower bound, so a result that's called optimal can't be beaten.
- If every tangle that's reported is small enough to solve exactly, the result is optimal.
- An item that a majority prefers to every other comes first.
- Leaving an item out of a ranking counts neither for it nor against it.
- Setting aside picks just the ranking that its rule names, and gives the result that weight 0 would.

These are only tested:
- The answers about which places are firm are right.
- The tangles are no larger than they need be.
- A large tangle usually gets a good order and bound. Sometimes it doesn't, as [Limits](#limits) explains.
- The calls are quick, and don't take too much memory.

[The proofs and tests in full](#the-proofs-and-tests-in-full) has the rest, and says what the proofs rest on.

## Rankings, results and options
An item can be of any type that can be a Map's key. If you have ranks as numbers, build a `Ranking { entries, weight }` from `Entry { item, rank }`, where a lower rank is better. A weight is a whole number from 0 up, and `Weight.of(n)` tests a number from outside.

A ranking prefers a to b only if it has both and ranks a better. A **majority** is counted among the rankings that have both items, so it needn't be half of all the weight. An item isn't preferred to one that it was never compared with.

A ranking **has a say** if its weight is above 0 and it ranks some item above another. The **compared** items are those that such a ranking names. They come first, and the other items follow in order of first mention. A ranking with no say is still checked and measured, so you can give a trainee judge weight 0.

`find(rankings, options)` returns these:
- `order` has every ranked item, best first. Two neighbors in it may never have been compared.
- `disagreement` is the order's total, and no order has a smaller one than `lower_bound`.
- `is_optimal()` says whether those two are equal. If they aren't, the order may still be a best one.
- `distances` gives each ranking's `ranked_pairs`, its `reversed_pairs`, their weighted `cost`, and the `fraction()` that's reversed.
- `tangles` has a region of the order for each tangle, whether or not it was solved.
- `contested` has the parts of those where a better order isn't ruled out. Another order can only gain by rearranging such a region, and by no more than its `gap`. A tangle that was solved exactly isn't contested, even if several orders of it are equally good.
- `items_in(region)` gives the items of either kind of region.
- `set_aside` is the position of the ranking that was set aside, counted from 0, or none.

`Options` has three fields:
- `exact_limit` is the size of the largest tangle to solve exactly, and a tangle over it is called **large**. The default is 20. Each item more doubles the time and memory, and the most is 30, which takes 40 s and 8 GiB.
- `effort` is how many passes to spend on a large tangle's order, and up to as many again on its bound. The default is 100. Whatever the effort, single items are also moved until no move helps.
- `set_aside_outlier` turns on [setting aside](#setting-aside-a-ranking). It's off by default.

`score(order, rankings)` gives the disagreement and distances of an order of your own.

Each call fails if a ranking names an item twice, or if the weight of all the pairs in all the rankings, tied or not, doesn't fit in an Int. Of two such faults, it reports the earlier. After that, `score` fails if your order repeats an item or leaves one out, even an uncompared one. A weight, an option or a region that's out of range is the caller's mistake, and panics.

## Which places are firm
Several orders are often equally good, and `find` gives just one. Before you award a top three, call `assess`, which takes the same rankings and options.

```stet
import local/consensus { Ranking }

fn main() {
  assessed = consensus.assess([
    Ranking<Text>.of(["apple", "cherry", "pecan", "lemon"]),
    Ranking<Text>.of(["apple", "cherry", "lemon", "pecan"]),
  ])

  match assessed.verdict(3) {
    some(:firm) => Console.print("The top three earned it.")
    some(:open) => Console.print("Another top three is as good.")  // This is printed.
    some(:unknown) => Console.print("A tangle is too large to tell.")
    none => Console.print("Fewer than three were compared.")
  }

  if assessed.alternative(3) is some(order) {
    Console.print(order.join(", "))  // apple, cherry, lemon, pecan
  }

  if assessed.range("pecan") is some(range) {
    Console.print("{range.best} to {range.worst}")  // 3 to 4
  }
}
```

Only the compared items count here. A **best order** is an order of them with the least possible disagreement.
- `consensus` is what `find` returns.
- `verdict(k)` is `firm` if every best order begins with the same k items as the consensus, in whatever order. It's `open` if an order that disagrees no more than the consensus begins with a different k, and `unknown` if neither has been shown. It's none unless k is from 1 to the number of compared items.
- `alternative(k)` gives such an order if the verdict is open. Each call builds a whole order, which ends with the uncompared items.
- `groups()` gives the compared items in order, cut into **groups** after each firm top k.
- `range(item)` gives a compared item's `best` and `worst` place, where the winner's is 1. Neither the consensus nor any best order puts the item outside them. If the range `is_exact`, best orders reach both.

A verdict can be unknown only inside a group that has an item of a large tangle. A top k that cuts a large tangle is never called firm, even if the consensus is optimal. But whatever the tangles, a top k is firm if a majority prefers each of its items to each item below, and open if moving one item changes it at no cost.

A range can be too wide only if its group has an item of a tangle, and more items than `exact_limit`. Just those ranges aren't marked exact. They still stay inside the group, and leave room for each item that's above or below by a chain of majorities with no link inside a tangle. A higher `exact_limit` settles more verdicts and ranges.

## Setting aside a ranking
Now and then a judge fills in the form backwards. `set_aside_outlier` deals with that, in both `find` and `assess`.

```stet
import local/consensus { Options, Ranking }

fn main() {
  rankings = [
    Ranking<Text>.of(["b", "a", "c", "d"]),
    Ranking<Text>.of(["a", "b", "c", "d"]),
    Ranking<Text>.of(["a", "b", "c", "d"]),
    Ranking<Text>.of(["d", "c", "b", "a"]),
  ]

  found = consensus.find(rankings, Options { set_aside_outlier: true })
  Console.print(found.order.join(", "))  // a, b, c, d. With the option off, b is first.
  if found.set_aside is some(index) { Console.print("Set aside: {index}") }  // Set aside: 3
}
```

Each ranking with a say is measured against the consensus that you'd get with the option off. Its **share** is its reversed pairs divided by its ranked pairs, whatever its weight, and shares are compared exactly. The ranking with the largest share is set aside, unless that share is a half or less, or two rankings have it, or fewer than three have a say. A ranking with no say takes no part in this.

At most one ranking is set aside. The rest of the result is what you'd get with the option off and that ranking's weight at 0. So its distance is from the new consensus and costs 0, and an item that only it compared goes to the end and has no range.

The same inputs are refused as with the option off, by the weights that you gave. `score` sets nothing aside, so give that ranking weight 0 before you compare a score with the consensus's disagreement.

## Limits
**A large tangle is searched, and may not be solved.**
- Just over `exact_limit`, the winner may be wrong or every place unknown, so it pays to raise the limit. One light upset in a chain of 21 items leaves the tops 1 to 20 unknown, and a limit of 21 makes them all firm.
- On a huge tangle in which few pairs were compared, the bound is weak, and nearly all of the tangle is reported as contested. The order can be poor too. One grid of matches gave a disagreement of 200 when it was listed in order, and about 1,230 when it was shuffled.
- The order in which you list the rankings can change any large tangle's order and bound.
- More `effort` can give a worse order or bound, and it does little for a huge, sparse tangle. It does help if the search for the bound ran out of passes, as it can when one item has met thousands of others.

**Setting aside is a guess,** so look at the ranking that it names before you rely on the result.
- Where several orders are equally good, the order of the forms can decide who goes, and so which places are called firm. [a, b], [b, c] and [c, a] are a dead heat, yet the last is set aside, and a is firmly first. Listed as [b, c], [c, a] and [a, b], they put b firmly first.
- A backwards form that outweighs the rest gets an honest judge set aside. Of [a, b, c, d], [b, a, c, d], and [d, c, b, a] with weight 3, the first goes.
- A very short ranking can go in a backwards form's place. Add [d, c] to the example above, and that pair is set aside, while the backwards form counts.
- Where each judge sees few items, a backwards form may be missed, or an honest one set aside.

**Long rankings are costly,** though there's no limit on their length.
- A ranking takes time for its entries and for the pairs that it ranks, and none for those that it ties or leaves out. So k items with no ties take k² time, and a top five with the rest tied takes about 5k.
- Each pair that has a majority takes about 50 bytes, even if everyone agrees. Complete rankings of 30,000 items would need about 24 GB.
- A long ranking with no say still takes time for its pairs. One of 300,000 items takes nearly two minutes, just for its distance.

## Time and memory
These were measured on one core with the default options, and a time can vary twofold between runs. The memory is the whole program's peak with `assess`. The gap is how far the lower bound is below the disagreement.

| Items | Rankings | `find` | `assess` | Memory | Gap |
|-|-|-|-|-|-|
| 20 | 9 complete, at random | 0.02 s | 0.05 s | 10 MB | none |
| 1,000 | 9 complete, in near agreement | 0.1 s | 0.2 s | 25 MB | 0.01% |
| 1,000 | 9 complete, at random | 1.9 s | 2 s | 40 MB | 0.9% |
| 5,000 | 9 complete, with much noise | 43 s | 44 s | 1.2 GB | 0.7% |
| 10,000 | 2 complete, in near agreement | 3 s | 6 s | 2.8 GB | none |
| 3,000 | 500 of a top five, with the rest tied | 0.5 s | 0.9 s | 200 MB | none |
| 40,000 | 3 of a top three, with the rest tied | 0.05 s | 0.1 s | 35 MB | none |
| 50,000 | 5 of a top 20, with the rest tied | 0.4 s | 0.7 s | 240 MB | none |
| 1,000,000 | 5 of a top 20, with the rest tied | 10 s | 18 s | 4.5 GB | none |
| 100,000 | 100,000 of five similar items | 1 s | 2.5 s | 100 MB | 0.02% |
| 10,000 | 100,000 noisy matches of two | 1 s | 1 s | 30 MB | 63% |
| 100,001 | A chain of matches, and an item that met only its winner | 0.07 s | 0.4 s | 65 MB | none |
| 1,000,001 | The same | 0.6 s | 40 s | 0.5 GB | none |

`assess` usually takes about twice as long as `find`, and a few hundred bytes more for each item. Two things can cost much more. One huge group takes time for its items times its majorities, as the last row shows. And each group within `exact_limit` that mixes a tangle's items with others is solved like a tangle of the group's size, which takes up to 9 GiB for 30 items.

If a ranking is set aside, the consensus is found twice, which takes about twice as long and little more memory. It can take much longer if the rankings that remain are more tangled than before.

No call copies the rankings, apart from one that's set aside, but totaling them takes about 40 bytes for each entry. If 200,000 voters each rank 20 items, `find` takes 160 MB beyond the rankings themselves. `assess`, setting aside, or both together take up to 170 MB.

A program that imports the package proves its indexes, sums and loops again for its own type of item. Along with `stet add`, that takes about two minutes the first time. `stet prove deps` repeats all of the package's proofs.

## The proofs and tests in full
A ranking that's set aside counts here as having weight 0, except in what's refused.

**These are proved of `find` and `score`,** besides the list near the top:
- The counts and costs from `score` are exact too.
- An item only has to beat the compared items to come first, and the uncompared items come after all of those.
- Each contested region lies inside a large tangle. Another order only gains by rearranging those regions, and by no more than their gaps, which add up to the disagreement less the lower bound.
- Adding, moving or removing rankings with no say doesn't change the order of the compared items, the disagreement, the lower bound, the tangles or the contested regions.
- A ranking with no say is never set aside, and doesn't change which ranking is, or whether one is. With the option off, none is.
- Rankings are refused exactly when one names an item twice, or the weights are too large. `score` also refuses exactly those orders that repeat an item or leave out a ranked one.

**These are proved of `assess`:**
- It refuses the same rankings as `find`, and gives the same consensus.
- There's a verdict for each k from 1 to the number of compared items, and for no other.
- There's an alternative just when the verdict is open. It has each item once and a different top k, and ends with the same uncompared items.
- Rankings with no say change no verdict, group or range, and setting a ranking aside gives the same ones as weight 0 would.

It's also proved that no index in the package is out of range, no total overflows, and every loop ends. The proofs take the claims of Stet's own libraries as given, and cover calls that return. They're checked here with Int or Text as the item, and not for every type.

**Two things are checked on every call,** which panics if one fails:
- `find` checks how the `graph` library has split the items into blocks. No majority may lead from a later block to an earlier one, and each item of a tangle has to be beaten inside it.
- `assess` checks that the consensus has each item of a small tangle between the earliest and latest positions that were found for it. The proofs about alternatives need that.

The search has four more panics, for an item that has nowhere to go. That none of these six is reached is only tested. A call can also panic by running out of memory, or by passing the size limits of a Map or of `graph`.

**These are only tested,** mostly against a slow, plain model:
- No best order contradicts a firm verdict or a range, best orders reach the ends of an exact range, and an alternative scores no worse. That's tried against every best order of up to nine items. So is where the groups are cut, and when a verdict can be unknown or a range too wide.
- Just the compared items have a range.
- The tangles are exactly the sets of items whose majorities go in circles, and each has its own regions' gap.
- No move of one item improves a large tangle's order, the search helps, and the table's gaps of 0.01%, 0.9%, 0.02% and 63% stay about that size.
- Tied pairs take no time, and a long, narrow tangle takes time in proportion to its length. No limit on the number of moves is proved.
- On several large inputs, `assess` takes at most 30 times as long as `find`, and setting aside at most six times. With 200,000 voters, no call takes over 225 MB.
- First mention chooses among equally good orders, and orders the uncompared items.
- The default options, the entry or position that an error names, `fraction()` and `items_in` are as described.
- An importer can be proved and released with Int, Text, Bool, u8, a list of bytes, a tuple, a record or a variant as its item. No type is known to fail.

## For maintainers
NOTES.md has the rules that must always hold. consensus.stet has the public calls and their promises, and theorems.stet has the promises that compare two calls. finding.stet does the work behind them, in these steps:
1. It checks the rankings (input.stet) and totals a margin for each pair (majorities.stet), skipping large ties (crowds.stet).
2. It orders the compared items (arrangement.stet and solver.stet), by splitting them into independent blocks (blocks.stet). A **block** is a tangle, or an item that's in none.
3. It solves a small block over its subsets (exact.stet). It improves a large one by moving items, with simulated annealing (moves.stet, which uses queue.stet, lines.stet and linked_lines.stet), and bounds it by sharing the margins among circles (bound.stet).
4. It counts the total afresh from the rankings (scoring.stet), whose distances show which to set aside (outlier.stet).
5. For `assess` (firmness.stet), it sets the majorities out along the consensus (lineup.stet), and finds how far each item can go at no cost (leeway.stet). That gives the verdicts (verdicts.stet), and each group gets its ranges from its subsets or its chains (ranges.stet and descent.stet).

stretches.stet names the runs of positions in an order. The terms and lemmas of the proofs are in places.stet, sums.stet and proofs/.

| Where | What's there |
|-|-|
| NAME.tests | These test the module beside them. |
| tests/ | These test the public calls. A file that ends in `_rules` uses generated inputs throughout. |
| tests/helpers/ | This has the slow model, the generators of input and other shared helpers, and no tests. |
| test/ | These scripts measure the built package's time and memory. `stet test --scripts` runs them. |
| slow/import.sh | This releases the examples above, and programs that make every call, from outside the package. |

The gate is `stet prove --thorough`, and then `stet test --thorough --scripts`.

**The gate doesn't check importing.** Run slow/import.sh, which takes about seven minutes, after any change to generic code or its proofs, including `stet prove --prune`. An importer proves the generic code again for its own items, which has two effects:
- Its release refuses a guard in generic code whose proof rests on claims. Those guards go through guards.stet.
- It needs some proof steps that the gate doesn't. Each has a comment that begins "An importer's proof needs this step", and it's the comment that keeps pruning from removing it.
