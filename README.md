# consensus
Finds an overall order that disagrees least with many weighted, partial rankings (a Kemeny consensus). It solves small tangles of circular preferences exactly. For larger ones it gives a good order, a lower bound, and the regions where a better order may still exist. It can also say which places are firm, and which could as well have gone to another item, and set aside one ranking that goes against the panel.

Add it to a Stet program with `stet add PATH_TO_THIS_FOLDER local/consensus`.

```stet
import local/consensus { Ranking }

fn main() {
  found = consensus.find([
    Ranking<Text>.of(["apple", "cherry", "pecan"], weight: 3),
    Ranking<Text>.of(["pecan", "lemon"], weight: 2),
    Ranking<Text>.of_tiers([["lemon", "plum"], ["cherry"]]),  // Lemon and plum are tied.
  ])

  Console.print(found.order.join(", "))  // apple, plum, cherry, pecan, lemon
  Console.print("{found.disagreement}, optimal: {found.is_optimal()}")  // 1, optimal: true
  Console.print("{found.distances.map(distance => distance.reversed_pairs)}")  // [0, 0, 1]
}
```

demo/main.stet is a longer example. An item can be of any type that can be a Map's key.

## What goes in and comes out
A ranking prefers a to b only if it has both and ranks a better. An order's **disagreement** adds up the weight of each such preference that it reverses. Weights are whole numbers from 0 up, and `Weight.of(n)` tests a number from outside. A majority is counted among the rankings that have both items, so it needn't be half of all the weight, and an item isn't preferred to one that it was never compared with. If you have ranks as numbers, build a `Ranking { entries, weight }` from `Entry { item, rank }`, where lower is better.

A ranking **has a say** if its weight is above 0 and it ranks some item above another. The consensus begins with exactly the order that those rankings would give by themselves, and has their totals, tangles and contested regions. The items that only the other rankings name follow, in order of first mention. A ranking with no say is still checked, and still gets its distance, so you can give a trainee judge weight 0.

`find(rankings, options)` returns:

| | |
|-|-|
| `order` | Every ranked item, best first. An item that a majority prefers to every other is first, and those that nobody with a say compared are last. |
| `disagreement` | The order's exact total. |
| `lower_bound` | No order has a smaller total. |
| `is_optimal()` | Whether those two are equal. If they aren't, the order may still be a best one. |
| `distances` | For each ranking, its `ranked_pairs`, `reversed_pairs`, weighted `cost` and `fraction()` reversed. |
| `tangles` | The stretches of the order whose majorities go in circles, solved or not. |
| `contested` | The parts of those where a better order isn't ruled out. Another order can only gain by rearranging such a region, and by no more than its `gap`. A tangle that's been solved exactly isn't contested, even if several orders of it are equally good. |
| `items_in(region)` | The items of a tangle or a contested region. |
| `set_aside` | The position of the ranking that was set aside, counted from 0, or none. |

Two neighbors in the order may never have been compared, and the order of the rankings can change how good a large tangle's order and bound are.

It fails if a ranking names an item twice, or if the weight of all the pairs in all the rankings, tied or not, doesn't fit in an Int.

| `Options` | Default | |
|-|-|-|
| `exact_limit` | 20 | Tangles of up to this many items are solved exactly. Each item more doubles the time and memory, and the most is 30, which takes 40 s and 8 GiB. |
| `effort` | 100 | How many passes to spend on annealing a larger tangle, and up to as many again on its bound. Whatever the effort, single items are also moved until no move helps. |
| `set_aside_outlier` | false | Whether to set aside the one ranking that goes against the panel, by the rule below. |

`score(order, rankings)` gives the disagreement and distances of an order of your own.

## Which places are firm
Several orders are often equally good, and `find` just gives one. Before you award a top three, call `assess`, which takes the same rankings and options and refuses the same inputs.

```stet
assessed = consensus.assess([
  Ranking<Text>.of(["apple", "cherry", "pecan", "lemon"]),
  Ranking<Text>.of(["apple", "cherry", "lemon", "pecan"]),
])

match assessed.verdict(3) {
  some(:firm) => Console.print("The top three earned it.")
  some(:open) => Console.print("Another top three is as good.")  // This is printed.
  some(:unknown) => Console.print("A tangle is too large to tell.")
  none => Console.print("Fewer than three were compared.")
}

if assessed.alternative(3) is some(order) {
  Console.print(order.join(", "))  // apple, cherry, lemon, pecan
}

if assessed.range("pecan") is some(range) {
  Console.print("{range.best} to {range.worst}")  // 3 to 4
}
```

Only the **compared** items count, which are those that a ranking with a say names. A **best order** is an order of them with the least possible disagreement, and a tangle is **large** if it's over `exact_limit`.

| | |
|-|-|
| `consensus` | What `find` returns. |
| `verdict(k)` | `firm` if every best order begins with the same k items as the consensus, in whatever order. `open` if an order that disagrees no more than the consensus begins with a different k. `unknown` if neither has been shown. It's none unless k is from 1 to the number of compared items. |
| `alternative(k)` | Such an order, if the verdict is open. It ends with the uncompared items. Each call builds a whole order. |
| `groups()` | The compared items in the consensus's order, cut after each firm top k. |
| `range(item)` | A `best` and a `worst` place, where the winner's is 1. Neither the consensus nor any best order puts the item outside them. If it `is_exact`, best orders reach both. An uncompared item has none. |

**A verdict can be unknown** only inside a group that has an item of a large tangle. A top k that cuts a large tangle is never called firm, even if the consensus is optimal. But whatever the tangles, a top k is firm if a majority prefers each of its items to each item below, and open if moving one item changes it at no cost.

**A range can be too wide** only if its group has an item of a tangle, and more items than `exact_limit`. Just those ranges aren't marked exact. They still stay inside the group, and leave room for each item that's above or below by a chain of majorities with no link inside a tangle. A higher `exact_limit` settles more verdicts and ranges.

| Items | Rankings | `find` | `assess` | Its memory |
|-|-|-|-|-|
| 1,000 | 9 complete, in near agreement | 0.07 s | 0.1 s | 25 MB |
| 1,000 | 9 complete, at random | 1.1 s | 1.2 s | 40 MB |
| 10,000 | 2 complete, in near agreement | 2.5 s | 3 s | 3 GB |
| 40,000 | 3 of a top three, with the rest tied | 0.01 s | 0.02 s | 20 MB |
| 1,000,000 | 5 of a top 20, with the rest tied | 7 s | 15 s | 4.5 GB |
| 100,001 | A chain of matches, and an item that met only its winner | 0.03 s | 0.2 s | 65 MB |
| 1,000,001 | The same | 0.6 s | 17 s | 0.5 GB |

So it usually takes about twice as long as `find`, and a few hundred bytes more for each item. Two things can cost more. Counting the chains in one huge group takes time for its items times its majorities, as the last row shows. And a group within `exact_limit` that mixes a tangle's items with others is solved like a tangle of the group's size, which takes 0.03 s for 20 items, and doubles with each item more, up to 9 GiB for 30.

## Setting aside a ranking that goes against the panel
Now and then a judge fills in the form backwards. `set_aside_outlier` deals with that, in both `find` and `assess`.

```stet
found = consensus.find([
  Ranking<Text>.of(["b", "a", "c", "d"]),
  Ranking<Text>.of(["a", "b", "c", "d"]),
  Ranking<Text>.of(["a", "b", "c", "d"]),
  Ranking<Text>.of(["d", "c", "b", "a"]),
], consensus.Options { set_aside_outlier: true })

Console.print(found.order.join(", "))  // a, b, c, d. With the option off, b is first.
if found.set_aside is some(index) { Console.print("Set aside: {index}") }  // Set aside: 3
```

Each ranking with a say is measured against the consensus that you'd get with the option off. Its **share** is its reversed pairs divided by its ranked pairs, whatever its weight. Shares are compared exactly. The ranking with the largest share is set aside, unless:
- that share is a half or less, or
- two or more rankings have it, or
- fewer than three rankings have a say.

**Only rankings with a say take part.** One with no say, such as a trainee's with weight 0, is never set aside or named, never ties for the largest share, and doesn't count toward the three. It still gets its distance.

**The rule is a guess,** so look at the ranking that it names before you rely on the result.
- Where several orders are equally good, the order of the forms can decide who goes, and so which places are then called firm. [a, b], [b, c] and [c, a] are a dead heat, yet the last is set aside, and a is firmly first. Listed as [b, c], [c, a] and [a, b], they put b firmly first.
- A backwards form that outweighs the rest gets an honest judge set aside. Of [a, b, c, d], [b, a, c, d], and [d, c, b, a] with weight 3, the first goes.
- A very short ranking can go in a backwards form's place. Add [d, c] to the example above, and that pair is set aside, while the backwards form counts.
- Where each judge sees few items, a backwards form may be missed, or an honest one set aside.

At most one ranking is set aside, however far another is from the new consensus. Apart from `set_aside`, the whole result is what you'd get with the option off and that ranking's weight at 0. So its distance is from the new consensus and costs 0, and an item that only it compared goes to the end and has no range.

The same inputs are refused as with the option off, by the weights that you gave. `score` sets nothing aside, so give that ranking weight 0 before you compare a score with the consensus's disagreement.

If a ranking is set aside, the consensus is found twice, which takes about twice as long and little more memory. Ten complete rankings of 1,000 items, with much noise, take 2.1 s in place of 1.1 s. It can take longer if the rankings that remain are more tangled than they were with the outlier.

## How it works, and how fast
It totals a margin for each pair (majorities.stet), skipping large ties (crowds.stet), and splits the items into independent blocks (blocks.stet). A small block is solved over its subsets (exact.stet). A large one is improved by moving items, with simulated annealing (moves.stet), and bounded by sharing the margins among circles (bound.stet). The total is then counted afresh from the rankings (scoring.stet), and their distances show which to set aside (outlier.stet). `assess` sets the majorities out along the consensus (lineup.stet), and finds how far each item can go at no cost (leeway.stet). That gives the verdicts (verdicts.stet), and each group then gets its ranges from its subsets or its chains (ranges.stet and descent.stet). The terms and lemmas of the proofs are in places.stet, sums.stet and proofs/, and guards.stet has the guards that an importer's release would refuse in generic code.

A ranking takes time for its entries and for the pairs that it ranks, and none for the pairs that it ties or leaves out. So k items with no ties take k² time, and a top five with the rest tied takes about 5k. There's no limit on a ranking's length, but each pair that has a majority takes about 50 bytes. Two complete rankings of 10,000 items take 6 s and 2.7 GB even if they agree, and 30,000 items would need about 24 GB. These times are on one core, with the default options:

| Items | Rankings | Time | Gap to the bound |
|-|-|-|-|
| 20 | 9 complete, at random | 0.02 s | none |
| 1,000 | 9 complete, in near agreement | 0.1 s | 0.01% |
| 1,000 | 9 complete, at random | 1.3 s | 0.9% |
| 5,000 | 9 complete, in one tangle | 28 s, and 1.2 GB | 0.1% |
| 3,000 | 500 of a top five, with the rest tied | 0.5 s | none |
| 50,000 | 5 of a top 20, with the rest tied | 0.5 s | none |
| 1,000,000 | 5 of a top 20, with the rest tied | 7 s, and 4.5 GB | none |
| 100,000 | 100,000 of five similar items | 0.8 s | 0.02% |
| 10,000 | 100,000 noisy matches of two | 0.8 s | 63% |

As the last row shows, the bound is weak for one huge tangle in which few pairs were compared, and nearly all of it is then reported as contested. More `effort` does little there. It does help if the search for the bound ran out of passes, as it can when one item has met thousands of others.

No call copies the rankings, apart from one that's set aside, but totaling them takes about 40 bytes for each entry. If 200,000 voters each rank 20 items, `find` takes 160 MB beyond the rankings themselves. `assess`, setting aside, or both together take up to 170 MB.

## What's proved
These are claims on `find` and `score` themselves (consensus.stet), for all rankings and options. A ranking that's set aside counts in them as having weight 0, except in what's refused.
- The consensus has every ranked item exactly once, and nothing else.
- The disagreement and each distance's counts and cost are exact, from both `find` and `score`.
- No order disagrees less than the lower bound, so a result that's called optimal can't be beaten.
- An item that a majority prefers to every other comes first. It only has to beat the items that were compared.
- An item that nobody with a say compared comes after every item that somebody did.
- Adding, moving or removing rankings with no say doesn't change the order of the compared items, the disagreement, the lower bound, the tangles or the contested regions.
- If every reported tangle is within `exact_limit`, the result is optimal. Each contested region lies inside a tangle that's over the limit.
- Another order only gains by rearranging contested regions, and by no more than their gaps. The gaps add up to the disagreement less the lower bound.
- Rankings are refused exactly when one names an item twice, or the weights are too large. `score` also refuses exactly those orders that repeat an item or leave out a ranked one.

Less is proved of `assess`. **That its verdicts and ranges are right, and that an alternative scores no worse, is only tested.** These are proved:
- It refuses the same rankings as `find`, and gives the same consensus.
- There's a verdict for each k from 1 to the number of compared items, and for no other.
- There's an alternative just when the verdict is open. It has each item once and a different top k, and ends with the same uncompared items.
- Rankings with no say change no verdict, group or range.

These are proved of setting a ranking aside, in both calls:
- With the option on, `set_aside` is exactly the ranking that the rule above picks, or none if it picks none. With it off, it's none.
- The rest of the result is identical to that of a call with the option off and that ranking's weight at 0.
- A ranking with no say is never set aside, and doesn't change which ranking is, or whether one is.

These are proved too:
- If a ranking leaves an item out, its distance from an order is the same wherever that item goes (scoring.stet).
- No index in the package is out of range, no total overflows, and every loop ends.

The proofs take the claims of Stet's own libraries as given, and cover calls that return. They're checked here with Int or Text as the item, and not for every type.

**A program that imports the package can be proved and released.** It proves the part about indexes, overflow and loops again for its own type of item, which along with `stet add` takes about two minutes the first time. Its `stet prove deps` repeats all of the package's own proofs. That these pass is tested: slow/import.sh releases this page's three examples, runs `stet prove deps`, and proves and releases a program that makes every call. It does that with Int, Text, Bool, u8, a list of bytes, a tuple, a record and a variant as the item, and no type is known to fail. The script takes about seven minutes, so the gate leaves it out. Run it after any change to generic code or its proofs.

**Checked on every call.** The proofs rest on two checks, which panic if they fail:
- `find` checks the blocks that it gets from the `graph` library: no majority leads from a later block to an earlier one, and each item of a tangle is beaten inside it.
- `assess` checks that the consensus has each item of a small tangle between the earliest and latest positions that were found for it (leeway.stet). The proofs about alternatives need that.

There are also four panics in lines.stet and linked_lines.stet, for an item that has nowhere to go. That none of these six is reached is only tested. A call can also panic by running out of memory, by passing the size limits of a Map or of `graph`, or on a weight, an option or a region that's out of range.

**Only tested,** mostly against plain models (tests/helpers/model.tests):
- that no best order contradicts a firm verdict or a range, that best orders reach the ends of an exact range, and that an alternative scores no worse. tests/assess_rules.tests checks those against every best order of up to nine items, along with where the groups are cut, and all that's said above about when a verdict can be unknown or a range too wide
- that just the compared items have a range, and that `assess` is quick on 1,000 items, on the top three and on the shorter chain (test/time_assess.stet)
- that the tangles are exactly the groups whose majorities go in circles, and so no larger than they need be, and that each has its own regions' gap
- how good a large tangle's order and bound are: that no move of one item improves the order, that annealing helps, and the gaps in the table above, apart from the row of 5,000 and those with ties
- that a long, narrow tangle takes time in proportion to its length (test/time_chains.stet). No limit on the number of moves is proved
- that setting a ranking aside doesn't take much more than twice as long (test/time_set_aside.stet, which allows six times)
- the memory that each call takes with 200,000 voters (test/peak_memory.stet, which allows 225 MB)
- that tied pairs take no time (test/time_ties.stet)
- which of the equally good orders is chosen, and that the uncompared items are in order of first mention
- the default options, which entry or position an error names, `fraction()` and `items_in`
