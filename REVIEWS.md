# Reviews

## 2027-01-07, at fb1561b
No call gave a wrong answer or panicked. The bugs are all in importing the package, which the gate doesn't cover.

### Bugs, worst first
Each begins with a new program: run `stet new DIR tool`, empty its src/ and test/, and add this package by `stet add`, as README.md says.

**1. A program that calls `find` or `assess` can't be released.**
- Input: README.md's first example as src/main.stet, and then `stet release`.
- Right answer: a release. SPEC.md asks for "a package that other programs import", and a release is how they ship.
- What it did: "FAILED: 6 errors. Nothing was built." Each is `unproved`, and says "This is in package `local/consensus`. Its author needs to fix it." They're at consensus.stet:250, 283 and 302, input.stet:105, outlier.stet:22 and scoring.stet:63. Int items also get six errors, and a call of `assess` gets ten.
- The same program passes `stet check`, `stet build` and `stet prove`, and prints the right answer. The untouched starter, a program that only calls `score`, and demo/main.stet inside this package can all be released. The bug is older than the last ticket: 0ab6ebb gives four errors.

**2. An importer can't repeat the package's proofs.**
- Input: the same program, and `stet prove deps`, which `stet add` suggests.
- Right answer: it passes, since these are the claims that README.md calls proved.
- What it did: "local/consensus's claims can't all be proved here", with no proof found at consensus.stet:532.

**3. With Bool items, an importer's `stet prove` fails.**
- Input: a main that calls `consensus.assess([Ranking<Bool>.of([true, false])])`, as for a yes-or-no vote, and then `stet prove`.
- Right answer: it passes, since README.md says that an item can be of any type that can be a Map's key. It does pass for 13 other types, among them integers, Text, Char, arrays, lists, records and variants.
- What it did: "NOT READY: it compiles, but 2 claims aren't proved", at consensus.stet:210 and 219. With just `find`, `stet prove --thorough` fails at outlier.stet:14.

### For the owner to decide
These all follow README.md, but could hurt a user. In the first five, `set_aside_outlier` is on.
- **The order of the forms can pick a "firm" winner.** [a, b], [b, c], [c, a] is a dead heat. Yet the last is set aside, and a is first with every verdict firm. Listed as [b, c], [c, a], [a, b], it's b that's firmly first.
- **A heavy backwards form gets an honest judge set aside.** Of [a, b, c, d], [b, a, c, d], and [d, c, b, a] with weight 3, ranking 0 goes.
- **A ranking of one pair shields a backwards form.** Add [d, c] to [b, a, c, d], [a, b, c, d], [a, b, c, d] and [d, c, b, a]. The pair is set aside, the backwards form counts, and b is first in place of a.
- **A trainee doesn't shield one, though by the ticket's words it would.** Of [a, b, c], [a, b, c], [c, b, a], and [c, b, a] with weight 0, ranking 2 goes, despite the tied shares. This is NOTES.md's open question.
- **A trainee whom nobody contradicts can be named as the outlier.** Take [a, b] twice, and a ranking with weight 0 whose entries are x at rank 2 and then y at rank 1. `set_aside` is 2. With the same entries listed the other way round, it's none.
- **On a huge, sparse tangle the order can be poor, and README.md only warns of the bound.** On a 100 by 100 grid that wraps around, let each item beat the one to its right and the one below. With those matches in order, the disagreement is 200, which is optimal. Shuffled, it was 1,234, with a bound of 0.
- **A long ranking is slow even with no say.** One of 300,000 items with weight 0 takes 34 s, just for its distance.
- **`assess` can take thousands of times as long as `find`.** With 1,000 groups of 20 items, each of which has a circle of three, it took 28 s against 0.01 s.

### What was tried
- 138,000 drawn inputs of up to 13 items, against a separate model that finds every best order. They had ties, extreme ranks, weights from 0 to 2^50, and a mix of options. The totals, bounds, tangles, verdicts, alternatives, groups, ranges and the ranking set aside were all right, and setting aside matched giving weight 0. Another 5,000 inputs of up to 70 items passed the checks that need no best order.
- Weights at the limit and just over it, no rankings, and the largest and smallest k.
- Matches drawn from a known order with a few upsets. The consensus was never worse than that order.
- 26 large inputs of up to a million items, such as rings, hubs, ladders, a knockout, huge ties and 300,000 voters, and the largest effort. All but the two above took under 15 s a call.

## 2027-01-07, a second review, at 8e2d0d2
This looked where the first didn't. No call gave a wrong answer or panicked. The code hasn't changed, so the three bugs above are still open, and they matter more than this one.

### Bug
**4. With many voters, setting aside and `assess` take much more memory than README.md says.**
- Input: 20 Text items, "Proposal {i}: a new roof for the village hall" for i from 0 to 19. 200,000 voters rank them in that order, and one more ranks them backwards.
- Right answer: about the memory of a plain `find`. README.md says that setting aside takes "little more memory". It says that `assess` usually takes "a few hundred bytes more for each item", and neither of its two exceptions applies here.
- What it did: beyond the 330 MB of the input, `find` took 150 MB at its peak, `assess` took 500 MB, and `find` with `set_aside_outlier` took 820 MB. The totals were right.

### For the owner to decide
These all follow README.md, but could hurt a user.
- **Just over the exact limit, the winner can be one that no best order has first.** That happened in 7 of 400 drawn inputs of 22 to 24 items, with seven random judges or 90 random matches. In 39 the order wasn't a best one, and in 21 a top k was called open although all best orders share one top k. `is_optimal()` warns of this. With `exact_limit: 24`, such a panel is solved in 0.3 s.
- **One light upset can leave every place unknown.** Take [1, 2], [2, 3] and so on to [20, 21], each with weight 100, and [21, 1] with weight 1. The consensus is called optimal, and it's the only best order. Yet the tops 1 to 20 are unknown, and the winner's range is 1 to 21. With `exact_limit: 21`, all are firm.
- **More `effort` can give a worse result, and README.md doesn't say so.** Of 200 drawn inputs of 100 items, an effort of 200 gave a worse order than the default in 55. An effort of 1,000 gave a worse order in 20, and a weaker bound in 72.
- **Setting aside can take 50 times as long, where the ticket allows about twice.** Take three noisy, complete rankings of 2,000 items, and a fourth that's the third backwards. `find` took 0.1 s with the option off, and 5.2 s with it on.
- **A backwards form can be missed when each judge sees only a few items.** In 150 drawn contests in heats of five, every form followed one true order, except one that was backwards. In 44, none was set aside. The other way round, one judge was set aside in 23 of 200 honest but noisy panels, in which 12 judges each ranked 4 of 12 wines.

### What was tried
- 24,300 drawn inputs of up to 22 items, mostly 14 or more, against a separate exact solver. They had loosely linked circles, ties of about half a ranking, and weights near 2^42 that differ by 1. The totals, bounds, tangles, verdicts, alternatives, groups and ranges were all right.
- 4,350 inputs of up to 1,600 items, of which 1,170 had a group of over 512. The ranges agreed with a separate count of the chains, no move of one item helped, each free move gave an open verdict, and a sample of the alternatives scored the same as the consensus.
- Three factions that rank three slates in a circle, for every split of 21 items. The default options always found a best order.
- Multiplying the weights by 1,000, or giving every ranking twice. Neither changed the order on 200 inputs of 100 items.
- Eight of the shapes in README.md's tables, and a tangle of 30 solved exactly. The larger ones took about the time and memory that it gives. 30 other large inputs, such as long bands, wheels and keys that differ only in their high bits, took about 2 s a call at most.
- From an importing program: README.md's three examples, each error's message and position, `score`, `fraction()`, `items_in`, empty tiers, odd text as items, and the same call from eight tasks.
