// Does the work behind `find` and `assess`. The claims here are for other proofs to use, and those
// that a caller relies on are in consensus.stet and theorems.stet.
//
// The rankings go by three names. `rankings` are the caller's. `counted` are those with weight 0
// for one that's set aside, and `heard` are the counted ones that have a say.

part of consensus

import ./arrangement { Arrangement, arrange }
import ./guards
import ./outlier

// A consensus, which begins with its compared items.
data Finding<Item: Key + Copy + Owned> { consensus: Consensus<Item>, compared_count: Size }

// Finds the consensus, and finds it again if a ranking is to be set aside.
fn Finding.of(rankings: [Ranking<Item>], options: Options) -> Finding<Item> {
  proved require input.is_valid(rankings) and input.are_short(rankings)

  spec off = options.keeping_all()
  spec chosen = result.consensus.set_aside
  claim if chosen is some(index) { index < rankings.size and input.has_say(rankings[index]) }

  // The rankings with a say decide everything but the end of the order and the distances.
  spec counted = input.as_counted(rankings, chosen)
  spec heard = input.with_say(counted)
  claim arrange(heard, off) returns _
  claim result.completes(arrange(heard, off), counted, off)

  // They also decide which of them is set aside.
  spec candidates = input.with_say(rankings)
  claim if options.set_aside_outlier {
    identical(heard, outlier.remaining(candidates, arrange(candidates, off).order))
  }

  // The choice goes by the consensus that's given with the option off.
  claim Finding.keeping_all(rankings, off) returns _
  claim if options.set_aside_outlier {
    outlier.is_choice(chosen, rankings, Finding.keeping_all(rankings, off).consensus.distances)
  } else {
    identical(result, Finding.keeping_all(rankings, off))
  }

  proof input.some_are_valid(rankings)
  first = Finding.keeping_all(input.borrow_each(rankings), options.keeping_all())
  if not options.set_aside_outlier { return first }

  distances = first.consensus.distances
  spec order = first.consensus.order
  proof outlier.a_say_gives_a_share(rankings, distances, order)
  set_aside = outlier.choose(rankings, distances)
  proof outlier.only_a_say_decides_what_remains(
    set_aside,
    rankings,
    distances,
    order[..first.compared_count],
    order,
  )
  if set_aside is none { return first }

  proof input.setting_aside_keeps_the_items(rankings, set_aside)
  var second =
    Finding.keeping_all(input.Counted.of(rankings, set_aside).rankings(), options.keeping_all())
  second.consensus.set_aside = set_aside
  second
}

// Finds the consensus with no further ranking set aside.
fn Finding.keeping_all(counted: [read Ranking<Item>], options: Options) -> Finding<Item> {
  proved require input.is_valid(counted) and input.are_short(counted)
  claim result.consensus.set_aside is none

  spec heard = input.with_say(counted)
  claim arrange(heard, options) returns _
  claim result.completes(arrange(heard, options), counted, options)

  proof input.some_are_valid(counted)

  // The solver never sees a ranking with no say, since even a mention would sway its choice.
  found = arrange(input.those_heard(counted), options)
  prove arrange(heard, options) returns _ and identical(arrange(heard, options), found)
  spec arranged = found
  compared_count = found.order.size
  order = found.order + arrangement.uncompared(found.order, counted)
  scored = scoring.score(order, counted) catch _ { guards.proved_unreachable() }

  // An importer's proof needs this step. Without this comment, pruning may remove it.
  proof scoring.the_costs_add_up(scored.disagreement, scored.distances, order, counted)
  proof arrangement.the_rest_change_nothing(arranged, order, counted, options)

  // An importer's proof needs this step. Without this comment, pruning may remove it.
  proof solver.small_tangles_leave_no_gap(arranged.tangles, arranged.contested, order.size, options)

  consensus = Consensus {
    order,
    disagreement: scored.disagreement,
    lower_bound: found.lower_bound,
    distances: scored.distances,
    tangles: found.tangles,
    contested: found.contested,
    set_aside: none,
  }

  Finding { consensus, compared_count }
}

// Finds the consensus, and judges its compared items.
fn Assessment.of(rankings: [Ranking<Item>], options: Options) -> Assessment<Item> {
  proved require input.is_valid(rankings) and input.are_short(rankings)
  claim Finding.of(rankings, options) returns _
  claim identical(result.consensus, Finding.of(rankings, options).consensus)
  claim result.firmness.compared_count() == Finding.of(rankings, options).compared_count

  // The verdicts and ranges go by just those items, the tangles and the rankings with a say.
  claim {
    tangles = result.consensus.tangles
    heard = input.with_say(input.as_counted(rankings, result.consensus.set_aside))
    compared = input.ranked_in(result.consensus.order, heard)
    Firmness.of(compared, tangles, heard, options.exact_limit) returns _
      and identical(result.firmness, Firmness.of(compared, tangles, heard, options.exact_limit))
  }

  Finding { consensus, compared_count } = take Finding.of(rankings, options)

  // Setting a ranking aside leaves the rankings valid, and so does leaving out those with no say.
  proof input.setting_aside_keeps_the_items(rankings, consensus.set_aside)
  proof input.some_are_valid(input.as_counted(rankings, consensus.set_aside))
  counted = input.Counted.of(rankings, consensus.set_aside)
  heard = input.those_heard(counted.rankings())
  compared = consensus.order[..guards.proved_end(compared_count, consensus.order.size)]
  judged = Firmness.of(compared, consensus.tangles, heard, options.exact_limit)
  Assessment { consensus, firmness: judged }
}

// Whether this is the arrangement of the rankings that are heard, with the other items after it and
// every ranking scored.
spec fn Finding.completes(
  self,
  arranged: Arrangement<Item>,
  counted: [Ranking<Item>],
  options: Options,
) -> Bool {
  found = @consensus
  heard = input.with_say(counted)
  arranged.order.is_prefix_of(found.order)
    and @compared_count == arranged.order.size
    and identical(input.ranked_in(found.order, heard), found.order[..@compared_count])
    and found.lower_bound == arranged.lower_bound
    and found.tangles == arranged.tangles
    and found.contested == arranged.contested
    and arranged.holds(arranged.order, heard, options)
    and arranged.holds(found.order, counted, options)
    and scoring.is_exact(found.disagreement, found.distances, found.order, counted)
    and found.disagreement == scoring.disagreement(found.order, counted)
    and every item: Item {
      if input.beats_every_other(heard, item) { found.order.first() == item }
    }
}
