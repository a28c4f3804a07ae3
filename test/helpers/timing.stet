import consensus { Consensus, Ranking }

// Times a call against a plain `find` of the same rankings, and returns both answers. It panics if
// the call takes over a second, and over `most_slowdown` times as long.
pub fn against_plain_find<Answer>(
  name: Str,
  rankings: [Ranking<Int>],
  most_slowdown: Int,
  call: fn() -> Answer fails consensus.RankingError,
) -> (Consensus<Int>, Answer) {
  start = Clock.monotonic()
  plain = consensus.find(rankings)
  middle = Clock.monotonic()
  answer = call()
  time = Clock.monotonic() - middle
  Console.print("{name}: {time}, and {middle - start} for a plain find")
  if time > max((middle - start) * most_slowdown, 1s) { panic("{name} is too slow") }
  (plain, answer)
}
