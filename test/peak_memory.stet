// Checks that with many voters, no call takes much more memory than a plain consensus does.
import consensus { Consensus, Options, Ranking }
import unix

const voter_count = 200_000

// A plain consensus takes 150 MB beyond the rankings, and a copy of them would take 340 MB more.
const most_megabytes = 225

fn peak_megabytes() -> Int {
  :ok(_, _, bytes) = Process.resource_usage() else panic("the peak memory is unknown")
  bytes / 1_000_000
}

// The peak never falls, so the first call to fail is the one that's at fault.
fn check_peak(name: Str, input_megabytes: Int) {
  extra = peak_megabytes() - input_megabytes
  Console.print("{name}: a peak of {extra} MB so far, beyond the rankings")
  if extra > most_megabytes { panic("{name} takes too much memory") }
}

fn check_answer(found: Consensus<Text>, options: Options) {
  is_right = if options.set_aside_outlier {
    found.set_aside == voter_count and found.disagreement == 0
  } else {
    found.set_aside is none and found.disagreement == 190
  }

  if not is_right { panic("the consensus is wrong") }
}

fn check_calls(name: Str, rankings: [Ranking<Text>], input_megabytes: Int) {
  for set_aside_outlier in [false, true] {
    options = Options { set_aside_outlier }
    check_answer(consensus.find(rankings, options), options)
    check_peak("{name}, find, setting aside {set_aside_outlier}", input_megabytes)
    check_answer(consensus.assess(rankings, options).consensus, options)
    check_peak("{name}, assess, setting aside {set_aside_outlier}", input_megabytes)
  }
}

fn main() {
  proposals = List.filled_by(20, number => "Proposal {number}: a new roof for the village hall")
  var rankings = List.filled(voter_count, Ranking<Text>.of(proposals))
  rankings.push(Ranking<Text>.of(proposals.reversed()))
  input_megabytes = peak_megabytes()
  _ = consensus.score(proposals, rankings)
  check_peak("score", input_megabytes)

  // Rankings with no say are kept apart from the others, and either kind may be the many.
  for trainee_count in [0, 1, voter_count - 2] {
    for edit ranking in rankings[..trainee_count] { ranking.weight = 0 }
    check_calls("{trainee_count} with no say", rankings, input_megabytes)
  }
}
