#!/bin/sh
# Tries the whole package from programs that import it. An importer checks the generic code again
# for its own type of item, so one type can fail where another passes.

set -eu

package=$(cd "$(dirname "$0")/.." && pwd)
programs=$(mktemp -d)
trap 'rm -rf "$programs"' EXIT
failures=0

# Moves into a new program that has the package, and no source yet. The name is for reports.
new_program() {
  name=$1
  cd "$(mktemp -d "$programs/XXXXXX")"
  stet new importer tool > log 2>&1 || { cat log; exit 1; }
  cd importer
  rm -rf src/* test/*
  stet add "$package" local/consensus > ../log 2>&1 || { cat ../log; exit 1; }
}

# Runs a command in the program, and shows its output if it fails.
passes() {
  if "$@" > ../log 2>&1; then
    echo "$name: $*: passed"
  else
    echo "$name: $*: FAILED"
    cat ../log
    failures=$((failures + 1))
  fi
}

# Whether the released program prints just what's on standard input.
prints() {
  out/main > ../printed && diff - ../printed
}

# Prints one of README.md's examples, counted from 1.
readme_example() {
  awk -v wanted="$1" '/^```/ { inside = /stet/ && ++seen == wanted; next } inside' \
    "$package/README.md"
}

# Releases one of them, just as it's shown.
release_example() {
  new_program "example $1"
  readme_example "$1" > src/main.stet
  passes stet release
}

# Proves a program that prints the order which this expression gives for `votes`.
prove_yes_or_no() {
  new_program "$1"
  cat > src/main.stet <<END
import local/consensus { Ranking }

fn main() {
  votes = [Ranking<Bool>.of([true, false])]
  Console.print("{$1}")
}
END
  passes stet prove
  passes stet prove --thorough
  passes stet release
  passes prints <<END
[true, false]
END
}

# Uses every call, method and option, given a declaration of `Item` and two values of it.
try_item() {
  new_program "$1"
  cat > src/main.stet <<END
import local/consensus { Entry, Options, Ranking }

$1

fn main() {
  a: Item = $2
  b: Item = $3
  rankings = [
    Ranking<Item>.of([a, b], weight: 2),
    Ranking<Item>.of_tiers([[a], [b]]),
    Ranking<Item> { entries: [Entry { item: a, rank: 2 }, Entry { item: b, rank: 1 }] },
  ]

  found = consensus.find(rankings)
  tangled = found.tangles.sum(tangle => found.items_in(tangle).size)
  Console.print("{found.order == [a, b]} {found.disagreement} {found.is_optimal()} {tangled}")

  scored = consensus.score([b, a], rankings)
  Console.print("{scored.disagreement} {scored.distances.filter_map(each => each.fraction())}")

  options = Options { exact_limit: 5, effort: 5, set_aside_outlier: true }
  assessed = consensus.assess(rankings, options)
  Console.print("{assessed.consensus.set_aside == 2} {assessed.verdict(1) == :firm}")
  Console.print("{assessed.alternative(1) is none} {assessed.groups().size}")
  Console.print("{assessed.range(b)?.best == 2}")
}
END
  passes stet prove
  passes stet prove --thorough
  passes stet release
  passes prints <<END
true 1 true 0
3 [1, 1, 0]
true true
true 2
true
END
}

release_example 1
passes prints <<END
apple, plum, cherry, pecan, lemon
1, optimal: true
[0, 0, 1]
END
passes stet prove deps

release_example 2
passes prints <<END
Another top three is as good.
apple, cherry, lemon, pecan
3 to 4
END

release_example 3
passes prints <<END
a, b, c, d
Set aside: 3
END

prove_yes_or_no 'consensus.assess(votes).consensus.order'
prove_yes_or_no 'consensus.find(votes).order'

try_item 'type Item = Int' 1 2
try_item 'type Item = Text' '"a"' '"b"'
try_item 'type Item = Bool' true false
try_item 'type Item = u8' 1 2
try_item 'type Item = List<u8>' '[1]' '[1, 2]'
try_item 'type Item = (Int, Text)' '(1, "a")' '(1, "b")'
try_item 'data Item { name: Text, year: Int }' 'Item { name: "a", year: 1 }' 'Item { name: "a", year: 2 }'
try_item 'type Item = yes | no' :yes :no

[ "$failures" = 0 ]
