# Helpers for the scripts that try the package from a program of its own, as a user would.

set -eu

package=$(cd "$(dirname "$0")/.." && pwd)
programs=$(mktemp -d)
trap 'rm -rf "$programs"' EXIT
failures=0

# Moves into a new program that has the package, and no source yet. The name is for reports.
new_program() {
  name=$1
  cd "$(mktemp -d "$programs/XXXXXX")"
  stet new importer tool > log 2>&1 || { cat log; exit 1; }
  cd importer
  rm -rf src/* test/*
  stet add "$package" local/consensus > ../log 2>&1 || { cat ../log; exit 1; }
}

# Runs a command in the program, and shows its output if it fails.
passes() {
  if "$@" > ../log 2>&1; then
    echo "$name: $*: passed"
  else
    echo "$name: $*: FAILED"
    cat ../log
    failures=$((failures + 1))
  fi
}

# Whether the released program prints just what's on standard input.
prints() {
  out/main > ../printed && diff - ../printed
}

# Prints one of README.md's examples, counted from 1.
readme_example() {
  awk -v wanted="$1" '/^```/ { inside = /stet/ && ++seen == wanted; next } inside' \
    "$package/README.md"
}
