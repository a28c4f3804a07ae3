#!/bin/sh
# Releases README.md's first example from a program that imports the package.

. "$(dirname "$0")/support/importer.sh"

new_program "the first example"
readme_example 1 > src/main.stet
passes stet release
passes prints <<END
apple, plum, cherry, pecan, lemon
1, optimal: true
[0, 0, 1]
END

[ "$failures" = 0 ]
