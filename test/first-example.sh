#!/bin/sh
# Runs the first example of README.md, and checks that it prints what's shown there.
set -eu

# Prints README.md's fenced block of this kind.
block() { sed -n "/^\`\`\`$1\$/,/^\`\`\`\$/p" "$(dirname "$0")/../README.md" | sed '1d;$d'; }

mkdir tmp
ln -s "$PROGRAM" tmp/main
block sh > example
block text > expected
[ -s expected ]
sh -e example > out
cmp out expected
