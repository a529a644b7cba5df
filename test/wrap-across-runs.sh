#!/bin/sh
# Takes a row through many turns of the counter, over several runs of the built program.
set -eu

"$PROGRAM" init db --bits 4
printf 'create t\nput t first still here\n' | "$PROGRAM" run db > /dev/null
for _ in 1 2 3; do echo 'burn 50' | "$PROGRAM" run db > /dev/null; done
[ "$(echo 'get t first' | "$PROGRAM" run db)" = 'first = still here' ]

"$PROGRAM" --help | grep -q usage
