#!/bin/sh
# Output that can't be written ends the run with 3. The first try comes once 64 KB of replies are
# held, so the commit before these 100 KB is kept and the one after them never runs.
set -eu

"$PROGRAM" init db
{
  echo 'create t'
  printf 'put t before %01000d\n' 0
  seq 100 | sed 's/.*/get t before/'
  echo 'put t after 1'
} > script

code=0
"$PROGRAM" run db script > /dev/full 2> errors || code=$?
[ "$code" = 3 ]
grep -q '^wrapdb: output was lost: ' errors

echo 'scan t' | "$PROGRAM" run db > out
printf '1 row in t\n  before = %01000d\n' 0 | cmp - out
