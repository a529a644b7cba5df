#!/bin/sh
# Reads a key that one transaction writes 200,000 times, while that runs and after it's rolled back.
# This takes about a second, and minutes if each read goes through all of those versions.
set -eu

"$PROGRAM" init db --page-rows 256
{
  printf 'create t\nput t a old\nann: begin\n'
  seq 200000 | sed 's/.*/ann: put t a &\nget t a/'
  echo 'ann: rollback'
  seq 200000 | sed 's/.*/get t a/'
} > script
timeout 60 "$PROGRAM" run db script > out
[ "$(grep -c '^a = old$' out)" = 400000 ]
