#!/bin/sh
# Takes 200,000 rows twice round the widest counter, and fills its headroom exactly.
set -eu

"$PROGRAM" init db --bits 16 --page-rows 256
{ echo 'create t'; seq 200000 | sed 's/.*/put t key& value&/'; } > load
"$PROGRAM" run db load > /dev/null

code=0
printf 'ann: begin\nburn 40000\n' | "$PROGRAM" run db > out || code=$?
[ "$code" = 1 ]
grep -q '^burned 32767 of 40000, then refused: .* blocked by ann$' out

printf 'burn 131072\nscan t\n' | "$PROGRAM" run db > out
{
  printf 'burned 131072\n200,000 rows in t\n'
  seq 200000 | LC_ALL=C sort | sed 's/.*/  key& = value&/'
} | cmp - out
