#!/bin/sh
# A load of a million rows freezes itself, and leaves nothing for the writers that follow it.
set -eu

"$PROGRAM" init db --page-rows 250
{
  printf 'create t\ncreate u\nput u a 1\nload: begin\n'
  seq 1000000 | sed 's/.*/load: put t key& value&/'
  echo 'load: commit frozen'
} > script
"$PROGRAM" run db script > out
report='froze 4,000 pages: 1000000 frozen, 0 removed, 0 outcomes trimmed, headroom 125'
[ "$(tail -n 1 out)" = "load: committed as 1; $report" ]

# The counter goes right round, and none of the load's pages is written again.
touch loaded
{ seq 300 | sed 's/.*/put u a &/'; printf 'status\nget t key1000000\n'; } > script
"$PROGRAM" run db script > out
grep -qx 'table t: 4,000 pages, 0 unfrozen' out
grep -qx 'key1000000 = value1000000' out
for page in db/pages/0.*; do [ ! "$page" -nt loaded ]; done
