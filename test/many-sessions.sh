#!/bin/sh
# Warns and ends 300,000 readers, and then ends 8,000 writers that were all open at once.
# This takes a few seconds, and many minutes if every statement goes through every session.
set -eu

"$PROGRAM" init db --bits 16 --page-rows 256
{
  printf 'create t\nwarn 20\nlimit 30\n'
  seq 300000 | sed 's/.*/r&: begin\nr&: get t a/'
  echo 'burn 100'
} > script
timeout 60 "$PROGRAM" run db script > out
{
  echo 'burned 100'
  seq 300000 | sed 's/.*/r&: warning: age 20/'
  seq 300000 | sed 's/.*/r&: ended at age 30; rolled back/'
} > expected
tail -n 600001 out | cmp - expected

# Each is at the age of its own number by its turn, since those before it have been rolled back.
{
  printf 'warn off\nlimit 32767\n'
  seq 8000 | sed 's/.*/w&: begin\nw&: put t key& lost/'
  printf 'limit 2\nburn 70000\nscan t\n'
} > script
timeout 60 "$PROGRAM" run db script > out
{
  echo 'ages: warn off, limit 2'
  seq 7999 | awk '{ print "w" $1 ": ended at age " 8001 - $1 "; rolled back" }'
  printf 'burned 70000\nw8000: ended at age 2; rolled back\n0 rows in t\n'
} > expected
tail -n 8003 out | cmp - expected
