#!/bin/sh
# Runs the backup command that README.md gives, on a database that's reached through a link.
set -eu

back_up=$(grep -o '[^`]*flock data [^`]*' "$(dirname "$0")/../README.md")

"$PROGRAM" init disk/real
ln -s disk/real data
printf 'create t\nput t a 1\n' | "$PROGRAM" run data > /dev/null
sh -c "$back_up"
echo 'delete t a' | "$PROGRAM" run data > /dev/null
[ "$(echo 'get t a' | "$PROGRAM" run backup)" = 'a = 1' ]
