#!/bin/sh
# Runs the backup command that README.md gives. However the database is reached, the backup keeps
# the rows of that moment, whatever later happens to the database.
set -eu

back_up=$(grep -o '[^`]*flock data [^`]*' "$(dirname "$0")/../README.md")

# Each case is how `data` leads to the database.
for layout in folder relative-link absolute-link link-to-link; do
  mkdir "$layout"
  cd "$layout"
  echo "$layout"
  "$PROGRAM" init disk/real --page-rows 1
  chmod 700 disk/real
  case $layout in
    folder) mv disk/real data ;;
    relative-link) ln -s disk/real data ;;
    absolute-link) ln -s "$PWD/disk/real" data ;;
    link-to-link) ln -s real disk/link && ln -s disk/link data ;;
  esac

  # The copy has to wait for a run that's under way, so it has that run's last commit.
  : > replies
  { printf 'create t\nput t a 1\n'; sleep 1; echo 'put t b 2'; } | "$PROGRAM" run data >> replies &
  while [ ! -s replies ] && kill -0 $!; do sleep 0.05; done
  sh -c "$back_up"
  wait $!
  printf '2 rows in t\n  a = 1\n  b = 2\n' > expected

  # It shares no file with the database, and is no easier for others to read.
  [ -z "$(find backup -type l -o -type f -links +1)" ]
  [ "$(stat -c %a backup)" = 700 ]

  printf 'delete t a\nput t b 3\nburn 300\n' | "$PROGRAM" run data > /dev/null
  echo 'scan t' | "$PROGRAM" run backup | cmp - expected

  # Its name is taken now, and a second backup mustn't seem to have been made under it.
  if sh -c "$back_up" 2> /dev/null; then exit 1; fi

  rm -r data disk
  echo 'scan t' | "$PROGRAM" run backup | cmp - expected
  cd ..
done
