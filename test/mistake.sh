#!/bin/sh
# 400 bundles are exported while a master of 60,000 lines has a mistake on its last.
set -eu
. "$(dirname "$0")/helpers.sh"

mkdir -p shirt/exports
awk 'BEGIN {
  print "sizes: XS S M L XL"
  for (p = 0; p < 100; p++) { print "piece: p" p; for (n = 0; n < 600; n++) print "[S..XL] point " p " " n }
}' > corrected.txt
{ cat corrected.txt; echo '[nope] x'; } > shirt/master.txt
for n in $(seq 400); do echo "$n.pdf | p$((n % 100)) | *"; done > shirt/contents.txt
start_watcher_and_wait
for n in $(seq 400); do echo "pages $n" > "shirt/exports/$n.pdf"; done
expect_recorded shirt/exports/400.pdf
fence

began=$(now_ms)
mv corrected.txt shirt/master.txt
poll 20 grep -q '^Current' printed
expect_quick "The watcher's checklist"

began=$(now_ms)
"$PROGRAM" list shirt > listed || echo $? > code
expect_quick list
[ "$(cat code)" = 1 ]

entry="[ ] %s.pdf is uncertain\n      the master or the contents list couldn't be read while it was being made\n"
expect_list "$(printf "$entry" $(seq 400))" 'Current: 0 of 400 bundles.'
