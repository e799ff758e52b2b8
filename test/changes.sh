#!/bin/sh
# Shows and accepts changes to a master of 60,000 lines, with 400 bundles.
set -eu
. "$(dirname "$0")/helpers.sh"

# Takes the common line, and the word that all the others begin with.
master() {
  awk -v common="$1" -v word="$2" 'BEGIN {
    printf "sizes:"; for (s = 1; s <= 20; s++) printf " s%d", s; print "\n" common
    for (p = 0; p < 100; p++) {
      print "piece: p" p
      for (n = 0; n < 600; n++) print "[s" n % 20 + 1 "] " word " " p " " n
    }
  }' > master.new
  mv master.new shirt/master.txt
}

codes() { awk '/^\[/ { print substr($0, 5, 12) }' shown; }
all_pass='Current: 400 of 400 bundles (400 by accepted changes).'

show_changes() {
  began=$(now_ms)
  "$PROGRAM" changes shirt > shown
  expect_quick changes 10000
}

is_last_line() { [ "$(latest | tail -n 1)" = "$1" ]; }

# Runs accept or withdraw on every entry, and expects the watcher's last line.
mark_all() {
  "$PROGRAM" "$1" shirt $(codes)
  began=$(now_ms)
  poll 20 is_last_line "$2"
  expect_quick "The watcher's checklist" 2000
}

expect_all_pass() {
  began=$(now_ms)
  [ "$("$PROGRAM" list shirt)" = "$all_pass" ]
  expect_quick list
}

mkdir -p shirt/exports
master '' point
for n in $(seq 400); do echo "$n.pdf | p$((n % 100)) | *"; done > shirt/contents.txt
start_watcher_and_wait
for n in $(seq 400); do echo "pages $n" > "shirt/exports/$n.pdf"; done
expect_list 'Current: 400 of 400 bundles.'

echo "== A line is added above the first piece"
master 'version 2' point
show_changes
printf '[ ] %s the common lines, in every size\n      + version 2\n      affects %s and 400.pdf\n' \
  "$(codes)" "$(seq -s ', ' -f '%g.pdf' 399)" | cmp - shown
mark_all accept "$all_pass"
expect_all_pass

echo "== Every line is changed"
master 'version 2' mark
show_changes
[ "$(grep -c '^\[ \]' shown) $(grep -c '^      - point' shown) $(grep -c '^      + mark' shown)" \
  = '2000 60000 60000' ]
mark_all accept "$all_pass"
expect_all_pass
mark_all withdraw 'Current: 0 of 400 bundles.'

echo "== One piece has 60,000 lines, and they're reversed"
{ printf 'sizes: S M\npiece: p\n'; seq 60000; } > shirt/master.txt
echo '1.pdf | * | *' > shirt/contents.txt
"$PROGRAM" confirm shirt 1.pdf
{ printf 'sizes: S M\npiece: p\n'; seq 60000 | tac; } > shirt/master.txt
show_changes
[ "$(grep -c '^      - ' shown) $(grep -c '^      + ' shown)" = '59999 59999' ]
