#!/bin/sh
# Cleans up after fifty rounds of exporting 16 bundles from a master of 60,000 lines and 1.1 MB.
set -eu
. "$(dirname "$0")/helpers.sh"

awk 'BEGIN {
  print "sizes: XS S M L XL"
  for (p = 1; p <= 16; p++) {
    print "piece: p" p
    for (n = 0; n < 3750; n++) printf "[S..L] dot %2d %4d\n", p, n
  }
}' > lines

master() {
  { cat lines; echo "notch $1"; } > master.new
  mv master.new shirt/master.txt
}

kept_bytes() { cat shirt/.printouts/*/* | wc -c; }

mkdir -p shirt/exports
for n in $(seq 16); do echo "$n.pdf | p$n | *"; done > shirt/contents.txt
master 0
start_watcher_and_wait
for round in $(seq 50); do
  master "$round"
  for n in $(seq 16); do echo "pages $n of round $round" > "shirt/exports/$n.pdf"; done
  expect_recorded shirt/exports/16.pdf
done
expect_list 'Current: 16 of 16 bundles.'

echo "== The watcher is running"
[ "$("$PROGRAM" clean shirt || echo $?)" = 2 ]
[ "$(kept_bytes)" -gt 55000000 ]

echo "== It's stopped, and exports/ has a pipe, a link and a name that isn't UTF-8"
kill $watcher
mkfifo shirt/exports/pipe
ln -s nowhere shirt/exports/link
odd=shirt/exports/$(printf 'caf\351\n.pdf')
mv shirt/exports/16.pdf "$odd"
began=$(now_ms)
[ "$("$PROGRAM" clean shirt)" = 'Removed 49 old versions.' ]
expect_quick clean 10000
[ "$(kept_bytes)" -lt 2000000 ]
cp "$odd" shirt/exports/16.pdf
[ "$("$PROGRAM" list shirt)" = 'Current: 16 of 16 bundles.' ]

echo "== That name alone keeps a version"
master 51
rm shirt/exports/[0-9]*.pdf
[ "$("$PROGRAM" clean shirt)" = 'Nothing to remove.' ]
rm "$odd"
[ "$("$PROGRAM" clean shirt)" = 'Removed 1 old version.' ]
