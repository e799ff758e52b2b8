#!/bin/sh
# One save in place, during an export or straight after it. Linux empties the master a moment before
# it reports that, and the watcher may look in between. The argument is the number of tries.
set -eu
. "$(dirname "$0")/helpers.sh"

tries=${1:-25}
master() { printf 'sizes: XS S M L XL\npiece: front\ncut 1\npiece: sleeve\n[M..XL] length %s\n' "$1"; }
write_steadily() { for _ in $(seq 250); do printf '%2000s' "$1"; sleep 0.001; done; }

mkdir -p shirt/exports
master 61 > shirt/master.txt
seq -f 'small%g.pdf | * | XS S' "$tries" > shirt/contents.txt
seq -f 'large%g.pdf | * | M..XL' "$tries" >> shirt/contents.txt
start_watcher_and_wait

for n in $(seq "$tries"); do
  write_steadily "small $n" > "shirt/exports/small$n.pdf" &
  sleep 0.2
  master "62.$n" > shirt/master.txt
  wait $!
done

for n in $(seq "$tries"); do
  echo "large $n" > "shirt/exports/large$n.pdf"
  master "63.$n" > shirt/master.txt
  expect_recorded "shirt/exports/large$n.pdf"
done

stale='[ ] large%s.pdf is stale\n      sleeve changed in the three largest sizes (M, L, XL)\n'
expect_list "$(printf "$stale" $(seq "$tries"))" "Current: $tries of $((2 * tries)) bundles."
