#!/bin/sh
# A pattern far larger than most: 60 pieces in 20 sizes on 60,000 lines, 400 bundles that are
# exported from 10 versions, 1,000 old files, and one export of 256 MB.
set -eu
. "$(dirname "$0")/helpers.sh"

master() {
  awk -v last="$1" 'BEGIN {
    printf "sizes:"; for (s = 1; s <= 20; s++) printf " s%d", s; print ""
    for (p = 1; p <= 60; p++) {
      print "piece: p" p
      for (s = 1; s <= 20; s++) for (n = 0; n < 50; n++) print "[s" s "] point " n * p " " n * s
    }
    print "[s20] notch " last
  }' > master.new
  mv master.new shirt/master.txt
}

mkdir -p shirt/exports/old
for n in $(seq 1000); do echo "old $n" > "shirt/exports/old/$n.pdf"; done
for n in $(seq 399); do echo "$n.pdf | * | s1..s$((n % 19 + 1))"; done > shirt/contents.txt
echo 'huge.pdf | * | *' >> shirt/contents.txt
master 0
start_watcher
expect_recorded shirt/exports/old/999.pdf

for version in $(seq 0 9); do
  master "$version"
  for n in $(seq $((version * 40)) $((version * 40 + 39))); do echo "new $n" > "shirt/exports/$n.pdf"; done
  expect_recorded "shirt/exports/$n.pdf"
done
head -c 256M /dev/zero > shirt/exports/huge.pdf
expect_list 'Current: 400 of 400 bundles.'

master 10
expect_list '[ ] huge.pdf is stale' '      p60 changed in size s20' 'Current: 399 of 400 bundles.'
