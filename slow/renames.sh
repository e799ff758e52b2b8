#!/bin/sh
# Exports 600 bundles by way of temporary files, on the real kernel. It takes over a minute, so run
# it by hand, in an empty folder, with the built program's path in PROGRAM.
set -eu
. "$(dirname "$0")/../test/helpers.sh"

mkdir -p shirt/exports
printf 'sizes: S M L XL\npiece: front\nwidth 40\npiece: sleeve\nlength 60\n' > shirt/master.txt
for n in $(seq 600); do echo "$n.pdf | * | *"; done > shirt/contents.txt
start_watcher_and_wait

for n in $(seq 600); do
  echo "pages $n" > "shirt/exports/$n.part"
  sleep 0.05
  mv "shirt/exports/$n.part" "shirt/exports/$n.pdf"
  sleep 0.05
done
expect_list 'Current: 600 of 600 bundles.'
