#!/bin/sh
# Eight exporters at once each rename a new export 1,000 times, on the real kernel. Some are held up
# between the two events of a rename, and one rename that's lost leaves its bundle uncertain.
set -eu
. "$(dirname "$0")/helpers.sh"

mkdir -p shirt/exports
printf 'sizes: S M\npiece: front\nwidth 40\n' > shirt/master.txt
for n in $(seq 8); do mkdir "shirt/exports/$n"; echo "$n/all.pdf | * | *"; done > shirt/contents.txt
start_watcher_and_wait

exporters=
for n in $(seq 8); do
  (
    cd "shirt/exports/$n"
    echo "pages $n" > 0.part
    for step in $(seq 999); do mv $((step - 1)).part "$step.part"; done
    mv 999.part all.pdf
  ) &
  exporters="$exporters $!"
done
wait $exporters
expect_list 'Current: 8 of 8 bundles.'
