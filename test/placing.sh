#!/bin/sh
# Real programs put an export in the place of an empty file, which was emptied before a save.
set -eu
. "$(dirname "$0")/helpers.sh"

master() { printf 'sizes: XS S M L XL\npiece: sleeve\n[XS S] length 58\n[M..XL] length %s\n' "$1"; }
exports=shirt/exports

by_install() { echo "$2" > pages; install pages "$1"; }
by_cp() { echo "$2" > pages; cp -p --remove-destination pages "$1"; }  # as `mv` does between disks
by_backup() { echo "$2" > $exports/t; mv -b $exports/t "$1"; }
by_rm() { echo "$2" > $exports/t; rm "$1"; mv $exports/t "$1"; }

mkdir -p $exports
length=61
master $length > shirt/master.txt
printf 'small.pdf | * | XS S\nlarge.pdf | * | M..XL\n' > shirt/contents.txt
start_watcher
expect_list '[ ] small.pdf is missing' '[ ] large.pdf is missing' 'Current: 0 of 2 bundles.'

for place in by_install by_cp by_backup by_rm; do
  echo "== $place"
  : > $exports/small.pdf
  : > $exports/large.pdf
  expect_list '[ ] small.pdf is missing' '      the file is empty' \
    '[ ] large.pdf is missing' '      the file is empty' 'Current: 0 of 2 bundles.'
  length=$((length + 1))
  master $length > shirt/master.txt
  $place $exports/small.pdf "small $place"
  $place $exports/large.pdf "large $place"
  expect_list '[ ] large.pdf is uncertain' \
    '      sleeve changed in the three largest sizes (M, L, XL) during the export' 'Current: 1 of 2 bundles.'
done
