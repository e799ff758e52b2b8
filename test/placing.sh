#!/bin/sh
# Real programs put an export in place: over a file that was emptied before a save, during a pause,
# and over one that's open.
set -eu
. "$(dirname "$0")/helpers.sh"

master() { printf 'sizes: XS S M L XL\npiece: sleeve\n[XS S] length 58\n[M..XL] length %s\n' "$1"; }
exports=shirt/exports

by_install() { echo "$2" > pages; install pages "$1"; }
by_cp() { echo "$2" > pages; cp -p --remove-destination pages "$1"; }  # as `mv` does between disks
by_backup() { echo "$2" > $exports/t; mv -b $exports/t "$1"; }
by_rm() { echo "$2" > $exports/t; rm "$1"; mv $exports/t "$1"; }

mkdir -p $exports
length=61
master $length > shirt/master.txt
printf 'small.pdf | * | XS S\nlarge.pdf | * | M..XL\n' > shirt/contents.txt
start_watcher
expect_list '[ ] small.pdf is missing' '[ ] large.pdf is missing' 'Current: 0 of 2 bundles.'

for place in by_install by_cp by_backup by_rm; do
  echo "== $place"
  : > $exports/small.pdf
  : > $exports/large.pdf
  expect_list '[ ] small.pdf is missing' '      the file is empty' \
    '[ ] large.pdf is missing' '      the file is empty' 'Current: 0 of 2 bundles.'
  length=$((length + 1))
  master $length > shirt/master.txt
  $place $exports/small.pdf "small $place"
  $place $exports/large.pdf "large $place"
  expect_list '[ ] large.pdf is uncertain' \
    '      sleeve changed in the three largest sizes (M, L, XL) during the export' 'Current: 1 of 2 bundles.'
done

only_large() { expect_list "[ ] large.pdf is $1" "      $2" 'Current: 1 of 2 bundles.'; }
unseen="the watcher didn't see it being made"

echo "== An old file is copied in with its date, and a real export is made, during a pause"
kill -STOP $watcher
echo 'large from before' > pages
echo 'small during the pause' > $exports/t
sleep 4.1
cp -p pages $exports/large.pdf
chmod 600 $exports/t
mv $exports/t $exports/small.pdf
kill -CONT $watcher
only_large uncertain "$unseen"

echo "== A stale export is copied with a note while it's open for writing"
echo 'large to be annotated' > $exports/large.pdf
expect_list 'Current: 2 of 2 bundles.'
kill $watcher
master 70 > shirt/master.txt
exec 3<> $exports/large.pdf
start_watcher 3>&-
expect_list '[ ] large.pdf is being exported' 'Current: 1 of 2 bundles.'
{ cat $exports/large.pdf; echo note; } > $exports/t
expect_recorded $exports/t
exec 3>&-
only_large stale 'sleeve changed in the three largest sizes (M, L, XL)'
mv $exports/t $exports/large.pdf
only_large uncertain "$unseen"
