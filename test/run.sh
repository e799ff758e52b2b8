#!/bin/sh
# Tests the watcher with the real kernel, and with the ways that real programs save and copy.
set -eu
. "$(dirname "$0")/helpers.sh"

master() { printf 'sizes: S M L XL\npiece: front\nwidth 40\npiece: sleeve\n[M..XL] length %s\n' "$1"; }
large=shirt/exports/a4/large.pdf
small=shirt/exports/small.pdf
changed='      sleeve changed in the three largest sizes (M, L, XL)'
all_current() { expect_list 'Current: 2 of 2 bundles.'; }
large_is() { expect_list "[ ] a4/large.pdf is $1" "$2" 'Current: 1 of 2 bundles.'; }
large_is_unwatched() { large_is uncertain "      the watcher didn't see it being made"; }
large_is_open() { expect_list '[ ] a4/large.pdf is being exported' 'Current: 1 of 2 bundles.'; }

mkdir -p shirt/exports/a4
master 60 > shirt/master.txt
printf 'small.pdf | * | S\na4/large.pdf | * | M..XL\n' > shirt/contents.txt
echo 'large 0' > $large
start_watcher
expect_list '[ ] small.pdf is missing' '[ ] a4/large.pdf is uncertain' \
  "      the watcher didn't see it being made" 'Current: 0 of 2 bundles.'
echo 'small 1' > $small
echo 'large 1' > $large
all_current

echo "== A save in place, an undo by a rename, and a save that moves the old file away first"
master 61 > shirt/master.txt
large_is stale "$changed"
sed -i s/61/60/ shirt/master.txt
all_current
mv shirt/master.txt shirt/master.txt~
master 61 > shirt/master.txt
large_is stale "$changed"

echo "== Touching, renaming and copying"
touch $large
touch -m $large
cp $large kept.pdf
mv $large shirt/exports/old.pdf
cp shirt/exports/old.pdf $large
rm shirt/exports/old.pdf
fence
large_is stale "$changed"
rm -r shirt/exports/a4
expect_list '[ ] a4/large.pdf is missing' 'Current: 1 of 2 bundles.'
mkdir shirt/exports/a4
cp kept.pdf $large
large_is stale "$changed"
cp $small $large
expect_list '[ ] a4/large.pdf is stale' \
  '      front and sleeve must be added in the three largest sizes (M, L, XL)' \
  '      front and sleeve must be dropped in size S' 'Current: 1 of 2 bundles.'

echo "== Two exports overlap a save"
exec 3> $large 4> shirt/exports/.part
large_is_open
master 62 > shirt/master.txt
echo 'large 2' >&3
echo 'small 2' >&4
exec 3>&- 4>&-
mv shirt/exports/.part $small
expect_recorded $small
large_is uncertain "$changed during the export"

echo "== A file is emptied and closed before a save, and then filled or replaced"
for pages in $large shirt/exports/.part; do
  : > $large
  large_is missing '      the file is empty'
  master "62 for $pages" > shirt/master.txt
  echo "by way of $pages" > "$pages"
  expect_recorded "$pages"
  if [ "$pages" != $large ]; then mv "$pages" $large; fi
  large_is uncertain "$changed during the export"
done

echo "== An export from elsewhere"
echo 'large 3' > elsewhere.pdf
mv elsewhere.pdf $large
large_is_unwatched
"$PROGRAM" confirm shirt a4/large.pdf
all_current

echo "== An old export that the watcher has never seen is copied in with its date"
echo 'large from last year' > elsewhere.pdf
touch -d '1 year ago' elsewhere.pdf
cp -p elsewhere.pdf $large
large_is_unwatched

echo "== While the watcher is held up: an export, a save, and a copy of that export"
kill -STOP $watcher
echo 'large 4' > shirt/exports/draft.pdf
master 63 > shirt/master.txt
cp shirt/exports/draft.pdf $large
kill -CONT $watcher
expect_recorded $large
large_is stale "$changed"

echo "== While it's held up: an export between two saves"
kill -STOP $watcher
master 64 > shirt/master.txt
echo 'large 5' > $large
master 63 > shirt/master.txt
kill -CONT $watcher
large_is uncertain "      the master or the contents list couldn't be read while it was being made"

echo "== While it's held up: a copy of another bundle that's then exported again"
kill -STOP $watcher
echo 'small 3' > $small
cp $small $large
echo 'small 4' > $small
kill -CONT $watcher
large_is uncertain "      it may be a copy of another bundle, which was gone before it could be read"

# Holds the watcher up after it has seen .part written, but before it has read it or watched a4/.
hold_up_with_part() {
  rm -r shirt/exports/a4
  exec 3> shirt/exports/.part
  echo "$1" > shirt/exports/.part
  fence
  kill -STOP $watcher
  exec 3>&-
  mkdir shirt/exports/a4
}

echo "== While it's held up: an export leaves, and another file comes into a new folder"
hold_up_with_part 'large from inside'
echo 'large from beyond' > elsewhere.pdf
mv shirt/exports/.part gone.pdf
mv elsewhere.pdf $large
kill -CONT $watcher
large_is_unwatched

echo "== While it's held up: a finished export is renamed into a new folder"
hold_up_with_part 'large for a new folder'
mv shirt/exports/.part $large
kill -CONT $watcher
all_current

echo "== The kernel's queue overflows, and a failed export is removed unseen"
printf 'large' > shirt/exports/failed.pdf
expect_recorded shirt/exports/failed.pdf
kill -STOP $watcher
for _ in $(seq "$(cat /proc/sys/fs/inotify/max_queued_events)"); do : > shirt/exports/noise; done
rm shirt/exports/failed.pdf
echo 'large 6' > $large
kill -CONT $watcher
large_is_unwatched
grep -q 'too much happened at once' log
echo 'large 7' > $large
all_current

echo "== A save through a hard link makes no event"
ln shirt/master.txt linked.txt
fence
master 65 > linked.txt
fence
large_is stale "$changed"

echo "== A crash in the middle of an export"
exec 3> $large
large_is_open
kill -KILL $watcher
start_watcher 3>&-
large_is_open
echo 'large 8' >&3
exec 3>&-
large_is_unwatched
