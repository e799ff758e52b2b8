#!/bin/sh
# Changes that Linux doesn't report. The watcher has to follow each one or stop, and never go on
# showing an old checklist.
set -eu
. "$(dirname "$0")/helpers.sh"

mkdir -p shirt/exports
printf 'sizes: S M\npiece: front\nwidth 40\n' > shirt/master.txt
echo 'a.pdf | * | S' > shirt/contents.txt
start_watcher
expect_list '[ ] a.pdf is missing' 'Current: 0 of 1 bundle.'
echo 'pages' > shirt/exports/a.pdf
expect_list 'Current: 1 of 1 bundle.'

echo "== The master is saved through a hard link"
ln shirt/master.txt master.txt
echo 'cut 2' >> master.txt
expect_list '[ ] a.pdf is stale' '      front changed in size S' 'Current: 0 of 1 bundle.'

echo "== So is the contents list"
ln shirt/contents.txt contents.txt
echo 'b.pdf | * | S' > contents.txt
expect_list '[ ] b.pdf is missing' 'Current: 0 of 1 bundle.'
kill $watcher

# Starts a watcher of this folder, makes a change once that has printed, and expects it to give up.
expect_stop() {
  { timeout 20 "$PROGRAM" watch "$1" || echo $? > code; } | { read -r _ || true; eval "$2"; cat; }
  [ "$(cat code)" = 2 ]
}

echo "== A folder above the project is replaced by a copy"
mkdir patterns
cp -r shirt patterns
expect_stop patterns/shirt 'cp -r patterns copied; mv patterns old; mv copied patterns'

echo "== A link to the project is pointed at another"
ln -s shirt latest
expect_stop latest 'ln -sfn old/shirt latest'

echo "== The records are behind a link"
mv shirt/.printouts shirt/records
ln -s records shirt/.printouts
expect_stop shirt true
