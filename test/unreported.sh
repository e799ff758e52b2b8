#!/bin/sh
# Changes that Linux doesn't report. The watcher has to follow each one or stop, and never go on
# showing an old checklist.
set -eu
. "$(dirname "$0")/helpers.sh"

mkdir -p shirt/exports
printf 'sizes: S M\npiece: front\nwidth 40\n' > shirt/master.txt
echo 'a.pdf | * | S' > shirt/contents.txt
start_watcher
expect_list '[ ] a.pdf is missing' 'Current: 0 of 1 bundle.'
echo 'pages' > shirt/exports/a.pdf
expect_list 'Current: 1 of 1 bundle.'

echo "== The master is saved through a hard link"
ln shirt/master.txt master.txt
echo 'cut 2' >> master.txt
expect_list '[ ] a.pdf is stale' '      front changed in size S' 'Current: 0 of 1 bundle.'
