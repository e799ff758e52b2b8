#!/bin/sh
# An exporter writes thousands of pages as files of their own, and they're gone before the watcher
# has read them. It's held up meanwhile, so that it reads none.
set -eu
. "$(dirname "$0")/helpers.sh"

tiles=shirt/exports/tiles
write_tiles() { for n in $(seq 3000); do echo "$1 $n" >> $tiles/$n.svg; done; }
remove_tiles() { rm $(seq -f $tiles/%g.svg 3000); }

mkdir -p $tiles
printf 'sizes: S M\npiece: front\nwidth 40\n' > shirt/master.txt
echo 'all.pdf | * | *' > shirt/contents.txt
start_watcher
expect_list '[ ] all.pdf is missing' 'Current: 0 of 1 bundle.'

export_and_then() {
  echo "== $*"
  kill -STOP $watcher
  write_tiles "before $*"
  echo "pages before $*" > shirt/exports/all.pdf
  "$@"
  kill -CONT $watcher
  expect_recorded shirt/exports/all.pdf
  expect_list 'Current: 1 of 1 bundle.'
}

export_and_then remove_tiles
export_and_then write_tiles 'second pass'
export_and_then mv $tiles elsewhere

peak_kb=$(awk '/^VmHWM/ { print $2 }' /proc/$watcher/status)
echo "The watcher used $peak_kb kB"
[ "$peak_kb" -lt 100000 ]
