#!/bin/sh
# Tests the built program, $PROGRAM, on real files. It runs in an empty folder.
set -eu

mkdir -p shirt/exports
printf 'sizes: S M\npiece: sleeve\n[S] length 58\n' > shirt/master.txt
echo 'small.pdf | * | S' > shirt/contents.txt
echo pages > shirt/exports/small.pdf

"$PROGRAM" list shirt | grep -q 'small.pdf is uncertain'
"$PROGRAM" confirm shirt small.pdf
"$PROGRAM" list shirt
