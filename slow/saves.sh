#!/bin/sh
# test/saves.sh with 100 tries. It takes over a minute, so run it by hand, in an empty folder, with
# the built program's path in PROGRAM.
exec "$(dirname "$0")/../test/saves.sh" 100
