#!/bin/sh
# Runs the built program, $PROGRAM, in an empty folder.
set -eu

"$PROGRAM" town > town.txt
[ "$(head -n 1 town.txt)" = "town 500 500 10" ]
grep -q '^Maple Street: ' town.txt
