#!/bin/sh
# Runs the built program, $PROGRAM, on the sample. It starts in an empty folder.
set -eu
cp "$(dirname "$0")"/../sample/*.csv .

"$PROGRAM" compare posts.csv teachers.csv > out
grep -qx 'Direct swaps (old)  *4  *3' out
grep -qx 'Circles and chains (new)  *8  *8' out
