#!/bin/sh
# Runs the built program, $PROGRAM, on the sample. It starts in an empty folder.
set -eu
cp "$(dirname "$0")"/../sample/*.csv .

"$PROGRAM" compare posts.csv teachers.csv > out
grep -qx 'Direct swaps (old)  *4  *3' out
grep -qx 'Circles and chains (new)  *8  *8' out

"$PROGRAM" issue posts.csv teachers.csv --list list.json > issued
"$PROGRAM" show --list list.json | diff issued -

# Three clerks record withdrawals at once, and none is lost.
clerks=
for teacher in T01 T05 T07; do
  "$PROGRAM" withdraw "$teacher" --list list.json > "$teacher.out" &
  clerks="$clerks $!"
done
for clerk in $clerks; do wait "$clerk"; done
"$PROGRAM" show --list list.json > out
grep -qx 'After withdrawals: 1 granted, 7 cancelled.' out
