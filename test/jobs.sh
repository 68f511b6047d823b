#!/bin/sh
# Opens every job in the built program, $PROGRAM. A job is drawn again until it passes its checks,
# and only this shows that the drawing always ends.
set -eu

for job in $(seq 9999); do
  "$PROGRAM" --job "$job" < /dev/null || echo "FAILED: job $job"
done > out

if grep FAILED out; then exit 1; fi
[ "$(grep -c '^Job [0-9]*\. Par is [1-9][0-9]\.$' out)" = 9999 ]
if grep -m 5 '.\{81\}' out; then echo 'those lines are too wide for a terminal'; exit 1; fi

# A long sitting, whose points undo doesn't give back.
{ yes 'cut crank
solder crank bell
refuse
undo' | head -n 40000; echo score; } | "$PROGRAM" --job 9999 > out
grep -q '^Score 40000, par' out
