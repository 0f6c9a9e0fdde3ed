#!/bin/sh
# Runs the built program, $PROGRAM, on example/. It starts in an empty folder.
set -eu

here=$(dirname "$0")
mkdir center
cp "$here/../example/site.json" "$here/../example/installed.csv" "$here/../example/incidents.csv" center

"$PROGRAM" center --date 2026-09-07 --dry-run > out
diff "$here/example.out" out
test ! -e center/memory

# A run that finds no memory leaves no folder in the way of the backup.
code=0
"$PROGRAM" center --date 2026-09-07 > out || code=$?
test "$code" = 2
test ! -s out
test ! -e center/memory

"$PROGRAM" center --date 2026-09-07 --first-run > out
diff "$here/example.out" out

# With the reports gone, the memory alone gives the same briefing.
head -n 1 "$here/../example/installed.csv" > center/installed.csv
head -n 1 "$here/../example/incidents.csv" > center/incidents.csv
"$PROGRAM" center --date 2026-09-07 > out
diff "$here/example.out" out

# A work list that's lost isn't reported as a success.
if [ -w /dev/full ]; then
  code=0
  "$PROGRAM" center --date 2026-09-07 > /dev/full || code=$?
  test "$code" = 3
fi
