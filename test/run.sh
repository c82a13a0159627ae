#!/bin/sh
# Runs the built program, $PROGRAM, on the example.
set -eu
here=$(dirname "$0")

"$PROGRAM" "$here/../example" --as-of 2026-06-29 > out
diff "$here/example.out" out

# Without a date, it has to be allowed to read the time zone.
"$PROGRAM" "$here/../example" > out
grep -q '^Aged debts at ' out

# A report that can't be written isn't a success.
if [ -w /dev/full ]; then
  code=0
  "$PROGRAM" "$here/../example" --as-of 2026-06-29 > /dev/full 2> err || code=$?
  [ "$code" = 3 ]
  grep -q 'the report is incomplete' err
fi
