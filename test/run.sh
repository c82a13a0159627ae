#!/bin/sh
# Runs the built program, $PROGRAM, on the example.
set -eu
here=$(dirname "$0")

"$PROGRAM" "$here/../example" --as-of 2026-06-29 > out
diff "$here/example.out" out

# Without a date, it has to be allowed to read the time zone.
"$PROGRAM" "$here/../example" > out
grep -q '^Aged debts at ' out

# A file that's there but can't be read isn't an absent one.
mkdir books
cp "$here"/../example/*.csv books
for name in returns refunds limits; do
  for target in renamed.csv ../outside.csv $name.csv .; do
    ln -s $target books/$name.csv
    code=0
    "$PROGRAM" books --as-of 2026-06-29 > out 2> err || code=$?
    [ "$code" = 2 ]
    [ ! -s out ]
    grep -q "books/$name.csv" err
    rm books/$name.csv
  done
done

# A report that can't be written isn't a success.
if [ -w /dev/full ]; then
  code=0
  "$PROGRAM" "$here/../example" --as-of 2026-06-29 > /dev/full 2> err || code=$?
  [ "$code" = 3 ]
  grep -q 'the report is incomplete' err
fi
