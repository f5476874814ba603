#!/bin/sh
# Runs the built program, $PROGRAM, on the example, a case that it must refuse and a full disk.
set -eu
examples=$(dirname "$0")/../examples

"$PROGRAM" "$examples/redundancy.json" > out
diff "$examples/redundancy.txt" out

"$PROGRAM" --json "$examples/redundancy.json" > out
grep -qF '"total": 41375.55' out

code=0
echo '{}' | "$PROGRAM" > out 2> err || code=$?
[ "$code" = 1 ]
[ ! -s out ]
grep -q '^severance: .*employee' err

# An offer that couldn't be written mustn't look like a success.
if [ -c /dev/full ]; then
  code=0
  "$PROGRAM" "$examples/redundancy.json" > /dev/full 2> err || code=$?
  [ "$code" = 3 ]
  grep -q '^severance: the output is incomplete' err
fi
