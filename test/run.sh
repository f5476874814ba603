#!/bin/sh
# Runs the built program, $PROGRAM, on the example and on a case that it must refuse.
set -eu
examples=$(dirname "$0")/../examples

"$PROGRAM" "$examples/redundancy.json" > out
diff "$examples/redundancy.txt" out

"$PROGRAM" --json "$examples/redundancy.json" > out
grep -qF '"total": 41375.55' out

code=0
echo '{}' | "$PROGRAM" > out 2> err || code=$?
[ "$code" = 1 ]
[ ! -s out ]
grep -q '^severance: .*employee' err
