#!/bin/sh
# Runs the built program, $PROGRAM, on the example mine.
set -eu

example=$(dirname "$0")/../example

"$PROGRAM" "$example" --budget 400000 --weight 20000 > out
grep -q '^Fire suppression cylinder  *2  *8  *3  *10 ' out

code=0
"$PROGRAM" "$example" --budget 1000 --weight 20000 > out 2> err || code=$?
test "$code" = 1
test ! -s out
grep -q 'the plan is refused' err

code=0
"$PROGRAM" "$example" --budget 400000 --weight 20000 > /dev/full 2> err || code=$?
test "$code" = 3
