#!/bin/sh
# Runs the built program, $PROGRAM, on the example mine.
set -eu

example=$(dirname "$0")/../example

"$PROGRAM" "$example" --budget 400000 --weight 20000 > out
grep -q '^Fire suppression cylinder  *2  *8  *3  *10 ' out

# README.md quotes these two, to show that a larger budget can give a slightly worse order.
"$PROGRAM" "$example" --budget 250000 --weight 12000 > out
grep -q '^Availability  96\.46%' out
grep -q '^Cost  *232,470\.00 ' out
"$PROGRAM" "$example" --budget 300000 --weight 12000 > out
grep -q '^Availability  96\.43%' out
grep -q '^Cost  *293,040\.00 ' out

code=0
"$PROGRAM" "$example" --budget 1000 --weight 20000 > out 2> err || code=$?
test "$code" = 1
test ! -s out
grep -q 'the plan is refused' err

code=0
"$PROGRAM" "$example" --budget 400000 --weight 20000 > /dev/full 2> err || code=$?
test "$code" = 3
