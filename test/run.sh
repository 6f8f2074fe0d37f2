#!/bin/sh
# Runs the built program, $PROGRAM, on the example mine.
set -eu

example=$(dirname "$0")/../example

"$PROGRAM" "$example" --budget 400000 --weight 20000 > out
grep -q '^Fire suppression cylinder  *2  *8  *3  *10 ' out

# README.md quotes these two, to show that a larger budget can give a slightly worse order.
"$PROGRAM" "$example" --budget 250000 --weight 12000 > out
grep -q '^Availability  96\.46%' out
grep -q '^Cost  *232,470\.00 ' out
"$PROGRAM" "$example" --budget 300000 --weight 12000 > out
grep -q '^Availability  96\.43%' out
grep -q '^Cost  *293,040\.00 ' out

code=0
"$PROGRAM" "$example" --budget 1000 --weight 20000 > out 2> err || code=$?
test "$code" = 1
test ! -s out
grep -q 'the plan is refused' err

code=0
"$PROGRAM" "$example" --budget 400000 --weight 20000 > /dev/full 2> err || code=$?
test "$code" = 3

# A target buys less than the budget would. README.md quotes both figures.
"$PROGRAM" "$example" --budget 250000 --weight 12000 --target 95 > out
grep -q '^Availability  95\.00%' out
grep -q '^Cost  *179,500\.00 ' out

# A floor for the mill costs the mine some availability.
mkdir floored
cp "$example"/parts.csv "$example"/uses.csv floored
sed '1s/$/,floor_percent/; 1!s/$/,/; /^Ball mill/s/$/98/' "$example"/machines.csv > floored/machines.csv
"$PROGRAM" floored --budget 250000 --weight 12000 > out
grep -q '^Availability  94\.80%' out
grep -q '^Ball mill  *1  *98\.00%  *35\.29%  *98\.39%' out

# What a capped part can't take goes to the others. Striking out the extra tires would leave 93.85%.
mkdir capped
cp "$example"/machines.csv "$example"/uses.csv capped
sed '1s/$/,max_packs/; 1!s/$/,/; /^Tire/s/$/6/' "$example"/parts.csv > capped/parts.csv
"$PROGRAM" capped --budget 250000 --weight 12000 > out
grep -q '^Availability  94\.54%' out
test "$(tail -1 out)" = 'Tire is at its cap of 6.'

"$PROGRAM" --help > out
grep -q floor_percent out
grep -q max_packs out
grep -q -e '--target PERCENT' out
