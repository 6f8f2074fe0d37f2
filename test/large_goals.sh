#!/bin/sh
# Plans a made-up mine to a floor for every machine and a target. It's large enough that the search
# looks at fewer days than the report does. The limits are those that a run with too little asks for.
set -eu

awk -v kinds="${KINDS:-6}" -f "$(dirname "$0")/large_mine.awk"
awk 'NR == 1 { print $0 ",floor_percent"; next } { print $0 "," (NR % 4 ? 90 + NR % 7 : 100) }' \
  machines.csv > floored
mv floored machines.csv

code=0
"$PROGRAM" . --budget 2000000 --weight 100000 --target 98 > out 2> err || code=$?
test "$code" = 4
test ! -s out
amounts=$(tr -d , < err | sed -n 's/.* costs \(.*\) and weighs \(.*\) kg\.$/--budget \1 --weight \2/p')

for target in "--target 98" ""; do
  "$PROGRAM" . $amounts $target > out
  head -4 out
  if [ -n "$target" ]; then grep -q '^Availability  98\.0' out; fi
  sed -n '/^AVAILABILITY BY MACHINE/,/^$/p' out | awk '
    NR > 2 && NF { seen = 1; if (NF != 5 || $5 + 0 < $3 + 0) { print $1 " is below its floor"; wrong = 1 } }
    END { exit wrong || !seen }
  '
done
