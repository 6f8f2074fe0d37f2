#!/bin/sh
# Plans a mine of 10,000 parts with the built program, and adds up the printed order.
set -eu

awk -v kinds=100 -f "$(dirname "$0")/large_mine.awk"
"$PROGRAM" . --budget 100000000 --weight 3000000 > out
head -3 out
grep -q '^Availability  99\.' out

# Prices, weights, pack sizes and minimums come from parts.csv, and only the quantities from out.
sed -n '/^ORDER/,/^$/p' out | tr -d , | awk 'NR > 2 && NF { print $1 "," $2 "," $3 }' > ordered
awk -F , '
  NR == FNR { packs[$1] = $2; pieces[$1] = $3; next }
  FNR == 1 { next }
  pieces[$1] != packs[$1] * $2 { print $1 " is not in whole packs"; wrong = 1 }
  $5 + pieces[$1] < $6 + 0 { print $1 " is below its minimum"; wrong = 1 }
  { cents += packs[$1] * int($3 * 100 + 0.5); grams += packs[$1] * int($4 * 1000 + 0.5) }
  END {
    if (cents > 1e10 || grams > 3e9) { print "the order is over a limit"; wrong = 1 }
    if (cents < 0.99e10 && grams < 2.97e9) { print "the order leaves both limits unused"; wrong = 1 }
    exit wrong
  }
' ordered parts.csv
