#!/bin/sh
# Plans a made-up mine with the built program, and adds up the printed order. The mine has about
# 100 parts for each kind of machine.
set -eu

kinds=${KINDS:-20}
budget=$((kinds * 1000000))
weight=$((kinds * 30000))

awk -v kinds="$kinds" -f "$(dirname "$0")/large_mine.awk"
"$PROGRAM" . --budget "$budget" --weight "$weight" > out
head -3 out
grep -q '^Availability  99\.' out

# Prices, weights, pack sizes and minimums come from parts.csv, and only the quantities from out.
sed -n '/^ORDER/,/^$/p' out | tr -d , | awk 'NR > 2 && NF { print $1 "," $2 "," $3 }' > ordered
awk -F , -v budget="$budget" -v weight="$weight" '
  NR == FNR { packs[$1] = $2; pieces[$1] = $3; next }
  FNR == 1 { next }
  pieces[$1] != packs[$1] * $2 { print $1 " is not in whole packs"; wrong = 1 }
  $5 + pieces[$1] < $6 + 0 { print $1 " is below its minimum"; wrong = 1 }
  { cents += packs[$1] * int($3 * 100 + 0.5); grams += packs[$1] * int($4 * 1000 + 0.5) }
  END {
    if (cents > budget * 100 || grams > weight * 1000) { print "the order is over a limit"; wrong = 1 }
    if (cents < budget * 99 && grams < weight * 990) { print "both limits are unused"; wrong = 1 }
    exit wrong
  }
' ordered parts.csv
