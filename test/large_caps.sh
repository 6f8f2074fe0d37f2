#!/bin/sh
# Plans a made-up mine with a cap on every tenth part, and checks the printed order and the end of
# the report against parts.csv. A target that the caps rule out is then out of reach at any price.
set -eu

kinds=${KINDS:-6}
limits="--budget $((kinds * 1000000)) --weight $((kinds * 30000))"

# No minimum here needs more than two packs.
awk -v kinds="$kinds" -f "$(dirname "$0")/large_mine.awk"
awk -F , '
  NR == 1 { print $0 ",max_packs"; next }
  { print $0 "," (NR % 10 ? "" : NR % 3 + ($6 == "" ? 0 : 2)) }
' parts.csv > capped
mv capped parts.csv

"$PROGRAM" . $limits > out
head -3 out
sed -n '/^ORDER/,/^$/p' out | tr -d , | awk 'NR > 2 && NF { print $1 "," $2 }' > ordered
awk -F , '
  NR == FNR { packs[$1] = $2; next }
  FNR == 1 || $9 == "" { next }
  packs[$1] + 0 > $9 { print $1 " is over its cap" > "/dev/stderr"; exit 1 }
  packs[$1] + 0 == $9 { print $1 " is at its cap of " $9 "." }
' ordered parts.csv > at_caps
test -s at_caps
tail -n "$(wc -l < at_caps)" out | cmp - at_caps

code=0
"$PROGRAM" . $limits --target 99 > out 2> err || code=$?
test "$code" = 4
grep -q 'no order was found' err
