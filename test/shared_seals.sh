#!/bin/sh
# Plans a mine whose assemblies share two seals, and the same mine with two seals for each assembly.
# Sharing mustn't take more of the processor's time, or give less availability.
set -eu

# Prints the availability, and the seconds that it took.
plan() (
  awk -v assemblies="${ASSEMBLIES:-100}" -v rate="${RATE:-0.5}" -v shared="$1" \
    -f "$(dirname "$0")/sealed_mine.awk"
  "$PROGRAM" . --budget "${BUDGET:-1000000}" --weight 10000 > out
  times > seconds
  awk 'NR == 1 { printf "%s ", $2 + 0 }' out
  awk -F '[ms]' 'NR == 2 { print 60 * $1 + $2 }' seconds
)

plan 0 > own
plan 1 > shared
paste own shared | awk -v least="${LEAST:-97.4}" '
  { print "own seals: " $1 "% in " $2 " s; shared: " $3 "% in " $4 " s" }
  { exit !($3 >= $1 && $3 >= least && $4 <= $2) }
'
