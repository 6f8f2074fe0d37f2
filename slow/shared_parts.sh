#!/bin/sh
# Plans a mine whose 100 kinds of machine all use the same 50 parts, and fails if that takes over a
# minute. It should take about 20 s. Give it the built program's path.
set -eu

program=$(realpath "$1")
folder=$(mktemp -d)
trap 'rm -r "$folder"' EXIT
cd "$folder"

awk 'BEGIN {
  print "machine,count,importance" > "machines.csv"
  print "part,pack_size,pack_price,pack_kg,on_hand,essential_minimum,repair_days,scrap_percent" > "parts.csv"
  print "parent,part,quantity,failures_per_year" > "uses.csv"
  for (p = 0; p < 50; p++) printf "part%d,1,%d,1,,,,\n", p, 10 * 1.1 ^ p > "parts.csv"
  for (m = 0; m < 100; m++) {
    printf "machine%d,2,\n", m > "machines.csv"
    for (p = 0; p < 50; p++) printf "machine%d,part%d,1,0.%02d\n", m, p, 1 + (7 * m + 11 * p) % 30 > "uses.csv"
  }
}'

timeout 60 "$program" . --budget 450000 --weight 100000 > out
head -3 out
grep -q '^Availability  99\.' out
