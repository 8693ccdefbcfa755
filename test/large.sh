#!/bin/sh
# Runs a search among 2 * 10^11 trains, and checks every line that it prints.
set -eu

"$PROGRAM" --beats 1800000 --escape 15 --pairs 5 --wheels 60-100 --pinions 6,7,8,10,12 \
  --module 0.15 --distance 5-8 > out 2> err

# This count was worked out another way, by tallying the ratios of two pairs and of three.
[ "$(cat err)" = '655,230 trains' ]
[ "$(sed 1d out | wc -l)" -eq 655230 ]
[ "$(sed 1d out | LC_ALL=C sort -u | wc -l)" -eq 655230 ]

# These products are small enough for awk to hold exactly. Distances are in thousandths.
LC_ALL=C awk 'NR > 1 {
  beats = 2 * 15
  pinions = 1
  for (i = 1; i <= 15; i += 3) {
    beats *= $i
    pinions *= $(i + 1)
    distance = 75 * ($i + $(i + 1))
    if ($i < 60 || $i > 100 || $(i + 1) !~ /^(6|7|8|10|12)$/) wrong = 1
    if (distance < 5000 || distance > 8000 || distance / 1000 != $(i + 2)) wrong = 1
  }
  if (wrong || NF != 15 || beats != 1800000 * pinions) { print "wrong train: " $0; exit 1 }
}' out

# A huge shortlist has the same rows. Sorting them by size, stably, gives the order that it must have.
"$PROGRAM" --beats 1800000 --escape 15 --pairs 5 --wheels 60-100 --pinions 6,7,8,10,12 \
  --module 0.15 --distance 5-8 --best 9223372036854775807 --by size > best 2> err
[ "$(cat err)" = '655,230 of 655,230 trains' ]
LC_ALL=C awk 'NR > 1 { $16 = $3 + $6 + $9 + $12 + $15; print }' out | LC_ALL=C sort -s -n -k16,16 > expected
sed 1d best | tr -s ' ' | cmp - expected

# Keeping two parts leaves just the rows that have them, in the same order.
"$PROGRAM" --beats 1800000 --escape 15 --pairs 5 --wheels 60-100 --pinions 6,7,8,10,12 \
  --module 0.15 --distance 5-8 --keep wheel5=70 --keep pinion2=8 > kept 2> err
LC_ALL=C awk 'NR == 1 || ($13 == 70 && $5 == 8)' out | cmp - kept
