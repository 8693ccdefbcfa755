#!/bin/sh
# Runs a search among 2 * 10^11 trains, and checks every line that it prints.
. "$(dirname "$0")/common.sh"

large='--beats 1800000 --escape 15 --pairs 5 --wheels 60-100 --pinions 6,7,8,10,12
  --module 0.15 --distance 5-8'

# This count was worked out another way, by tallying the ratios of two pairs and of three.
expect_trains '655,230 trains' $large
expect_equal 'the number of rows' 655230 $(($(sed 1d out | wc -l)))
expect_different_rows 655230

# These products are small enough for awk to hold exactly. Distances are in thousandths.
awk 'NR > 1 {
  beats = 2 * 15
  pinions = 1
  for (i = 1; i <= 15; i += 3) {
    beats *= $i
    pinions *= $(i + 1)
    distance = 75 * ($i + $(i + 1))
    if ($i < 60 || $i > 100 || $(i + 1) !~ /^(6|7|8|10|12)$/) wrong = 1
    if (distance < 5000 || distance > 8000 || distance / 1000 != $(i + 2)) wrong = 1
  }
  if (wrong || NF != 15 || beats != 1800000 * pinions) { print "wrong train: " $0; exit 1 }
}' out || fail 'expected every train to work'

mv out all

# A huge shortlist has the same rows. Sorting them by size, stably, gives the order that it must have.
expect_trains '655,230 of 655,230 trains' $large --best 9223372036854775807 --by size
sed 1d out | tr -s ' ' > best
awk 'NR > 1 { $16 = $3 + $6 + $9 + $12 + $15; print }' all | sort -s -n -k16,16 | expect_lines best

# Keeping two parts leaves just the rows that have them, in the same order.
expect_exit 0 $large --keep wheel5=70 --keep pinion2=8
awk 'NR == 1 || ($13 == 70 && $5 == 8)' all | expect_lines out
