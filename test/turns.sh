#!/bin/sh
# Runs searches with wide limits and fixed speeds.
set -eu

wide='--escape 15 --wheels 40-150 --pinions 6,7,8,9,10,11,12,13,14,15,16 --module 0.1 --distance 2-9'

# The last five pairs need the wheels 79, 83, 89, 97 and 101 in some order, and so have 120 ways to
# work. Their 161,051 sets of pinions are tried once, and not again for each start that works.
"$PROGRAM" --beats 10291076425800/59049 --pairs 7 $wide --turns 2:60 > out 2> err
[ "$(cat err)" = '137,520 trains' ]
"$PROGRAM" --beats 1800 --pairs 2 $wide > starts 2> err
[ "$(cat err)" = '1,146 trains' ]
[ "$(sed 1d out | LC_ALL=C sort -u | wc -l)" -eq $((1146 * 120)) ]
sed 1d out | LC_ALL=C sort -c -n -k2,2 -k5,5 -k8,8 -k11,11 -k14,14 -k17,17 -k20,20 \
  -k1,1 -k4,4 -k7,7 -k10,10 -k13,13 -k16,16

# Without the speeds, this would have over six billion trains.
"$PROGRAM" --beats 1800000 --pairs 5 $wide --turns 1:8 --turns 2:60 --turns 3:600 --turns 4:6000 \
  --best 3 > out 2> err
[ "$(cat err)" = '3 of 66,000 trains' ]
diff - out <<'END'
wheel1  pinion1  distance1   wheel2  pinion2  distance2   wheel3  pinion3  distance3   wheel4  pinion4  distance4   wheel5  pinion5  distance5   pinion      spread      size
120     15       6.75        120     16       6.8         150     15       8.25        150     15       8.25        150     15       8.25        15          4/3         38.3
128     16       7.2         120     16       6.8         150     15       8.25        150     15       8.25        150     15       8.25        15          4/3         38.75
112     14       6.3         105     14       5.95        140     14       7.7         140     14       7.7         140     14       7.7         14          4/3         35.35
END
