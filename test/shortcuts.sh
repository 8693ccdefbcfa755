#!/bin/sh
# Runs searches that take a few seconds at most, and far longer without their shortcuts.
. "$(dirname "$0")/common.sh"

shop='--escape 15 --wheels 40-150 --module 0.1'
wide="$shop --pinions $(seq -s, 6 16) --distance 2-9"

# The kept wheels are the last ones.
expect_trains '3 of 5,400 trains' --beats 18000000 --pairs 6 $wide \
  --keep wheel4=121 --keep wheel5=143 --keep wheel6=91 --best 3
expect_lines out <<'END'
wheel1  pinion1  distance1   wheel2  pinion2  distance2   wheel3  pinion3  distance3   wheel4  pinion4  distance4   wheel5  pinion5  distance5   wheel6  pinion6  distance6   pinion      spread      size
100     11       5.55        100     11       5.55        120     13       6.65        121     13       6.7         143     14       7.85        91      11       5.1         11          121/98      37.4
100     11       5.55        120     13       6.65        100     11       5.55        121     13       6.7         143     14       7.85        91      11       5.1         11          121/98      37.4
120     13       6.65        100     11       5.55        100     11       5.55        121     13       6.7         143     14       7.85        91      11       5.1         11          121/98      37.4
END

# Without the speeds, this would have over six billion trains.
expect_trains '3 of 66,000 trains' --beats 1800000 --pairs 5 $wide \
  --turns 1:8 --turns 2:60 --turns 3:600 --turns 4:6000 --best 3
expect_lines out <<'END'
wheel1  pinion1  distance1   wheel2  pinion2  distance2   wheel3  pinion3  distance3   wheel4  pinion4  distance4   wheel5  pinion5  distance5   pinion      spread      size
120     15       6.75        120     16       6.8         150     15       8.25        150     15       8.25        150     15       8.25        15          4/3         38.3
128     16       7.2         120     16       6.8         150     15       8.25        150     15       8.25        150     15       8.25        15          4/3         38.75
112     14       6.3         105     14       5.95        140     14       7.7         140     14       7.7         140     14       7.7         14          4/3         35.35
END

# The speeds are in falling order.
expect_trains '3 of 757,344 trains' --beats 51590808 --pairs 6 $shop --pinions "$(seq -s, 6 12)" \
  --distance 1-12 --turns 6:8598468/5 --turns 5:716539/5 --turns 4:716539/60 --best 3
expect_lines out <<'END'
wheel1  pinion1  distance1   wheel2  pinion2  distance2   wheel3  pinion3  distance3   wheel4  pinion4  distance4   wheel5  pinion5  distance5   wheel6  pinion6  distance6   pinion      spread      size
83      9        4.6         89      9        4.9         97      10       5.35        135     10       7.25        108     9        5.85        108     9        5.85        9           243/166     33.8
83      9        4.6         89      9        4.9         135     10       7.25        97      10       5.35        108     9        5.85        108     9        5.85        9           243/166     33.8
89      9        4.9         83      9        4.6         97      10       5.35        135     10       7.25        108     9        5.85        108     9        5.85        9           243/166     33.8
END

# The last five pairs need the wheels 79, 83, 89, 97 and 101 in some order, and so have 120 ways to
# work. Their 161,051 sets of pinions are tried once, and not again for each start that works.
expect_trains '1,146 trains' --beats 1800 --pairs 2 $wide
expect_trains '137,520 trains' --beats 10291076425800/59049 --pairs 7 $wide --turns 2:60
expect_different_rows $((1146 * 120))
sed 1d out | sort -c -n -k2,2 -k5,5 -k8,8 -k11,11 -k14,14 -k17,17 -k20,20 \
  -k1,1 -k4,4 -k7,7 -k10,10 -k13,13 -k16,16 ||
  fail 'expected the rows in order of their pinions, and then of their wheels'

# Four narrow pairs come after the fixed speed.
six_pairs="--beats 18000 --pairs 6 $shop --pinions $(seq -s, 6 40) --turns 2:12 --best 3"
narrow='--distance 5-5.2 --distance 5-5.2 --distance 5-5.2 --distance 5-5.2'

expect_trains '3 of 196,416 trains' $six_pairs --distance 5-5.4 --distance 5-5.4 $narrow
expect_lines out <<'END'
wheel1  pinion1  distance1   wheel2  pinion2  distance2   wheel3  pinion3  distance3   wheel4  pinion4  distance4   wheel5  pinion5  distance5   wheel6  pinion6  distance6   pinion      spread      size
84      21       5.25        75      25       5           75      25       5           75      27       5.1         72      28       5           70      30       5           21          12/7        30.35
84      21       5.25        75      25       5           75      25       5           75      27       5.1         70      30       5           72      28       5           21          12/7        30.35
84      21       5.25        75      25       5           75      25       5           72      28       5           75      27       5.1         70      30       5           21          12/7        30.35
END

expect_trains '3 of 3,321,216 trains' $six_pairs --distance 5-7 --distance 5-7 $narrow
