#!/bin/sh
# Runs searches that take a few seconds at most, and far longer without their shortcuts.
set -eu

# Runs the program, and saves what it prints in the files out and err.
run() {
  timeout 60 "$PROGRAM" --escape 15 --wheels 40-150 --module 0.1 "$@" > out 2> err ||
    { echo "$*: exit code $?, where 124 means too slow"; exit 1; }
}

# The kept wheels are the last ones.
run --beats 18000000 --pairs 6 --pinions "$(seq -s, 6 16)" --distance 2-9 \
  --keep wheel4=121 --keep wheel5=143 --keep wheel6=91 --best 3
[ "$(cat err)" = '3 of 5,400 trains' ]
diff - out <<'END'
wheel1  pinion1  distance1   wheel2  pinion2  distance2   wheel3  pinion3  distance3   wheel4  pinion4  distance4   wheel5  pinion5  distance5   wheel6  pinion6  distance6   pinion      spread      size
100     11       5.55        100     11       5.55        120     13       6.65        121     13       6.7         143     14       7.85        91      11       5.1         11          121/98      37.4
100     11       5.55        120     13       6.65        100     11       5.55        121     13       6.7         143     14       7.85        91      11       5.1         11          121/98      37.4
120     13       6.65        100     11       5.55        100     11       5.55        121     13       6.7         143     14       7.85        91      11       5.1         11          121/98      37.4
END

# The speeds are in falling order.
run --beats 51590808 --pairs 6 --pinions "$(seq -s, 6 12)" --distance 1-12 \
  --turns 6:8598468/5 --turns 5:716539/5 --turns 4:716539/60 --best 3
[ "$(cat err)" = '3 of 757,344 trains' ]
diff - out <<'END'
wheel1  pinion1  distance1   wheel2  pinion2  distance2   wheel3  pinion3  distance3   wheel4  pinion4  distance4   wheel5  pinion5  distance5   wheel6  pinion6  distance6   pinion      spread      size
83      9        4.6         89      9        4.9         97      10       5.35        135     10       7.25        108     9        5.85        108     9        5.85        9           243/166     33.8
83      9        4.6         89      9        4.9         135     10       7.25        97      10       5.35        108     9        5.85        108     9        5.85        9           243/166     33.8
89      9        4.9         83      9        4.6         97      10       5.35        135     10       7.25        108     9        5.85        108     9        5.85        9           243/166     33.8
END

# The narrow pairs come after the fixed speed.
narrow_last() {
  run --beats 18000 --pairs 6 --pinions "$(seq -s, 6 40)" --distance "$1" --distance "$1" \
    --distance 5-5.2 --distance 5-5.2 --distance 5-5.2 --distance 5-5.2 --turns 2:12 --best 3
}

narrow_last 5-5.4
[ "$(cat err)" = '3 of 196,416 trains' ]
diff - out <<'END'
wheel1  pinion1  distance1   wheel2  pinion2  distance2   wheel3  pinion3  distance3   wheel4  pinion4  distance4   wheel5  pinion5  distance5   wheel6  pinion6  distance6   pinion      spread      size
84      21       5.25        75      25       5           75      25       5           75      27       5.1         72      28       5           70      30       5           21          12/7        30.35
84      21       5.25        75      25       5           75      25       5           75      27       5.1         70      30       5           72      28       5           21          12/7        30.35
84      21       5.25        75      25       5           75      25       5           72      28       5           75      27       5.1         70      30       5           21          12/7        30.35
END

narrow_last 5-7
[ "$(cat err)" = '3 of 3,321,216 trains' ]
