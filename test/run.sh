#!/bin/sh
# Tests the output and exit codes of the built program, $PROGRAM. It runs in an empty folder.
set -eu

# Runs the program, saves what it prints in the files out and err, and checks its exit code.
expect_exit() {
  expected_code=$1
  shift
  code=0
  "$PROGRAM" "$@" > out 2> err || code=$?
  if [ "$code" != "$expected_code" ]; then
    echo "$*: expected exit code $expected_code, but got $code: $(cat err)"
    exit 1
  fi
}

expect_text() {
  grep -qF -- "$2" "$1" || { echo "expected '$2' in $1, but got: $(cat "$1")"; exit 1; }
}

shop='--escape 15 --wheels 60-100 --pinions 6,7,8,10,12 --module 0.15 --distance 5-8'

expect_exit 0 --beats 18000 --pairs 3 $shop
expect_text out '80      10       6.75        75      10       6.375       80      8        6.6'

expect_exit 1 --beats 18001 --pairs 3 $shop
expect_exit 2 --beats 18000 $shop
expect_text err '--pairs is needed'

expect_exit 0 --help
for option in '--distance LOW-HIGH' '--turns PAIR:RATE' '--keep PART=TEETH' '--best N' '--by LIST'; do
  expect_text out "$option"
done
expect_text out 'from 1 to 100'

# A full disk stops a search that would otherwise run for hours, and is never reported as success.
if [ -c /dev/full ]; then
  for pairs in 2 8; do
    code=0
    "$PROGRAM" --beats 18000 --escape 15 --pairs $pairs --wheels 20-200 --pinions 6,7,8,10,12 \
      --module 0.15 --distance 0-99 > /dev/full 2> err || code=$?
    [ "$code" = 101 ] || { echo "expected exit code 101 for a full disk, but got $code"; exit 1; }
    expect_text err 'the list is incomplete'
  done

  code=0
  "$PROGRAM" --beats 18000 --pairs 3 $shop --best 1 > /dev/full 2> err || code=$?
  [ "$code" = 101 ] || { echo "expected exit code 101 for a lost shortlist, but got $code"; exit 1; }
  expect_text err 'the list is incomplete'
fi

# The first pinions give a train, and the search then goes on for many minutes without another.
for turns in '' '--turns 1:61/7'; do
  rm -f sparse
  "$PROGRAM" --beats 5751219389918430/5764801 --escape 15 --pairs 8 --wheels 40-120 \
    --pinions 7,8,9,10,11,12,13,14,15,16,17,18,19,20 --module 0.15 --distance 0-99 $turns \
    > sparse 2> err &
  search=$!
  for _ in $(seq 100); do
    [ -s sparse ] && break
    sleep 0.1
  done
  kill $search || true
  wait $search || true
  expect_text sparse '61      7        5.1         61      7        5.1'
done
