#!/bin/sh
# Checks that a train is printed as soon as it's found, even to a file.
. "$(dirname "$0")/common.sh"

# The first pinions give a train, and the search then goes on for many minutes without another.
for turns in '' '--turns 1:61/7'; do
  rm -f out
  start --beats 5751219389918430/5764801 --escape 15 --pairs 8 --wheels 40-120 \
    --pinions "$(seq -s, 7 20)" --module 0.15 --distance 0-99 $turns
  for _ in $(seq 100); do
    [ -s out ] && break
    sleep 0.1
  done
  kill $search || true
  wait $search || true
  expect_text out '61      7        5.1         61      7        5.1'
done
