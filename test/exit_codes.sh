#!/bin/sh
# Checks each exit code, with what the program prints for it.
. "$(dirname "$0")/common.sh"

shop='--escape 15 --wheels 60-100 --pinions 6,7,8,10,12 --module 0.15 --distance 5-8'

expect_exit 0 --beats 18000 --pairs 3 $shop
expect_text out '80      10       6.75        75      10       6.375       80      8        6.6'

expect_exit 1 --beats 18001 --pairs 3 $shop
expect_exit 2 --beats 18000 $shop
expect_text err '--pairs is needed'

expect_exit 0 --help
for option in '--distance LOW-HIGH' '--turns PAIR:RATE' '--keep PART=TEETH' '--best N' '--by LIST'; do
  expect_text out "$option"
done
expect_text out 'from 1 to 100'

# A full disk stops a search that would otherwise run for hours, and is never reported as success.
if [ -c /dev/full ]; then
  output=/dev/full
  for pairs in 2 8; do
    expect_exit 101 --beats 18000 --escape 15 --pairs $pairs --wheels 20-200 \
      --pinions 6,7,8,10,12 --module 0.15 --distance 0-99
    expect_text err 'the list is incomplete'
  done

  expect_exit 101 --beats 18000 --pairs 3 $shop --best 1
  expect_text err 'the list is incomplete'
fi
