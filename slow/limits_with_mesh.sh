#!/bin/sh
# Runs the built program, $PROGRAM, in an empty folder. It takes about a minute and a half, since
# these lengths support over a hundred groups.
set -eu

# The most fish that a sample can have, spread evenly up to the greatest length.
awk 'BEGIN {
  print "date,length,count"
  for (i = 1; i <= 100000; i++) print "2026-01-15," i ",10000"
}' > limits.csv
"$PROGRAM" limits.csv --mesh 13 > limits.svg
grep -q '1,000,000,000 fish measured in 1 sample' limits.svg
