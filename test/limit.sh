#!/bin/sh
# Fits as many pairs as are allowed, and is refused one more. It runs in an empty folder.
set -eu

awk 'BEGIN {
  print "from_r,from_g,from_b,to_r,to_g,to_b"
  for (at = 0; at < 20000; at++) {
    red = int(rand() * 240); green = int(rand() * 240); blue = int(rand() * 240)
    printf "%d,%d,%d,%d,%d,%d\n", red, green, blue, red + 4 + rand() * 3, green, blue + rand() * 3
  }
}' > pairs.csv
"$PROGRAM" pairs.csv out > summary
grep -q '^20,000 pairs' summary

echo 1,2,3,4,5,6 >> pairs.csv
code=0
"$PROGRAM" pairs.csv refused 2> err || code=$?
[ "$code" = 2 ] && [ ! -e refused ] || exit 1
grep -qF 'more than 20,000 pairs' err
