#!/bin/sh
# However narrow the range of areas is, down to half a percent, each of these seams gets a plan
# within 15 s. This takes two minutes, so the gate leaves it out. Set PROGRAM to the built tool.
set -eu

for seam in \
  '--length 100000 --spacing 1 --thickness 40' \
  '--length 100000 --spacing 10 --thickness 100' \
  '--length 20000 --spacing 10 --thickness 150 --cap-overlap 2' \
  '--thickness 300'
do
  for most in 22 21 20.5 20.1; do
    timeout 15 "$PROGRAM" $seam --min-area 20 --max-area $most > /dev/null ||
      echo "no plan in time: $seam --max-area $most"
  done
done | awk '{ print } END { exit NR > 0 }'
