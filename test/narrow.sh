#!/bin/sh
# Plans long seams and a thick plate with a narrow range of areas. Each should take under 15 s, and
# gets twice that in processor time, since this machine may be slow or busy.
set -eu
ulimit -t 30

for recipe in \
  '--length 100000 --spacing 1 --thickness 40 --max-area 21' \
  '--length 100000 --spacing 10 --thickness 100 --max-area 21' \
  '--thickness 300 --max-area 20.5'
do
  "$PROGRAM" --min-area 20 $recipe > table.txt || { echo "no plan in time: $recipe"; exit 1; }
  grep -q '^Breakpoints$' table.txt
done
