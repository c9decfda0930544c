#!/bin/sh
# Plans a 20 m seam in 100 mm plate with the built program, $PROGRAM, and checks each of its 600,000
# or so beads.
set -eu

"$PROGRAM" --length 20000 --spacing 10 --thickness 100 --csv beads.csv --svg plan.svg > table.txt

awk -F, '
  function wrong(rule) { print "line " NR ": " rule; failed = 1; exit 1 }
  function check_cap() { if (top < 101.5 || top > 103) wrong("the cap is out of range") }

  NR == 1 { next }
  $9 < 16 || $9 > 22 { wrong("the area is out of range") }
  $8 > 1 && ($11 != bottom_right || $14 != top_right) { wrong("the beads do not meet") }
  $8 == 1 && $6 > 1 && $10 != top { wrong("the layer is not on the one below") }
  $8 == 1 && $6 == 1 && NR > 2 { check_cap() }
  $8 == 1 { if ($1 > 0 && count[$6] != $7) print "L" $6, $1; count[$6] = $7 }
  { station = $1; top = $13; bottom_right = $12; top_right = $15 }
  END { if (failed) exit 1; check_cap(); if (station != 2000) wrong("stations are missing") }
' beads.csv > changes || { tail -n 1 changes; exit 1; }

# The counts change at just the breakpoints that are listed, and each of those is drawn.
sort changes > found
sed '1,/^layer  *station/d' table.txt | awk '{ print $1, $2 }' | sort > listed
test -s listed
diff found listed
test "$(grep -c 'class=.breakpoint' plan.svg)" -eq "$(wc -l < listed)"
test "$(tail -n 1 plan.svg)" = '</svg>'

# The same seam with a root pass, and a cap that has its own beads and lies on the plates.
"$PROGRAM" --length 20000 --spacing 10 --thickness 100 --root-min-area 7 --root-max-area 14 \
  --cap-min-area 11 --cap-max-area 14 --cap-overlap 2 --csv beads.csv --svg plan.svg > table.txt

awk -F, '
  function wrong(rule) { print "line " NR ": " rule; failed = 1; exit 1 }

  NR == 1 { next }
  $6 == 1 && ($7 != 1 || $9 < 7 || $9 > 14 || $13 < 1.5) { wrong("this is no root pass") }
  $6 > 1 && $13 <= 100 && ($9 < 16 || $9 > 22) { wrong("a fill bead is out of range") }
  $13 > 100 && ($9 < 11 || $9 > 14 || $10 > 100) { wrong("a cap bead is out of range") }
  $13 > 100 && $8 == 1 { caps += 1 }
  END { if (failed) exit 1; if (caps != 2001) wrong("each station should have one cap") }
' beads.csv

# A cap that can't fit on a thick plate is refused without stacking every number of layers.
code=0
timeout 60 "$PROGRAM" --thickness 600 --cap-overlap 20 2> refusal || code=$?
test "$code" -eq 1
grep -q 'at 0 mm along the seam' refusal

# The long seam again, with a limit on the width. Offsets are compared in micrometers.
"$PROGRAM" --length 20000 --spacing 10 --thickness 100 --max-width 7 --csv beads.csv > table.txt

awk -F, '
  function wrong(rule) { print "line " NR ": " rule; failed = 1; exit 1 }

  NR == 1 { next }
  ($15 - $14) * 1000 > 7000.5 { wrong("the bead is too wide") }
  $9 < 16 || $9 > 22 { wrong("the area is out of range") }
  { station = $1 }
  END { if (failed) exit 1; if (station != 2000) wrong("stations are missing") }
' beads.csv

# The thickest plate is planned without stacking every number of layers that the limit rules out.
timeout 60 "$PROGRAM" --thickness 1000 --gap 8 --max-width 5 > table.txt
grep -q '^Beads at most 5 mm wide$' table.txt
