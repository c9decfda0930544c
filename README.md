# groovefill

Generates a test seam whose root gap and bevels wander smoothly, from a seed and a joint recipe, and
plans the beads and layers that fill its single-V groove. It prints a table of beads per station and
a list of breakpoints. It can also save every bead as CSV, and an SVG with a plan view of where the
counts change and the cross-sections.

Build it with `stet release -o out/groovefill`, and then:

    out/groovefill --seed 4 --svg plan.svg
    out/groovefill --thickness 40 --bevel 20 --gap 5 --min-area 25 --max-area 35 --csv beads.csv
    out/groovefill --help

`--help` lists the recipe's options and their defaults. Lengths are in mm, areas in mm², and a bevel
is one plate's angle from upright. The exit code is 1 if no plan is found, 2 for a wrong option, and
3 if output can't be written.

## Reading the plan
[test/seed-4.txt](test/seed-4.txt) is a short sample. Stations count from 0, and layers from 1 at
the root. A count holds from its breakpoint up to the next one. At a `flush` breakpoint the old
count and the new one both fit at the same height, and at a `step` the layer's surface jumps.

The CSV has a row for each bead at each station, with its area and its four corners. Heights are
from the plates' underside, and offsets from the middle of the gap. A bead takes an equal share of
the groove's width at every height, so its sides bend where the walls do, at the top of the root
face and at the plate's surface.

The SVG has the sections at both ends, at the smallest and the largest groove, and at each
breakpoint. `--all-sections` draws every station.

## How it plans
Layers are laid from the root up, and each aims to be level. Where the groove wanders, the beads
grow or shrink within their range. Past that, the layer either sinks or rises a little, or gains or
loses a bead, whichever costs less over the whole seam.

The search doesn't go back to move a lower layer, so it can miss a plan. On random recipes for 4 to
25 mm plate it missed about 1 in 100 of those that had one. A wider range of areas helps. A 100 m
seam with a station every millimeter takes a few seconds.

## What's proved, and what isn't
Proved, for every plan that's made, at every station:
- Every bead's area, as an equal share of its layer's, is within the process's range. Areas are
  exact to a square micrometer for the bevels' slopes, which are rounded to five places.
- A layer's count changes at each of its breakpoints, and nowhere else.
- The beads of a layer reach from wall to wall, and meet without overlapping, at any height.
- The first layer starts at the root, each of the others lies on the one below, and all have an
  allowed thickness.
- The final layer reaches the cap height, and no layer goes past the allowed reinforcement.

Checked on every run, which stops if they fail: the gap and the bevels are within their tolerances,
and the counts that the search chose really fit.

Only tested:
- That the seam is smooth, and that a seed always gives the same one.
- That a plan is found for ordinary recipes, and has few breakpoints.
- Where the walls are for a given gap and bevel, and the labels `flush` and `step`.
- That the table, the CSV and the SVG show the plan faithfully. An audit works the rules out again
  from the printed numbers alone.
