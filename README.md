# groovefill

groovefill makes up a weld seam, and plans the beads that fill it. It's for welding engineers and
the writers of path-planning software, who can compare their own planner's output with its plan, or
use the plan for trial welds.

The seam is a V-shaped groove between two plates. The gap between the plates and their bevels wander
smoothly along it, as they do in a real fit-up. You give a recipe, which is the joint's sizes and
the limits on a bead, and a seed, which picks one seam. The same seed and recipe always give the
same plan.

## A first plan
A plan uses these words:
- A **station** is a place along the seam where the groove is measured and its beads are planned.
  Stations are evenly spaced, with one more at the seam's end, and count from 0.
- A **layer** is a row of beads that lie side by side, from one wall of the groove to the other.
  Layers count from 1 at the bottom, which is the root. The final layer is the cap, and the ones
  between are the fill. A layer's count is the number of beads that it has.
- A **breakpoint** is a station where a layer's count changes, as the groove widens or narrows. The
  new count holds up to that layer's next breakpoint.
- A breakpoint is **`flush`** if the layer's top carries on smoothly there, at a height that suits
  both the old count and the new one.
- Otherwise it's a **`step`**, and the welder should expect the layer's surface to jump there.

Build the program:

    stet release -o out/groovefill

Then plan a 500 mm seam in 12 mm plate, with a gap of 8 ± 4 mm and a station every 100 mm:

    out/groovefill --seed 44 --thickness 12 --gap 8 --gap-wander 4 --length 500 --spacing 100

It prints this:

```text
Seam 44: 500 mm long in 12 mm plate, root face 1.5 mm, gap 8 ± 4 mm, bevels 25 ± 5°
Beads 16 to 22 mm², layers 1.5 to 6.5 mm thick (3 preferred), cap 1.5 to 3 mm high

Beads per station (L1 is the root layer, and * marks a breakpoint)
station    at mm  gap mm  left °  right °  L1   L2   L3   L4   beads  least mm²  most mm²  cap mm
      0    0.000   9.617   24.61    25.83   2    2    4    3      11      16.00     20.67   1.500
      1  100.000  10.970   26.92    25.80   2    2    4    3      11      17.90     22.00   1.500
      2  200.000  10.609   27.76    25.12   2    2    3*   3      10      19.93     22.00   1.500
      3  300.000   9.619   26.29    23.72   2    2    3    3      10      17.79     20.62   1.500
      4  400.000   7.665   24.18    22.04   2    2    3    3      10      16.00     17.24   1.641
      5  500.000   5.844   22.45    21.21   2    2    3    2*      9      16.00     16.01   2.085

Breakpoints
layer  station    at mm  from  to  surface
   L3        2  200.000     4   3    flush
   L4        5  500.000     3   2     step
```

The first two lines give the recipe, with the defaults filled in. The heading and the stations are
enough to make the plan again, since the wavelength is only left out if it's the usual 600 mm.

Each row of the table is a station. It gives the gap and the two bevels there, and then the count in
each of the layers L1 to L4. The last columns are the total of those beads, the areas of the
smallest and the largest of them, and the cap's height above the plate.

As this groove narrows, L3 goes from four beads to three at station 2. Either count would fit there,
so that breakpoint is `flush`. The cap goes from three beads to two at station 5. Three would be
under the least area of 16 mm² there, so that one is a `step`.

Areas and widths hold only at stations, and a wide spacing like this one can hide a jump. Use a
finer `--spacing` before you weld from a plan. Only memory limits the number of stations.

## Options and files
`out/groovefill --help` lists the options and their defaults. Lengths are in mm, areas are in mm²,
and a bevel is one plate's angle from upright. The exit code is 1 if no plan is found, 2 for a wrong
option, and 3 if output can't be written.

`--svg` saves a drawing as well, and `--csv` saves a list of every bead:

    out/groovefill --seed 4 --svg plan.svg
    out/groovefill --thickness 40 --bevel 20 --gap 5 --min-area 25 --max-area 35 --csv beads.csv

The SVG has a plan view of where the counts change. It also has the cross-sections at both ends, at
the smallest and the largest groove, and at each breakpoint. `--all-sections` draws every station.

The CSV has a row for each bead at each station, with its area and its four corners. Heights are
from the plates' underside, and offsets are from the middle of the gap. A bead takes an equal share
of the groove's width at every height, so its sides bend where the walls do. That's at the plate's
surface, and at the top of the root face, which is the upright part of a plate's edge.

`--csv` and `--svg` can't name the regular file that standard output goes to, as in
`--csv p.txt > p.txt`. `/dev/stdout` and `/dev/null` work as paths.

## Steps and jumps
A breakpoint is a `step` if the old count's area would be out of its layer's range there. It's also
a `step` if its layer's top differs from the station before by more than 0.2 mm plus a hundredth of
the distance between them, for any reason. Otherwise it's `flush`. At a station with no `step`, tops
move only as the groove's wander calls for, or a little to make a breakpoint `flush`, unless the
planner can neither avoid a jump nor list it.

The cap aims for the cap height, and is only higher where its area or its thickness needs that. It
may also rise at one station so that the old count fits there too, which makes a breakpoint `flush`.
About one default seam in twenty has such a rise, of up to 0.3 mm. The cap still keeps to the
allowed reinforcement, and to the limit on how far a `flush` top may move.

Steps are a last resort only within the chosen layers. Another `--layer` may avoid one:
`--seed 2 --max-width 8` has a step, and with `--layer 3.8` it has none.

## Root, fill and cap
By default, all layers keep to the same limits, but a real procedure welds the root, the fill and
the cap differently. This one is for 20 mm plate, with a small root bead, fill beads of the usual 16
to 22 mm², and a finer cap that lies 1.5 mm onto each plate:

    out/groovefill --thickness 20 --gap 3 --gap-wander 1 --bevel 30 \
      --root-min-area 7 --root-max-area 12 --root-min-layer 2 --root-max-layer 3.5 \
      --cap-min-area 11 --cap-max-area 14 --cap-overlap 1.5 --svg plan.svg

The three settings work alone or together.
- `--root-min-area` and `--root-max-area` make layer 1 a root pass. That's one bead at every
  station, which reaches the top of the root face and is never the final layer. `--root-min-layer`
  and `--root-max-layer` limit its thickness, and default to `--min-layer` and `--max-layer`.
- `--cap-min-area` and `--cap-max-area` set the range for the final layer.
- `--cap-overlap` makes the weld that much wider than the groove's mouth on each side, above the
  plate's surface. The extra metal counts in the cap beads' areas. Every other layer then ends at or
  below the surface, and the cap's count times the overlap is at most the mouth's width, so that
  each bead stays in one piece. In the CSV, the beads' sides jump outward at the surface, and the
  cap's top corners include the overlap. It needs a `--cap-height` above 0.

## Limiting a bead's width
`--max-width` limits how wide any bead may be woven. There's no limit by default. The 40 mm example
above has beads up to 16.7 mm wide, and this holds them to 12 mm:

    out/groovefill --thickness 40 --bevel 20 --gap 5 --min-area 25 --max-area 35 --max-width 12

A bead's width is measured at the top of its layer, between its two top corners in the CSV, so a
cap's includes any overlap. A bead of exactly the limit is allowed. A layer gets more beads where
they'd be too wide. Narrow beads have to be thicker to keep their area, so the plan often has fewer
layers than `--layer` would give it. If the plan without the option keeps to the limit, you get that
same plan. It's made first, so a run with the option can take twice as long.

A root pass is still one bead, and an overlap still limits the cap's count. Neither gives way to
`--max-width`, so if either would need more beads, the seam is refused.

## How it plans
Layers are laid from the root up, and each aims to be level. Where the groove wanders, the beads
grow or shrink within their range. Past that, the layer either sinks or rises a little, or gains or
loses a bead, whichever costs less over the whole seam. With `--max-width`, a layer aims high enough
to keep the count that its widest station needs, and the search first tries the numbers of layers
that have room for that.

That can leave an upper layer with no room for a whole number of beads. If it does so with every
number of layers, a second search works back from the cap, to find the heights at each station from
which the weld can be finished, and keeps every layer to those. Such a plan tends to have more
steps, and a wider range of areas helps. On a large seam, the second search gets its turn as soon as
the first has spent a few seconds on numbers of layers that didn't work.

If a top jumps at or just after a breakpoint that suits both counts, the same number of layers is
stacked again, to avoid the jump or else list it as a `step`. A fill layer that has to make room for
another count above it is eased there over several stations. A seam is never refused over a jump, so
if neither works, one is left unlisted. Between nearly upright walls, the wander itself can move a
top by most of a millimeter per station, above all where `--max-width` holds a layer down.

## How long it takes
A 100 m seam in 40 mm plate, with a station every millimeter, takes under 2 s, or about 9 s with
beads of 20 to 21 mm². The time grows with the number of stations times the beads at each. Three
kinds of recipe are slow:
- If a range of areas is so narrow that whole micrometers often step over it, each number of layers
  may be tried twice. `--thickness 1000 --min-area 20 --max-area 20.01` takes about 20 s.
- A narrow range together with a `--max-width` that it breaks takes both searches twice.
- Layers of thousands of beads take a long time to plan.

## What's proved, and what's only tested
A proved rule holds for every recipe and seed, and `stet prove` checks the proofs. A tested rule has
held on the examples that `stet test --scripts` tries.

### Proved
These rules are proved for every plan that's made, at every station:
- Every bead's area, as an equal share of its layer's, is within the range for its own layer. A
  layer's area is exact to a square micrometer for the bevels' slopes, which are rounded to five
  places.
- That's also the area inside the bead's own outline, give or take a strip that's 0.003 mm wide and
  as high as the layer.
- With `--max-width`, no bead is wider than that between its two top corners, or anywhere below.
- If the plan without `--max-width` keeps to a limit, that limit gives the same layers.
- A layer's count changes at each of its breakpoints, and nowhere else.
- A breakpoint is a `step` just when keeping the old count would put the beads' area out of range,
  or its layer's top moves by more than 0.2 mm plus a hundredth of the distance from the station
  before.
- The beads of a layer reach from wall to wall, meet without overlapping, and are equally wide to
  within a micrometer, at any height.
- The walls stand where the station's gap, its slopes and the overlap put them, and enclose the area
  that the beads share. The walls are rounded to micrometers.
- The first layer starts at the root, each of the others lies on the one below, and all have an
  allowed thickness.
- The final layer reaches the cap height, and no layer goes past the allowed reinforcement.
- A root pass is one bead, reaches the top of the root face, keeps to its own thickness, and isn't
  the final layer.
- With an overlap, only the cap goes above the surface, and there its beads cover the mouth and both
  overlaps. Its count times the overlap is at most the mouth's width, and each bead's part above the
  surface meets its part below.
- The station is at a multiple of the spacing or at the seam's end, and none is left out. Its groove
  has the recipe's thickness and root face, and the slopes of its own two bevels. That a slope is
  its bevel's tangent is only tested, for all 8,001 bevels.

Those rules say nothing of the seam between two stations, where a bead may be too wide or out of its
range. Of how a top moves from one station to the next, they only cover a breakpoint's own layer.

It isn't proved that the search finds a plan whenever there is one, but these parts of it are:
- The search lists every number of layers that could end in the cap, in order of how near the cap
  height they'd end at the preferred thickness. Which one the plan gets is only tested, and with
  `--max-width` they may be tried in another order.
- Given a range of heights and a range of areas for a layer, it finds the height that fits both and
  is nearest its aim, if there is one. Choosing the aim, and leaving room for the layers above, are
  only tested.
- The counts that it chooses fit at every station.
- The heights that it lists for a root bead at a station are just those that fit. That a refusal
  says "root pass" just when there are none is only tested.

These rules are proved of the command:
- If it finds no plan, it exits with 1, saves nothing, and prints nothing on standard output.
- If it's given two files, it saves neither until the system has said that they aren't the same
  existing file.
- It writes nothing until each file has passed the check against the file that the table goes to.
  That check itself is only tested.
- Making the seam and the plan can't read the clock, a file or the system's random numbers.

The proofs stop at the plan, before it's turned into text. They're about runs that finish, and don't
rule out a crash or running out of memory.

Every run checks that the gap and the bevels are within their tolerances, and stops if they aren't.

### Only tested
- The seam has no jumps or kinks, and a seed gives the same one in each version.
  [test/seed-4.txt](test/seed-4.txt) is a plan that's kept for that.
- A seam is only refused if it has no plan, and the refusal names the right place. A slow search of
  every 0.1 mm checks both, on generated recipes whose fill and cap areas range over 1 mm² or more.
- No top jumps at a station with no `step`, and the cap is no higher than it needs to be. That's
  checked on 460 fixed recipes with a station every millimeter.
- A narrow range of areas is planned in time, and hurrying the search loses no plan.
  `slow/ranges.sh` times more of them than the other scripts do.
- A plan has few breakpoints. The refusals, layers, breakpoints and steps of 3,500 fixed recipes are
  counted exactly. On short seams, a layer's counts are compared with all others.
- The options reach the recipe, and the table, the CSV and the SVG show the plan faithfully. An
  audit works the rules out again from the recipe and the CSV alone, and then checks each cell of
  the tables, and the SVG's beads, plates, curves and breakpoints, against it. It runs on generated
  recipes, and on square, narrow and closed grooves.

## Finding your way in the code
src/main.stet is the command, and src/plan.stet has the rules that every plan keeps. To follow how a
plan is made, read src/search.stet, which picks the number of layers, then src/jumps.stet, which
keeps their tops smooth, and then src/stacking.stet, which lays them. The top of src/main.tests says
where each subject's tests are. [NOTES.md](NOTES.md) lists the rules that a change has to keep.
