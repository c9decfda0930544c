# groovefill

Generates a test seam whose root gap and bevels wander smoothly, from a seed and a joint recipe, and
plans the beads and layers that fill its single-V groove. It prints a table of beads per station and
a list of breakpoints. It can also save every bead as CSV, and an SVG with a plan view of where the
counts change and the cross-sections.

Build it with `stet release -o out/groovefill`, and then:

    out/groovefill --seed 4 --svg plan.svg
    out/groovefill --thickness 40 --bevel 20 --gap 5 --min-area 25 --max-area 35 --csv beads.csv
    out/groovefill --help

`--help` lists the recipe's options and their defaults. Lengths are in mm, areas in mm², and a bevel
is one plate's angle from upright. The exit code is 1 if no plan is found, 2 for a wrong option, and
3 if output can't be written. `--csv` and `--svg` can't name the regular file that standard output
goes to, as in `--csv p.txt > p.txt`. `/dev/stdout` and `/dev/null` work as paths.

## Root, fill and cap
A real procedure welds these differently. This one is for 20 mm plate, with a small root bead, fill
beads of the usual 16 to 22 mm², and a finer cap that lies 1.5 mm onto each plate:

    out/groovefill --thickness 20 --gap 3 --gap-wander 1 --bevel 30 \
      --root-min-area 7 --root-max-area 12 --root-min-layer 2 --root-max-layer 3.5 \
      --cap-min-area 11 --cap-max-area 14 --cap-overlap 1.5 --svg plan.svg

The three settings work alone or together.
- `--root-min-area` and `--root-max-area` make layer 1 a root pass. That's one bead at every
  station, which reaches the top of the root face and is never the final layer. `--root-min-layer`
  and `--root-max-layer` limit its thickness, and default to `--min-layer` and `--max-layer`.
- `--cap-min-area` and `--cap-max-area` set the range for the final layer.
- `--cap-overlap` makes the weld that much wider than the groove's mouth on each side, above the
  plate's surface. The extra metal counts in the cap beads' areas. Every other layer then ends at or
  below the surface, and the cap's count times the overlap is at most the mouth's width, so that
  each bead stays in one piece. It needs a `--cap-height` above 0.

## Limiting a bead's width
`--max-width` limits how wide any bead may be woven. There's no limit by default. The 40 mm example
above has beads up to 16.7 mm wide, and this holds them to 12 mm:

    out/groovefill --thickness 40 --bevel 20 --gap 5 --min-area 25 --max-area 35 --max-width 12

A bead's width is measured at the top of its layer, between its two top corners in the CSV, so a
cap's includes any overlap. A bead of exactly the limit is allowed. A layer gets more beads where
they'd be too wide. Narrow beads have to be thicker to keep their area, so the plan often has fewer
layers than `--layer` would give it. If the plan without the option keeps to the limit, you get that
same plan. It's made first, so a run with the option can take twice as long.

A root pass is still one bead, and an overlap still limits the cap's count. Neither gives way to
`--max-width`, so if either would need more beads, the seam is refused.

## Reading the plan
[test/seed-4.txt](test/seed-4.txt) is a short sample. Its heading and its stations give the whole
recipe, and the wavelength is left out only if it's 600 mm.

Stations count from 0, and layers from 1 at the root. A count holds from its breakpoint up to the
next one. A breakpoint is a `step` if the old count's area would be out of range there, or if its
layer's top differs from the station before by more than 0.2 mm plus a hundredth of the distance
between them, for any reason. Otherwise it's `flush`. At a station with no `step`, tops move only as
the groove's wander calls for, unless the planner can neither avoid a jump nor list it.

The cap aims for the cap height, and is only higher where its area or its thickness needs that. It
may also rise at one station so that the old count fits there too, which makes a breakpoint `flush`.
About one default seam in twenty has such a rise, of up to 0.3 mm. The cap still keeps to the
allowed reinforcement, and to the limit on how far a `flush` top may move.

Steps are a last resort only within the chosen layers. Another `--layer` may avoid one:
`--seed 2 --max-width 8` has a step, and with `--layer 3.8` it has none.

Areas and widths hold only at stations, and a wide spacing can hide a jump. Use a finer `--spacing`
before you weld from a plan. Only memory limits the number of stations.

The CSV has a row for each bead at each station, with its area and its four corners. Heights are
from the plates' underside, and offsets from the middle of the gap. A bead takes an equal share of
the groove's width at every height, so its sides bend where the walls do, at the top of the root
face and at the plate's surface. With an overlap they jump outward there, and the cap's top corners
include it.

The SVG has the sections at both ends, at the smallest and the largest groove, and at each
breakpoint. `--all-sections` draws every station.

## How it plans
Layers are laid from the root up, and each aims to be level. Where the groove wanders, the beads
grow or shrink within their range. Past that, the layer either sinks or rises a little, or gains or
loses a bead, whichever costs less over the whole seam. With `--max-width`, a layer aims high enough
to keep the count that its widest station needs, and the search first tries the numbers of layers
that have room for that.

That can leave an upper layer with no room for a whole number of beads. If it does so with every
number of layers, a second search works back from the cap, to find the heights at each station from
which the weld can be finished, and keeps every layer to those. Such a plan tends to have more
steps, and a wider range of areas helps. On a large seam, the second search gets its turn as soon as
the first has spent a few seconds on numbers of layers that didn't work.

If a top jumps at or just after a breakpoint that suits both counts, the same number of layers is
stacked again, to avoid the jump or else list it as a `step`. A fill layer that has to make room for
another count above it is eased there over several stations. A seam is never refused over a jump, so
if neither works, one is left unlisted. Between nearly upright walls, the wander itself can move a
top by most of a millimeter per station, above all where `--max-width` holds a layer down.

## How long it takes
A 100 m seam in 40 mm plate, with a station every millimeter, takes under 2 s, or about 9 s with
beads of 20 to 21 mm². The time grows with the number of stations times the beads at each. These are
still slow:
- A range of areas so narrow that whole micrometers often step over it, since each number of layers
  may then be tried twice. `--thickness 1000 --min-area 20 --max-area 20.01` takes about 20 s.
- A narrow range together with a `--max-width` that it breaks, which takes both searches twice.
- Layers of thousands of beads.

## What's proved, and what isn't
Proved, for every plan that's made, at every station:
- Every bead's area, as an equal share of its layer's, is within the range for its own layer. A
  layer's area is exact to a square micrometer for the bevels' slopes, which are rounded to five
  places.
- That's also the area inside the bead's own outline, give or take a strip that's 0.003 mm wide and
  as high as the layer.
- With `--max-width`, no bead is wider than that between its two top corners, or anywhere below.
- If the plan without `--max-width` keeps to a limit, that limit gives the same layers.
- A layer's count changes at each of its breakpoints, and nowhere else.
- A breakpoint is a `step` just when keeping the old count would put the beads' area out of range,
  or its layer's top moves by more than 0.2 mm plus a hundredth of the distance from the station
  before.
- The beads of a layer reach from wall to wall, meet without overlapping, and are equally wide to
  within a micrometer, at any height.
- The walls stand where the station's gap, its slopes and the overlap put them, and enclose the area
  that the beads share. The walls are rounded to micrometers.
- The first layer starts at the root, each of the others lies on the one below, and all have an
  allowed thickness.
- The final layer reaches the cap height, and no layer goes past the allowed reinforcement.
- A root pass is one bead, reaches the top of the root face, keeps to its own thickness, and isn't
  the final layer.
- With an overlap, only the cap goes above the surface, and there its beads cover the mouth and both
  overlaps. Its count times the overlap is at most the mouth's width, and each bead's part above the
  surface meets its part below.
- The station is at a multiple of the spacing or at the seam's end, and none is left out. Its groove
  has the recipe's thickness and root face, and the slopes of its own two bevels. That a slope is
  its bevel's tangent is only tested, for all 8,001 bevels.

Those rules say nothing of the seam between two stations, where a bead may be too wide or out of its
range. Of how a top moves from one station to the next, they only cover a breakpoint's own layer.

Proved of the search, though not that it finds a plan whenever there is one:
- It lists every number of layers that could end in the cap, in order of how near the cap height
  they'd end at the preferred thickness. Which one the plan gets is only tested, and with
  `--max-width` they may be tried in another order.
- Given a range of heights and a range of areas for a layer, it finds the height that fits both and
  is nearest its aim, if there is one. Choosing the aim, and leaving room for the layers above, are
  only tested.
- The counts that it chooses fit at every station.
- The heights that it lists for a root bead at a station are just those that fit. That a refusal
  says "root pass" just when there are none is only tested.

Proved of the command: if it finds no plan, it exits with 1, saves nothing, and prints nothing on
standard output. If it's given two files, it saves neither until the system has said that they
aren't the same existing file, and it writes nothing until each has passed the check against the
table's file. That check itself is only tested. Making the seam and the plan can't read the clock, a
file or the system's random numbers.

The proofs stop at the plan, before it's turned into text. They're about runs that finish, and don't
rule out a crash or running out of memory.

Checked on every run, which stops if it fails: the gap and the bevels are within their tolerances.

Only tested:
- That the seam has no jumps or kinks, and that a seed gives the same one in each version.
- That a seam is only refused if it has no plan, and that the refusal names the right place. A slow
  search of every 0.1 mm checks both, on generated recipes whose fill and cap areas range over 1 mm²
  or more.
- That no top jumps at a station with no `step`, and that the cap is no higher than it needs to be.
  That's checked on 460 fixed recipes with a station every millimeter.
- That a narrow range of areas is planned in time, and that hurrying the search loses no plan.
  `slow/ranges.sh` times more of them than the other scripts do.
- That a plan has few breakpoints. The refusals, layers, breakpoints and steps of 3,500 fixed
  recipes are counted exactly. On short seams, a layer's counts are compared with all others.
- That the options reach the recipe, and that the table, the CSV and the SVG show the plan
  faithfully. An audit works the rules out again from the recipe and the CSV alone, and then checks
  each cell of the tables, and the SVG's beads, plates, curves and breakpoints, against it. It runs
  on generated recipes, and on square, narrow and closed grooves.
