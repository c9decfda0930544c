# Notes

## Open questions about the spec
- **What shape is the joint?** The spec doesn't say. It's a single V with a root face, welded from
  one side, and the two bevels wander separately.
- **What is "the groove's width" above the plate?** It's taken as the width of the groove's mouth,
  so the cap doesn't spread onto the plate.
- **What happens between two stations?** The plan only gives numbers at stations. A count holds from
  its breakpoint up to the next one. A breakpoint is *flush* if the old count would also be in range
  at its station. Otherwise it's a *step*: the layer's surface jumps there, as it must when one
  bead of at most 22 mm² becomes two of at least 16. The planner avoids steps, but allows them.
  Between a step and the station before it, the old count may be out of range.
- **How closely should layers follow `--layer`?** It only picks their number, by rounding the weld's
  height over it. So a 4.4 mm weld gets one layer, though two of 2.2 mm are nearer to 3. The heights
  then aim for mid-sized beads, so with `--max-area 1000` the layers are 6.5, 6.5, 6 and then 1.5 mm
  thick. Aiming for the thickness itself would change the plans of existing seeds.
- **May the number of layers change along a seam?** It doesn't, so a seam whose stations need
  different numbers is refused. The alternative is a layer that starts or stops at a breakpoint.
- **Is a closed root face part of the first layer?** It is, since layers start at the underside. So
  with `--gap 0`, a root face of `--max-layer` or more is always refused. The alternative is to
  start where the groove opens.

## Rules that must always hold
1. The number of beads in a layer changes only at a breakpoint that the plan lists, and it does
   change at each of them.
2. Every bead's area is within the range set for the process.
3. The beads of a layer cover the groove from wall to wall without overlapping, and each layer lies
   directly on the one below.
4. The final layer reaches the cap height, and doesn't go past the allowed reinforcement.
5. The gap and the bevels wander smoothly, and stay within the recipe's tolerances.
6. The same seed and recipe always give the same seam and the same plan.
7. If no plan is found, the tool says so, and prints and saves nothing else.

## Other rules
- Stations are at each multiple of the spacing, and at the seam's end. The groove at a position
  doesn't depend on the seam's length or the spacing, though the plan does.
- The number of layers is the same all along a seam. It's the one that would end nearest the cap
  height if each layer were `--layer` thick, among those that the first search can plan, or else
  among those that the second can.
- Heights are whole micrometers, so a plan can be missed where the range of areas is narrower than
  a slice of a bead that's one micrometer high. `--min-area` and `--max-area` in practice have to
  differ.
- A refusal names the first station that can't be filled, or that needs a number of layers which
  doesn't suit those before it.
- The cap aims for the cap height, and is only higher where its area or its thickness needs that.
- Sizes across the joint are at most 1000 mm, bevels at most 80° and beads at most 100,000 mm², so
  that the arithmetic is exact. There's no limit on the number of stations or beads, but a layer of
  thousands of beads is slow to plan.
- Files are saved before the table is printed. If `--csv` and `--svg` name one file, the tool exits
  with 2. That file is left as it was, or holds the CSV if it's new.
