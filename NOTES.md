# Notes

## Rules that must always hold
1. The number of beads in a layer changes only at a breakpoint that the plan lists, and it does
   change at each of them.
2. Every bead's area is within the range for its own layer: the root pass's, the cap's, or else the
   fill's.
3. The beads of a layer cover the groove from wall to wall without overlapping, and each layer lies
   directly on the one below.
4. The final layer reaches the cap height, and doesn't go past the allowed reinforcement.
5. The gap and the bevels wander smoothly, and stay within the recipe's tolerances.
6. The same seed and recipe always give the same output. That holds from one version to the next,
   unless a ticket names a fault that touches the recipe. Even then, a seam that has had a plan
   still gets one, within all of its limits.
7. If no plan is found, the tool says so, and prints and saves nothing else. No seam is refused over
   a jump.
8. A root pass is one bead from end to end. It starts at the underside, reaches the top of the root
   face, and is never the final layer.
9. With an overlap, only the cap goes above the plate's surface. Its beads cover the mouth and both
   overlaps, and its count times the overlap is at most the mouth's width at each station.
10. With `--max-width`, no bead is wider than that at any station, between its two top corners. A
    cap bead's width includes any overlap, and a bead of exactly the limit is allowed. A limit that
    a plan already meets never changes that plan.
11. At a `flush` breakpoint, the layer's top never moves by more than 0.2 mm plus a hundredth of the
    distance from the station before.

## Other rules
The seam:
- The joint is welded from one side, and its two bevels wander separately.
- The groove at a position doesn't depend on the seam's length or the spacing, though the plan does.
- Above the plate's surface, the weld has upright edges. At the surface itself it's as wide as the
  mouth, so a cap that starts just there has the mouth's corners at its bottom, even with an
  overlap. The mouth is measured between the rounded walls.
- Sizes across the joint are at most 1000 mm, bevels at most 80° and beads at most 100,000 mm², so
  that the arithmetic is exact.

The layers:
- The number of layers is the same all along a seam. It's the one that would end nearest the cap
  height if each layer, even a root pass, were `--layer` thick, among those that the first search
  can plan, or else among those that the second can. `--layer` only picks that number. The heights
  then aim for mid-sized beads, in a root pass too.
- Once the first search has thrown away three stacks and 10,000,000 beads, counting each at every
  station, the second search's plan is taken if it has one.
- With `--max-width`, a fill layer aims high enough for the count that its widest station needs to
  fit at its narrowest, or to be mid-sized on average, unless no allowed thickness fits it at the
  narrowest.
- With an overlap, the layers under the cap aim high enough that the cap needs no more beads at any
  station than the narrowest mouth allows.

Breakpoints and jumps:
- A breakpoint may be flush even if the overlap or `--max-width` wouldn't allow the old count there.
- Any layer's top may leave its course at one station to make a breakpoint flush. The plan is made
  again if a top then moves by more than a flush one may, or by 0.1 mm for each millimeter of seam,
  or if the cap comes back by half that. It's also made again if any top moves by more than the
  first two together, at a station whose breakpoints are all flush.
- In a plan that's made again, a top leaves its course by at most 0.05 mm for each millimeter of
  seam, and a listed step is preferred to a jump that's too small to be listed.

Refusals:
- A refusal names the first station that can't be filled, or that needs a number of layers which
  doesn't suit those before it. With `--max-width`, its advice always names that option too.
- It says "root pass" just if no root bead fits at that station, whatever would go on top. A bead
  doesn't fit if it would be wider than `--max-width`, or would pass the allowed reinforcement, or
  with an overlap the plate's surface.
- A closed root face belongs to the first layer. So with `--gap 0`, a root face that's as high as
  that layer's greatest thickness is always refused.
- Heights are whole micrometers, so a plan can be missed where the range of areas is narrower than
  a slice of a bead that's one micrometer high. A range's two ends in practice have to differ.

The files:
- The SVG shades all beads on one scale, from the least area that any layer allows to the most.
- Files are saved before the table is printed. If `--csv` and `--svg` name one file, the tool exits
  with 2. That file is left as it was, or holds the CSV if it's new.
- A link to the file that standard output goes to is refused like its own name, before any planning.
  `/dev/stderr` and a link to either stream aren't, since they join that stream.
