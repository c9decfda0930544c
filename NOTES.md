# Notes

## Open questions about the spec
- May the cap rise at one station so that the old count fits too, and its breakpoint is `flush`?
  It's only to be above the cap height where its area needs that, but plans with no jump are to stay
  as they are, and about one default seam in twenty has such a rise, of up to 0.3 mm. For now it
  may, within the limit under "Other rules".

## Rules that must always hold
1. The number of beads in a layer changes only at a breakpoint that the plan lists, and it does
   change at each of them.
2. Every bead's area is within the range for its own layer: the root pass's, the cap's, or else the
   process's.
3. The beads of a layer cover the groove from wall to wall without overlapping, and each layer lies
   directly on the one below. The cap's beads cover the mouth and both overlaps.
4. The final layer reaches the cap height, and doesn't go past the allowed reinforcement.
5. The gap and the bevels wander smoothly, and stay within the recipe's tolerances.
6. The same seed and recipe always give the same seam and the same plan.
7. If no plan is found, the tool says so, and prints and saves nothing else.
8. A root pass is one bead from end to end. It starts at the underside, reaches the top of the root
   face, and is never the final layer.
9. With an overlap, only the cap goes above the plate's surface, and its count times the overlap is
   at most the mouth's width at each station.
10. A recipe keeps its output from one version to the next, unless a ticket names a fault that
    touches it.
11. With `--max-width`, no bead is wider than that at any station, between its two top corners. A
    cap bead's width includes any overlap, and a bead of exactly the limit is allowed.
12. A seam that has had a plan still gets one, within all of its limits. None is refused over a
    jump.
13. A width limit that a plan already meets never changes that plan.
14. At a `flush` breakpoint, the layer's top never moves by more than 0.2 mm plus a hundredth of the
    distance from the station before.

## Other rules
- The joint is a single V with a root face, welded from one side. Its two bevels wander separately.
- Above the plate's surface, the weld has upright edges, and is wider than the groove's mouth by the
  overlap on each side. At the surface itself it's as wide as the mouth, so a cap that starts just
  there has the mouth's corners at its bottom. The mouth is measured between the rounded walls.
- A breakpoint is flush or a step by its own layer's range of areas and its own top alone, even if
  the overlap or `--max-width` wouldn't allow the old count there.
- A closed root face belongs to the first layer. So with `--gap 0`, a root face that's as high as
  that layer's greatest thickness is always refused.
- Stations are at each multiple of the spacing, and at the seam's end. The groove at a position
  doesn't depend on the seam's length or the spacing, though the plan does.
- The number of layers is the same all along a seam. It's the one that would end nearest the cap
  height if each layer were `--layer` thick, among those that the first search can plan, or else
  among those that the second can. A root pass counts as `--layer` thick too.
- Once the first search has thrown away three stacks and 10,000,000 beads, counting each at every
  station, the second search's plan is taken if it has one.
- With `--max-width`, the first search leaves until last any number of layers that would make the
  upper ones too thin for narrow beads. A fill layer aims high enough for the count that its widest
  station needs to fit at its narrowest, or to be mid-sized on average, unless no allowed thickness
  fits it at the narrowest.
- `--layer` only picks that number. The heights then aim for mid-sized beads, in a root pass too.
- Heights are whole micrometers, so a plan can be missed where the range of areas is narrower than
  a slice of a bead that's one micrometer high. A range's two ends in practice have to differ.
- A refusal names the first station that can't be filled, or that needs a number of layers which
  doesn't suit those before it. It says "root pass" just if no root bead fits at that station,
  whatever would go on top. A bead doesn't fit if it would be wider than `--max-width`, or would
  pass the allowed reinforcement, or with an overlap the plate's surface.
- With `--max-width`, every refusal's advice names that option too.
- The SVG shades all beads on one scale, from the least area that any layer allows to the most.
- With an overlap, the layers under the cap aim high enough that the cap needs no more beads at any
  station than the narrowest mouth allows.
- The cap aims for the cap height, and is only higher where its area or its thickness needs that.
  At a flush breakpoint, that includes the old count's area.
- A top may leave its course at one station to make a breakpoint flush. The plan is made again, with
  the same number of layers, if a top then moves by more than a flush one may, or by 0.1 mm for each
  millimeter of seam, or if the cap comes back by half that. A plan with smaller moves stays as it
  is.
- In a plan that's made again, a top leaves its course by at most 0.05 mm for each millimeter of
  seam, and a listed step is preferred to a jump that's too small to be listed.
- Sizes across the joint are at most 1000 mm, bevels at most 80° and beads at most 100,000 mm², so
  that the arithmetic is exact.
- Files are saved before the table is printed. If `--csv` and `--svg` name one file, the tool exits
  with 2. That file is left as it was, or holds the CSV if it's new.
- A link to the file that standard output goes to is refused like its own name, before any planning.
  `/dev/stderr` and a link to either stream aren't, since they join that stream.
