# Notes

## Open questions about the spec
- **What shape is the joint?** The spec doesn't say. It's a single V with a root face, welded from
  one side, and the two bevels wander separately.
- **What is "the groove's width" above the plate?** It's taken as the width of the groove's mouth,
  so the cap doesn't spread onto the plate.
- **What happens between two stations?** The plan only gives numbers at stations. A count holds from
  its breakpoint up to the next one. A breakpoint is *flush* if the old count would also be in range
  at its station. Otherwise it's a *step*: the layer's surface jumps there, as it must when one
  bead of at most 22 mm² becomes two of at least 16. The planner avoids steps, but allows them.

## Rules that must always hold
1. The number of beads in a layer changes only at a breakpoint that the plan lists, and it does
   change at each of them.
2. Every bead's area is within the range set for the process.
3. The beads of a layer cover the groove from wall to wall without overlapping, and each layer lies
   directly on the one below.
4. The final layer reaches the cap height, and doesn't go past the allowed reinforcement.
5. The gap and the bevels wander smoothly, and stay within the recipe's tolerances.
6. The same seed and recipe always give the same seam and the same plan.
7. If no plan is found, the tool says so, and prints and saves nothing else.
