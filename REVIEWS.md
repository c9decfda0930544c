# Reviews

## 2027-01-07, of e511e56
Tried, with the program from `stet build`:
- 170,000 random recipes that mix the root pass, the cap's range, the overlap and `--max-width`.
  Each of the 47,000 plans was checked from its CSV by a separate program: areas, widths, stacking,
  the cap and the breakpoints. Each refusal was checked by a separate search of every 0.02 mm, and
  200 recipes with ranges of 0.1 mm² or less by every micrometer. No plan broke those rules, and no
  missed plan was found.
- 3,000 recipes without `--max-width` against the build from before it. The output is the same.
- Each layer's height from station to station, limits that a plan already meets, long seams, thick
  plates, odd numbers, and output through links, to one file twice and to a full device.

### Bug 1: with `--max-width`, the cap jumps where the plan lists no step and no breakpoint
    groovefill --seed 68 --thickness 8 --gap 6 --gap-wander 0.5 --bevel 20 --bevel-wander 0 \
      --min-area 20 --max-area 40 --cap-overlap 1.5 --max-width 7 --spacing 1

| station | gap mm | beads in the cap | cap mm |
|-|-|-|-|
| 52 | 6.271 | 3 | 2.747 |
| 53 | 6.269 | 2, listed as `flush` | 2.747 |
| 54 | 6.267 | 2 | 1.500 |

**It did:** the cap drops by 1.247 mm within 1 mm of seam, at station 54, where no count changes.
The plan's only breakpoint is the `flush` one at 53, so an engineer reads it as having no steps.

**It should** keep the surface continuous, or else put the jump at a breakpoint that's listed as a
`step`. README.md says that a `step` is where the surface jumps, and the ticket that layers still
aim to be level. NOTES.md says that the cap is only above the cap height where its area or its
thickness needs that, but station 53's two beads would fit at 1.5 mm, as 54's do.

The ticket's own recipes have it too. With `--max-width 8 --seed 21 --spacing 1`, the cap falls from
2.718 to 2.051 mm between stations 1565 and 1566, and all six breakpoints are `flush`. At that
spacing, the default recipe at 8 mm has a jump of over 0.5 mm, with no `step` near it, on 38 of
seeds 1 to 60, and the 40 mm example at 12 mm on 5. That counts the jumps up in the last question
below. With no limit, none of 458 varied plans had one of even 0.15 mm.

### Bug 2: a narrow range of areas takes minutes on a long seam or a thick plate
| options | time | with the default areas |
|-|-|-|
| `--length 100000 --spacing 1 --thickness 40 --min-area 20 --max-area 21` | 78 s | 3 s |
| `--length 100000 --spacing 10 --thickness 100 --min-area 20 --max-area 21` | 202 s | 2 s |

`--thickness 300 --min-area 20 --max-area 20.5` has just 101 stations, and takes 95 s. With
`--max-area 21` it takes 1 s.

**It did** give a plan each time, with nothing printed meanwhile. **It should** take seconds.
README.md says, where it describes the second search, that "a 100 m seam with a station every
millimeter takes a few seconds". These aren't the layers of thousands of beads that NOTES.md calls
slow.

### For the owner to decide
- **Should a limit that the plan already meets be allowed to add steps?** `--seed 88 --thickness 12
  --gap 5` has no steps, and its widest bead is 10.652 mm. With `--max-width 11` it gets a step.
  NOTES.md says that such a limit can change a plan, but also that steps are a last resort. It added
  steps to 13 of 3,695 ordinary plans.
- **Should the limits hold between stations?** The plan speaks only at stations, yet a count holds
  up to the next breakpoint. With `--seed 16 --max-width 8 --spacing 100`, the cap's 3 beads would
  be 8.94 mm wide at 1199 mm. At the default spacing, the worst of 30 seeds was 8.14 mm. README.md's
  section on `--max-width` doesn't warn of it.
- **Should a jump be called `flush`?** With `--max-width 8 --seed 21`, the cap rises from 2.070 to
  2.703 mm at the `flush` breakpoint at 420 mm, where the width calls for a fourth bead. That label
  follows the ticket, since width has no say in it, but the engineer isn't told of the jump.
