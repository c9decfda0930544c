# Reviews

## 2027-01-07, of e511e56
Tried, with the program from `stet build`:
- 170,000 random recipes that mix the root pass, the cap's range, the overlap and `--max-width`.
  Each of the 47,000 plans was checked from its CSV by a separate program: areas, widths, stacking,
  the cap and the breakpoints. Each refusal was checked by a separate search of every 0.02 mm, and
  200 recipes with ranges of 0.1 mm² or less by every micrometer. No plan broke those rules, and no
  missed plan was found.
- 3,000 recipes without `--max-width` against the build from before it. The output is the same.
- Each layer's height from station to station, limits that a plan already meets, long seams, thick
  plates, odd numbers, and output through links, to one file twice and to a full device.

### Bug 1: with `--max-width`, the cap jumps where the plan lists no step and no breakpoint
    groovefill --seed 68 --thickness 8 --gap 6 --gap-wander 0.5 --bevel 20 --bevel-wander 0 \
      --min-area 20 --max-area 40 --cap-overlap 1.5 --max-width 7 --spacing 1

| station | gap mm | beads in the cap | cap mm |
|-|-|-|-|
| 52 | 6.271 | 3 | 2.747 |
| 53 | 6.269 | 2, listed as `flush` | 2.747 |
| 54 | 6.267 | 2 | 1.500 |

**It did:** the cap drops by 1.247 mm within 1 mm of seam, at station 54, where no count changes.
The plan's only breakpoint is the `flush` one at 53, so an engineer reads it as having no steps.

**It should** keep the surface continuous, or else put the jump at a breakpoint that's listed as a
`step`. README.md says that a `step` is where the surface jumps, and the ticket that layers still
aim to be level. NOTES.md says that the cap is only above the cap height where its area or its
thickness needs that, but station 53's two beads would fit at 1.5 mm, as 54's do.

The ticket's own recipes have it too. With `--max-width 8 --seed 21 --spacing 1`, the cap falls from
2.718 to 2.051 mm between stations 1565 and 1566, and all six breakpoints are `flush`. At that
spacing, the default recipe at 8 mm has a jump of over 0.5 mm, with no `step` near it, on 38 of
seeds 1 to 60, and the 40 mm example at 12 mm on 5. That counts the jumps up in the last question
below. With no limit, none of 458 varied plans had one of even 0.15 mm.

### Bug 2: a narrow range of areas takes minutes on a long seam or a thick plate
| options | time | with the default areas |
|-|-|-|
| `--length 100000 --spacing 1 --thickness 40 --min-area 20 --max-area 21` | 78 s | 3 s |
| `--length 100000 --spacing 10 --thickness 100 --min-area 20 --max-area 21` | 202 s | 2 s |

`--thickness 300 --min-area 20 --max-area 20.5` has just 101 stations, and takes 95 s. With
`--max-area 21` it takes 1 s.

**It did** give a plan each time, with nothing printed meanwhile. **It should** take seconds.
README.md says, where it describes the second search, that "a 100 m seam with a station every
millimeter takes a few seconds". These aren't the layers of thousands of beads that NOTES.md calls
slow.

### For the owner to decide
- **Should a limit that the plan already meets be allowed to add steps?** `--seed 88 --thickness 12
  --gap 5` has no steps, and its widest bead is 10.652 mm. With `--max-width 11` it gets a step.
  NOTES.md says that such a limit can change a plan, but also that steps are a last resort. It added
  steps to 13 of 3,695 ordinary plans.
- **Should the limits hold between stations?** The plan speaks only at stations, yet a count holds
  up to the next breakpoint. With `--seed 16 --max-width 8 --spacing 100`, the cap's 3 beads would
  be 8.94 mm wide at 1199 mm. At the default spacing, the worst of 30 seeds was 8.14 mm. README.md's
  section on `--max-width` doesn't warn of it.
- **Should a jump be called `flush`?** With `--max-width 8 --seed 21`, the cap rises from 2.070 to
  2.703 mm at the `flush` breakpoint at 420 mm, where the width calls for a fourth bead. That label
  follows the ticket, since width has no say in it, but the engineer isn't told of the jump.

## 2027-01-07, a second review, of 3eb1378
The code is as it was for the review above, so its two bugs are still open. This one looked
elsewhere, with the program from `stet build`:
- The layers' heights from station to station **without** `--max-width`: 40,000 recipes, mostly at
  1 mm spacing, with thin plates and round ranges of area. That found bug 3.
- Whether steps could be avoided, on 2,200 seams, by planning those that had one again with a
  stricter limit or another `--layer`.
- 40,000 recipes from a hundredth of the usual size to 30 times it, with closed gaps, 0° and 80°
  bevels, and root faces as high as the plate. None crashed or took a second, and no SVG had a
  number that wasn't finite. Four drawings were looked at in a browser, and showed nothing wrong.
- The seam itself, over 200 m on five seeds. The gap is smooth, centered and within its tolerance.
  A shorter seam with another spacing has the same grooves.
- Saving over an old file, to standard output and to a missing folder, and the most stations that
  the options allow.

### Bug 3: without `--max-width` too, the cap jumps where the plan lists no step
    groovefill --seed 239 --thickness 15 --min-area 15 --max-area 20 --spacing 1

| station | gap mm | beads in the cap | their area mm² | cap mm |
|-|-|-|-|-|
| 1433 | 2.410 | 4 | 15.00 | 2.860 |
| 1434 | 2.402 | 3, listed as `flush` | 20.00 | 2.864 |
| 1435 | 2.394 | 3 | 15.00 | 1.877 |

**It did:** the cap drops by 0.987 mm within 1 mm of seam, at station 1435, where no count changes.
Its beads go from the largest allowed area to the smallest. The plan's only breakpoint is `flush`.

**It should** keep the surface continuous, or else put the jump at a breakpoint that's listed as a
`step`. README.md says that a `step` is where the surface jumps, and warns of other jumps only with
`--max-width`. Bug 1 above found none without that option, so a cure for it alone may miss these.

The cap also jumps up, at the `flush` breakpoint itself:

| options | stations | cap mm |
|-|-|-|
| `--seed 39 --thickness 6 --min-area 15 --max-area 30 --spacing 1` | 1146, 1147 | 1.500, 2.938 |
| `--seed 136 --thickness 15 --min-area 15 --max-area 20 --spacing 5` | 124, 125 | 1.500, 2.214 |
| `--seed 262 --thickness 6 --min-area 12 --max-area 24 --bevel 15` | 37, 38 | 1.500, 2.435 |

The first two plans list no step at all, and the third has the default spacing. It's uncommon: the
recipe at the top has a jump of over 0.3 mm on 8 of seeds 1 to 300, on 4 at 5 mm spacing, and on
none at 20 mm. The ranges above are all ones where the two counts just meet, as 3 × 20 = 4 × 15.
The default areas had none on those seeds, in 12, 15 or 25 mm plate.

### For the owner to decide
- **May a cure for bug 3 change plans that have no `--max-width`?** The ticket and NOTES.md's rules
  10 and 12 say that their output stays exactly as it was, and any cure changes these ones.
- **Are steps meant to be a last resort, as NOTES.md says?** `--thickness 12` has a step on 71 of
  seeds 1 to 200, seed 1 among them. With `--layer 5`, which changes no limit, none of the 71 does.
  That follows the noted rule for the number of layers, but nothing tells the engineer to try it.
  It can also happen with the same number of layers: `--thickness 10 --seed 93` has a step, and
  with the stricter `--min-layer 2` it has no breakpoint at all.
- **Should a wide spacing get a warning?** Areas leave their range between stations, even in a plan
  with no steps. With `--seed 59 --spacing 100`, and heights taken in a straight line between
  stations, the first layer's bead is 14.34 mm² at 352 mm, against a least of 16. Over 60 seeds the
  areas span 15.92 to 22.06 mm² at the default spacing, and 9.80 to 29.54 at 500 mm.
- **Should the heading give `--wavelength`?** It's the one setting of the seam that isn't printed,
  so two different seams can have the same heading, and a printout isn't enough to make one again.
- **Should saving to the file that standard output goes to be refused?** `--csv p.txt > p.txt` exits
  with 0, and the table is lost. One file for both `--csv` and `--svg` is refused.
- **Should the number of stations have a limit?** `--length 1000000000 --spacing 0.001` is accepted,
  and stops at once, out of memory, with exit code 102. No real seam is like that.
