// Each of these is a number of hundredths of a mm².
type Bead = Int where 1 <= it <= 30
type Spread = Int where 0 <= it <= 10
type Whole = Int where 0 <= it <= 200

type Fewest = Int where 1 <= it <= 4

test "an area is in a listed range just if enough whole beads fill it" (
  bead: Bead,
  spread: Spread,
  least: Whole,
  more: Whole,
  fewest: Fewest,
) {
  areas = BeadRange { min_area: bead * 10_000, max_area: (bead + spread) * 10_000 }
  possible = AreaRange { least: least * 10_000, most: (least + more) * 10_000 }
  ranges = areas.whole_bead_areas(possible, fewest)
  for area in possible.least..=possible.most by 5_000 {
    beads = area / areas.min_area
    expect ranges.any(range => range.has(area))
      == (beads >= fewest and area <= beads * areas.max_area)
  }
}
