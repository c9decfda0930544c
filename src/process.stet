// What the welding process can do, and how the weld has to be finished.
import ./beads { Count }
import ./fit { AreaRange }
import ./groove { Length }

pub type BeadArea = Int where 10_000 <= it <= 100_000_000_000
pub type LayerThickness = Length where it >= 1

pub data Process {
  min_area: BeadArea,
  max_area: BeadArea,
  layer: LayerThickness,  // The thickness that the planner prefers.
  min_layer: LayerThickness,
  max_layer: LayerThickness,
  cap_height: Length,  // This and the reinforcement are measured from the plate's surface.
  max_reinforcement: Length,
} where min_area <= max_area, min_layer <= layer <= max_layer, cap_height <= max_reinforcement

// Returns the bead area that leaves the most room to grow and to shrink.
pub fn Process.middle_area(self) -> BeadArea { (@min_area + @max_area) / 2 }

// Returns the areas of a layer that either `before` or `after` beads could fill equally well.
pub fn Process.layer_areas(self, before: Count, after: Count) -> AreaRange {
  AreaRange { least: max(before, after) * @min_area, most: min(before, after) * @max_area }
}

// Returns the ranges of area that some number of beads can fill, as far as they reach into
// `possible`.
pub fn Process.whole_bead_areas(self, possible: AreaRange) -> List<AreaRange> {
  var ranges = List<AreaRange>()
  for count in max(possible.least.ceil_div(@max_area), 1)..=possible.most / @min_area {
    // Once a count's range meets the next one's, so do all the later ones.
    if count * @max_area >= (count + 1) * @min_area {
      ranges.push(AreaRange { least: count * @min_area, most: possible.most })
      break
    }

    ranges.push(AreaRange { least: count * @min_area, most: count * @max_area })
  }

  ranges
}
