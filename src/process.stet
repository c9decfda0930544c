// What the welding process can do, and how the weld has to be finished.
import ./beads { Count }
import ./fit { AreaRange, Band }
import ./groove { Groove, Height, Length }

pub type BeadArea = Int where 10_000 <= it <= 100_000_000_000
pub type BeadWidth = Length where it >= 1
pub type LayerThickness = Length where it >= 1

// The areas that one bead may have.
pub data BeadRange { min_area: BeadArea, max_area: BeadArea } where min_area <= max_area

// A first layer that's one bead at every station, and reaches the top of the root face.
pub data RootPass { areas: BeadRange, min_layer: LayerThickness, max_layer: LayerThickness }
  where min_layer <= max_layer

// A layer's part in the weld, which decides the limits that it keeps to.
pub type Role = root(RootPass) | fill | cap

// Returns the most beads that a layer may have here, if there's a limit.
pub fn Role.most_beads(self, groove: Groove) -> Int? {
  match self {
    :root(_) => 1

    // With more, the part of an outer bead that's on the plate would come away from the rest.
    :cap if groove.overlap > 0 => groove.walls_at(groove.thickness).width() / groove.overlap
    else => none
  }
}

pub data Process {
  fill_areas: BeadRange,  // For every layer that has no range of its own.
  layer: LayerThickness,  // The thickness that the planner prefers.
  min_layer: LayerThickness,
  max_layer: LayerThickness,
  cap_height: Length,  // This and the reinforcement are measured from the plate's surface.
  max_reinforcement: Length,
  root: RootPass? = none,
  cap_areas: BeadRange? = none,  // The final layer's, if it has its own.
  max_width: BeadWidth? = none,  // Between a bead's two top corners, in any layer.
} where min_layer <= layer <= max_layer, cap_height <= max_reinforcement

// Returns the role of the layer at `index`, counting up from 0, in a weld of `layer_count` layers.
pub fn Process.role(self, index: Int, layer_count: Int) -> Role {
  if index == 0 and @root is some(pass) { return :root(pass) }
  if index + 1 == layer_count { :cap } else { :fill }
}

pub fn Process.areas(self, role: Role) -> BeadRange {
  match role {
    :root(pass) => pass.areas
    :cap if @cap_areas is some(own) => own
    else => @fill_areas
  }
}

// Returns the fewest beads that are narrow enough for a layer that ends at `top`.
pub fn Process.fewest_beads(self, groove: Groove, top: Height) -> Count {
  claim every count: Count {
    (count >= result)
      == if @max_width is some(limit) { groove.walls_at(top).width() <= count * limit }
  }

  limit = @max_width else return 1
  max(groove.walls_at(top).width().ceil_div(limit), 1)
}

// Returns those of `tops` at which `count` beads are narrow enough, or none if there aren't any.
pub fn Process.narrow_tops(self, groove: Groove, tops: Band, count: Count) -> Band? {
  limit = @max_width else return tops
  tops.no_wider_than(groove, count * limit)
}

// Returns the narrowest range that suits every bead in the top `layers` layers, which lie on
// another.
pub fn Process.areas_of_top(self, layers: Int) -> BeadRange {
  if layers == 1 { @areas(:cap) } else { @areas(:cap).spanning(@areas(:fill)) }
}

// Returns the narrowest range that suits every bead in any weld.
pub fn Process.all_areas(self) -> BeadRange {
  upper = @areas(:cap).spanning(@areas(:fill))
  if @root is some(pass) { upper.spanning(pass.areas) } else { upper }
}

fn BeadRange.spanning(self, other: BeadRange) -> BeadRange {
  BeadRange { min_area: min(@min_area, other.min_area), max_area: max(@max_area, other.max_area) }
}

// Returns the bead area that leaves the most room to grow and to shrink.
pub fn BeadRange.middle_area(self) -> BeadArea { (@min_area + @max_area) / 2 }

// Returns the areas of a layer that either `before` or `after` beads could fill equally well.
pub fn BeadRange.layer_areas(self, before: Count, after: Count) -> AreaRange {
  AreaRange { least: max(before, after) * @min_area, most: min(before, after) * @max_area }
}

// Returns the ranges of area that `fewest` beads or more can fill, as far as they reach into
// `possible`.
pub fn BeadRange.whole_bead_areas(self, possible: AreaRange, fewest: Count) -> List<AreaRange> {
  var ranges = List<AreaRange>()
  for count in max(possible.least.ceil_div(@max_area), fewest)..=possible.most / @min_area {
    // Once a count's range meets the next one's, so do all the later ones.
    if count * @max_area >= (count + 1) * @min_area {
      ranges.push(AreaRange { least: count * @min_area, most: possible.most })
      break
    }

    ranges.push(AreaRange { least: count * @min_area, most: count * @max_area })
  }

  ranges
}
