// Recipes as a user writes them, for the tests that run the tool and audit its output.

// Lengths are in mm, areas in mm² and bevels in degrees. The defaults are the tool's, except that
// the seam is shorter and has fewer stations.
pub data Recipe {
  seed: u64 = 1,
  length: F64 = 900.0,
  spacing: F64 = 60.0,
  wavelength: F64 = 600.0,
  thickness: F64 = 25.0,
  root_face: F64 = 1.5,
  gap: F64 = 4.0,
  gap_wander: F64 = 2.0,
  bevel: F64 = 25.0,
  bevel_wander: F64 = 5.0,
  min_area: F64 = 16.0,
  max_area: F64 = 22.0,
  layer: F64 = 3.0,
  min_layer: F64 = 1.5,
  max_layer: F64 = 6.5,
  cap_height: F64 = 1.5,
  max_reinforcement: F64 = 3.0,
  root_areas: (F64, F64)? = none,
  root_min_layer: F64? = none,
  root_max_layer: F64? = none,
  cap_areas: (F64, F64)? = none,
  cap_overlap: F64 = 0.0,
  max_width: F64? = none,
}

pub fn Recipe.arguments(self) -> Text {
  var words = "--seed {@seed} --length {@length} --spacing {@spacing} --wavelength {@wavelength} "
    + "--thickness {@thickness} --root-face {@root_face} --gap {@gap} --gap-wander {@gap_wander} "
    + "--bevel {@bevel} --bevel-wander {@bevel_wander} "
    + "--min-area {@min_area} --max-area {@max_area} "
    + "--layer {@layer} --min-layer {@min_layer} --max-layer {@max_layer} "
    + "--cap-height {@cap_height} --max-reinforcement {@max_reinforcement}"
  if @root_areas is some((least, most)) {
    words.add(" --root-min-area {least} --root-max-area {most}")
  }

  if @root_min_layer is some(least) { words.add(" --root-min-layer {least}") }
  if @root_max_layer is some(most) { words.add(" --root-max-layer {most}") }
  if @cap_areas is some((least, most)) {
    words.add(" --cap-min-area {least} --cap-max-area {most}")
  }

  if @cap_overlap > 0.0 { words.add(" --cap-overlap {@cap_overlap}") }
  if @max_width is some(limit) { words.add(" --max-width {limit}") }
  words
}

// Returns the least and the most area of a bead in a layer, which counts from 1.
pub fn Recipe.areas_in(self, layer: Int, layers: Int) -> (F64, F64) {
  if layer == 1 and @root_areas is some(own) { return own }
  if layer == layers and @cap_areas is some(own) { return own }
  (@min_area, @max_area)
}

// Returns the least and the most that a layer may be thick.
pub fn Recipe.thickness_of(self, layer: Int) -> (F64, F64) {
  if layer > 1 { return (@min_layer, @max_layer) }
  (@root_min_layer else @min_layer, @root_max_layer else @max_layer)
}
