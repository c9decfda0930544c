// What the tests of several modules start from.
import ./fit { Window }
import ./groove { Groove }
import ./layer { Neighbors, Site }
import ./options { Options }
import ./process { BeadRange, Process, RootPass }
import ./seam { Joint }

// An empty command line, which leaves every other option at the tool's default.
const no_options = Options {
  max_width: none,
  root_min_area: none,
  root_max_area: none,
  root_min_layer: none,
  root_max_layer: none,
  cap_min_area: none,
  cap_max_area: none,
  csv: none,
  svg: none,
  all_sections: false,
}

pub const default_joint = no_options.joint()

pub const joint = Joint {
  length: 1_000_000,
  spacing: 10_000,
  wavelength: 400_000,
  thickness: 25_000,
  root_face: 1_500,
  gap: 3_000,
  gap_wander: 1_500,
  bevel: 3_000,
  bevel_wander: 400,
}

pub const arc_process = Process {
  fill_areas: BeadRange { min_area: 16_000_000, max_area: 22_000_000 },
  layer: 3_000,
  min_layer: 1_500,
  max_layer: 6_500,
  cap_height: 1_500,
  max_reinforcement: 3_000,
}

pub const root_pass = RootPass {
  areas: BeadRange { min_area: 6_000_000, max_area: 9_000_000 },
  min_layer: 2_000,
  max_layer: 3_500,
}

// Returns square grooves with these widths in millimeters. A layer there should be 2 mm high, and
// may be out by `slack` micrometers either way.
pub fn square_sites(widths: [Int], slack: Int) -> List<Site> {
  widths.map(width => Site {
    groove: Groove {
      thickness: 10_000,
      root_face: 0,
      gap: width * 1_000,
      left_slope: 0,
      right_slope: 0,
    },
    bottom: 0,
    window: Window { low: 2_000 - slack, aim: 2_000, high: 2_000 + slack },
    role: :cap,
    layers_above: 0,
    neighbors: Neighbors { behind: 10_000, ahead: 10_000 },
  })
}
