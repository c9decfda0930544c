import ./model
import ./process { BeadRange }
import ./samples { arc_process, root_pass }

// The cap is 12.5 to 13.5 mm up. Only two beads fit in a layer, which is then 2.75 to 3.25 mm
// thick.
const square = Groove { thickness: 11_000, root_face: 0, gap: 8_000, left_slope: 0, right_slope: 0 }

const tight = Process {
  ..arc_process,
  fill_areas: BeadRange { min_area: 11_000_000, max_area: 13_000_000 },
  min_layer: 2_000,
  max_layer: 3_500,
  max_reinforcement: 2_500,
}

test "a square groove's footholds match those worked out by hand" {
  footholds = Footholds.new(square, tight)
  expect footholds.bands.map(bands => bands.map(band => (band.low, band.high)))
    == [[(12_500, 13_500)], [(9_250, 10_750)], [(6_000, 8_000)], [(2_750, 5_250)], [(0, 2_500)]]

  expect footholds.allow(4) and not footholds.allow(3) and not footholds.allow(5)
}

test "a root pass has to end on a foothold, and counts as a layer" {
  // The groove is 8 mm wide, so the root ends 2 to 2.5 mm up, where four more layers can start.
  root = RootPass { ..root_pass, areas: BeadRange { min_area: 12_000_000, max_area: 20_000_000 } }
  expect root_tops(square, root, tight) == Band { low: 2_000, high: 2_500 }
  footholds = Footholds.new(square, Process { ..tight, root })
  expect footholds.allow(5) and not footholds.allow(4)

  // This one ends between two bands.
  between = RootPass { ..root, areas: BeadRange { min_area: 20_010_000, max_area: 21_990_000 } }
  expect not Footholds.new(square, Process { ..tight, root: between }).allow(each(0..7))
}

test "a root pass can't end where its one bead would be too wide" {
  // The groove is 4 mm wide at the underside, and 1 mm wider for each millimeter of height.
  groove = Groove { ..square, gap: 4_000, left_slope: 100_000 }
  root = RootPass { ..root_pass, areas: BeadRange { min_area: 6_000_000, max_area: 30_000_000 } }
  expect root_tops(groove, root, Process { ..tight, max_width: 7_000 })
    == Band { low: 2_000, high: 3_000 }
  expect root_tops(groove, root, Process { ..tight, max_width: 5_999 }) is none
}

test "bands are joined just if no height lies between them" {
  bands = [(12, 20), (0, 9), (1, 2), (10, 10)].map(((low, high)) => Band { low, high })
  expect merged(bands) == [Band { low: 0, high: 10 }, Band { low: 12, high: 20 }]
}

fn Footholds.has(self, layers: Int, height: Int) -> Bool {
  @bands.get(layers) is some(bands) and bands.any(band => band.low <= height <= band.high)
}

// Tries every top for a layer on `bottom`.
fn Footholds.has_one_layer_up(
  self,
  layers: Int,
  bottom: Height,
  groove: Groove,
  process: Process,
) -> Bool {
  if groove.overlap > 0 and bottom > groove.thickness { return false }

  (areas, mouth) =
    (process.areas(if layers == 1 { :cap } else { :fill }), groove.walls_at(groove.thickness))
  for top in bottom + process.min_layer..=bottom + process.max_layer {
    area = groove.area_between(bottom, top)
    beads = max(area.ceil_div(areas.max_area), model.beads_for_width(groove, top, process))
    if layers == 1 and beads * groove.overlap > mouth.width() { continue }
    if beads * areas.min_area <= area and @has(layers - 1, top) { return true }
  }

  false
}

type Steps = Int where 0 <= it <= 12

test "a height is a foothold just if a layer leads from it to another" (
  shape: [Steps; 4],
  limits: [Steps; 5],
  cap: [Steps; 2]?,
  overlap: Steps?,
  width: Steps?,
  anywhere: u16,
) {
  groove = Groove {
    thickness: 3_000 + 1_000 * shape[0],
    root_face: 250 * shape[1],
    gap: 1_000 * shape[2],
    left_slope: 500 * shape[3] * shape[3],
    right_slope: 400 * shape[3] * shape[3],
    overlap: 300 * (overlap else 0),
  }

  process = Process {
    fill_areas: BeadRange {
      min_area: 1_000_000 * (6 + limits[0]),
      max_area: 1_000_000 * (6 + limits[0]) + 500_000 * (1 + limits[1]),
    },
    layer: 3_000,
    min_layer: 600 + 200 * limits[2],
    max_layer: 3_000 + 300 * limits[3],
    cap_height: 1_000,
    max_reinforcement: 1_000 + 200 * limits[4],
    cap_areas: cap.map(steps => BeadRange {
      min_area: 1_000_000 * (4 + steps[0]),
      max_area: 1_000_000 * (5 + steps[0]) + 500_000 * steps[1],
    }),
    max_width: width.map(steps => 2_500 + 700 * steps),
  }

  footholds = Footholds.new(groove, process)
  for layers in 1..=footholds.bands.size {
    var heights: List<Int> = [0, Int(anywhere) % groove.thickness]
    for band in footholds.bands.get(layers) else [] {
      heights += [max(band.low - 1, 0), band.low, band.high, band.high + 1]
    }

    for height in heights {
      expect footholds.has(layers, height)
        == footholds.has_one_layer_up(layers, height, groove, process)
    }
  }
}
