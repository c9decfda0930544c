import ./samples { arc_process }

// The cap is 12.5 to 13.5 mm up. Only two beads fit in a layer, which is then 2.75 to 3.25 mm
// thick.
const square = Groove { thickness: 11_000, root_face: 0, gap: 8_000, left_slope: 0, right_slope: 0 }

const tight = Process {
  ..arc_process,
  min_area: 11_000_000,
  max_area: 13_000_000,
  min_layer: 2_000,
  max_layer: 3_500,
  max_reinforcement: 2_500,
}

test "a square groove's footholds match those worked out by hand" {
  footholds = Footholds.new(square, tight)
  expect footholds.bands.map(bands => bands.map(band => (band.low, band.high)))
    == [[(12_500, 13_500)], [(9_250, 10_750)], [(6_000, 8_000)], [(2_750, 5_250)], [(0, 2_500)]]

  expect footholds.allow(4) and not footholds.allow(3) and not footholds.allow(5)
}

test "bands are joined just if no height lies between them" {
  bands = [(12, 20), (0, 9), (1, 2), (10, 10)].map(((low, high)) => Band { low, high })
  expect merged(bands) == [Band { low: 0, high: 10 }, Band { low: 12, high: 20 }]
}

fn Footholds.has(self, layers: Int, height: Int) -> Bool {
  @bands.get(layers) is some(bands) and bands.any(band => band.low <= height <= band.high)
}

// Tries every top for a layer on `bottom`.
fn Footholds.has_one_layer_up(
  self,
  layers: Int,
  bottom: Height,
  groove: Groove,
  process: Process,
) -> Bool {
  for top in bottom + process.min_layer..=bottom + process.max_layer {
    area = groove.area_between(bottom, top)
    beads = area / process.min_area
    if beads >= 1 and area <= beads * process.max_area and @has(layers - 1, top) { return true }
  }

  false
}

type Steps = Int where 0 <= it <= 12

test "a height is a foothold just if a layer leads from it to another" (
  shape: [Steps; 4],
  limits: [Steps; 5],
  anywhere: u16,
) {
  groove = Groove {
    thickness: 3_000 + 1_000 * shape[0],
    root_face: 250 * shape[1],
    gap: 1_000 * shape[2],
    left_slope: 500 * shape[3] * shape[3],
    right_slope: 400 * shape[3] * shape[3],
  }

  process = Process {
    min_area: 1_000_000 * (6 + limits[0]),
    max_area: 1_000_000 * (6 + limits[0]) + 500_000 * (1 + limits[1]),
    layer: 3_000,
    min_layer: 600 + 200 * limits[2],
    max_layer: 3_000 + 300 * limits[3],
    cap_height: 1_000,
    max_reinforcement: 1_000 + 200 * limits[4],
  }

  footholds = Footholds.new(groove, process)
  for layers in 1..=footholds.bands.size {
    var heights: List<Int> = [0, Int(anywhere) % groove.thickness]
    for band in footholds.bands.get(layers) else [] {
      heights += [max(band.low - 1, 0), band.low, band.high, band.high + 1]
    }

    for height in heights {
      expect footholds.has(layers, height)
        == footholds.has_one_layer_up(layers, height, groove, process)
    }
  }
}
