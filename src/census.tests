// Plans a fixed set of recipes, and counts how well the search did. The claims only say that a plan
// keeps the rules, which a search that refused everything would too.
//
// The figures are exact, so that a gain can't hide a later loss. If a change improves one, record
// the new figure. If it makes one worse, that's a cost for the commit to explain.
import random
import ./model
import ./plan { Plan }
import ./process { BeadRange, Process, RootPass }
import ./samples { default_joint }
import ./seam { Joint }

// Each column is a range to draw from, in millimeters or degrees.
table Family | plate: (Int, Int) | gap: (Int, Int) | bevel: (Int, Int) {
  thin       | (4, 10)           | (2, 6)          | (20, 45)
  thick      | (10, 25)          | (1, 6)          | (15, 45)
  narrow     | (15, 30)          | (5, 12)         | (1, 6)
  square     | (3, 12)           | (3, 14)         | (0, 0)
}

// Returns a whole number of tenths in this range, multiplied by `unit`.
fn draw(edit rng: random.Rng, range: (Int, Int), unit: Int) -> Int {
  (range.0 * 10 + rng.below((range.1 - range.0) * 10 + 1)) * unit / 10
}

fn Family.recipe(self, seed: u64) -> (Joint, Process) {
  var rng = random.new(seed)
  (gap, bevel) = (draw(edit rng, @gap, 1_000), draw(edit rng, @bevel, 100))
  joint = Joint {
    length: 1_000_000,
    spacing: 25_000,
    wavelength: 500_000,
    thickness: draw(edit rng, @plate, 1_000),
    root_face: draw(edit rng, (0, 3), 1_000),
    gap,
    gap_wander: gap * rng.below(61) / 100,
    bevel,
    bevel_wander: bevel * rng.below(26) / 100,
  }

  (min_area, cap_height) = (draw(edit rng, (6, 20), 1_000_000), draw(edit rng, (0, 2), 1_000))
  process = Process {
    fill_areas: BeadRange { min_area, max_area: min_area * (115 + rng.below(60)) / 100 },
    layer: draw(edit rng, (2, 4), 1_000),
    min_layer: draw(edit rng, (1, 2), 1_000),
    max_layer: draw(edit rng, (4, 8), 1_000),
    cap_height,
    max_reinforcement: cap_height + draw(edit rng, (0, 2), 1_000) + 500,
  }

  (joint, process)
}

// Returns the same recipe with a root pass, a range for the cap and an overlap.
fn Family.procedure(self, seed: u64) -> (Joint, Process) {
  (joint, process) = @recipe(seed)
  var rng = random.new(seed + 1_000)
  root_area = joint.gap * draw(edit rng, (1, 3), 1_000) + 1_000_000
  cap_area = draw(edit rng, (6, 20), 1_000_000)
  cap_overlap = if process.cap_height > 0 { draw(edit rng, (0, 3), 1_000) } else { 0 }
  procedure = Process {
    ..process,
    root: RootPass {
      areas: BeadRange { min_area: root_area, max_area: 2 * root_area },
      min_layer: 1_500,
      max_layer: 4_500,
    },
    cap_areas: BeadRange { min_area: cap_area, max_area: cap_area * (115 + rng.below(60)) / 100 },
  }

  (Joint { ..joint, cap_overlap }, procedure)
}

// Returns the recipe, or for an odd seed the procedure, with a limit on a bead's width. A mid-sized
// bead of that width is 1.5 to 3.5 mm thick.
fn Family.limited(self, seed: u64) -> (Joint, Process) {
  (joint, process) = if seed % 2 == 0 { @recipe(seed) } else { @procedure(seed) }
  var rng = random.new(seed + 2_000)
  max_width = process.areas(:fill).middle_area() / (1_500 + rng.below(2_001))
  (joint, Process { ..process, max_width })
}

data Census {
  planned: Int = 0,
  missed: List<Int> = [],  // The seeds that were refused, though the model found a plan.
  layers: Int = 0,
  breakpoints: Int = 0,
  steps: Int = 0,
}

fn census(recipe_for: fn(u64) -> (Joint, Process)) -> Census {
  var tally = Census {}
  for seed in 0..250 {
    (joint, process) = recipe_for(u64(seed))
    generated = seam.generate(joint, u64(seed))
    planned = Plan.new(generated, process) catch _ {
      if model.finds_plan(generated, process) { tally.missed.push(seed) }
      continue
    }

    tally.planned += 1
    tally.layers += planned.layers.size
    for index, layer in planned.layers {
      points = layer.breakpoints()
      tally.breakpoints += points.size
      tally.steps += points.count(point => planned.is_step(index, point))
    }
  }

  tally
}

test "the default recipe" {
  expect census(_ => (default_joint, samples.arc_process))
    == Census { planned: 250, missed: [], layers: 2_250, breakpoints: 723, steps: 0 }
}

test "thin plates" {
  expect census(seed => Family.thin.recipe(seed))
    == Census { planned: 221, missed: [], layers: 613, breakpoints: 119, steps: 69 }
}

test "thick plates" {
  expect census(seed => Family.thick.recipe(seed))
    == Census { planned: 213, missed: [], layers: 1_351, breakpoints: 166, steps: 32 }
}

test "narrow grooves" {
  expect census(seed => Family.narrow.recipe(seed))
    == Census { planned: 246, missed: [], layers: 1_925, breakpoints: 1_222, steps: 662 }
}

test "square grooves" {
  expect census(seed => Family.square.recipe(seed))
    == Census { planned: 207, missed: [], layers: 611, breakpoints: 483, steps: 305 }
}

test "thin plates, with settings for the root and the cap" {
  expect census(seed => Family.thin.procedure(seed))
    == Census { planned: 227, missed: [], layers: 626, breakpoints: 66, steps: 29 }
}

test "thick plates, with settings for the root and the cap" {
  expect census(seed => Family.thick.procedure(seed))
    == Census { planned: 237, missed: [], layers: 1_497, breakpoints: 152, steps: 19 }
}

test "narrow grooves, with settings for the root and the cap" {
  expect census(seed => Family.narrow.procedure(seed))
    == Census { planned: 211, missed: [], layers: 1_633, breakpoints: 702, steps: 293 }
}

test "square grooves, with settings for the root and the cap" {
  expect census(seed => Family.square.procedure(seed))
    == Census { planned: 194, missed: [], layers: 560, breakpoints: 285, steps: 158 }
}

test "the default recipe, with beads at most 8 mm wide" {
  expect census(_ => (default_joint, Process { ..samples.arc_process, max_width: 8_000 }))
    == Census { planned: 250, missed: [], layers: 1_907, breakpoints: 736, steps: 22 }
}

test "thin plates, with a limit on the width" {
  expect census(seed => Family.thin.limited(seed))
    == Census { planned: 156, missed: [], layers: 384, breakpoints: 93, steps: 58 }
}

test "thick plates, with a limit on the width" {
  expect census(seed => Family.thick.limited(seed))
    == Census { planned: 186, missed: [], layers: 1_034, breakpoints: 189, steps: 28 }
}

test "narrow grooves, with a limit on the width" {
  expect census(seed => Family.narrow.limited(seed))
    == Census { planned: 141, missed: [], layers: 951, breakpoints: 666, steps: 267 }
}

test "square grooves, with a limit on the width" {
  expect census(seed => Family.square.limited(seed))
    == Census { planned: 113, missed: [], layers: 288, breakpoints: 235, steps: 117 }
}
