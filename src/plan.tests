import random
import ./model
import ./process { BeadRange, RootPass }
import ./samples { arc_process }
import ./seam { Joint }
import ./search { Waste }

fn plan_for(joint: Joint, process: Process, seed: u64 = 1) -> Plan {
  Plan.new(seam.generate(joint, seed), process)
}

// A square groove that's 6 mm wide all along, with the cap 12 mm up.
const square = Joint {
  ..samples.joint,
  length: 20_000,
  thickness: 10_500,
  gap: 6_000,
  gap_wander: 0,
  bevel: 0,
  bevel_wander: 0,
}

test "a square groove takes a stack of single beads" {
  // Three beads of 19 mm² leave 15 mm², so the last one is 16 mm² and stands above the cap height.
  plan = plan_for(square, arc_process)
  expect plan.layers.map(layer => layer.fills[0].top) == [3_167, 6_334, 9_501, 12_168]
  expect plan.layers.all(layer => layer.fills.all(fill => fill.count == 1))
}

test "another number of layers is tried if the preferred one doesn't fit" {
  // Four beads of 23 mm² would pass the reinforcement.
  process = Process {
    ..arc_process,
    fill_areas: BeadRange { min_area: 23_000_000, max_area: 25_000_000 },
  }

  expect plan_for(square, process).layers.size == 3
}

test "a thin plate goes from one cap bead to two, though no height suits both" {
  plan = plan_for(Joint { ..samples.joint, thickness: 6_000 }, arc_process)
  expect plan.layers.size == 2
  cap = plan.layers[1]
  expect cap.breakpoints().any(point => point.before == 1 and point.after == 2)
  expect cap.breakpoints().all(point => plan.is_step(1, point))
}

test "the layers under a cap come high enough that the mouth doesn't make its count change" {
  // A cap that took an even share of the height would need more beads than the mouth allows.
  joint = Joint { ..samples.joint, thickness: 13_000, cap_overlap: 3_000 }
  process = Process {
    ..arc_process,
    cap_areas: BeadRange { min_area: 8_000_000, max_area: 10_400_000 },
  }

  plan = plan_for(joint, process)
  expect plan.layers[plan.layers.size - 1].breakpoints().is_empty()
}

test "a groove that can't be filled is refused" {
  expect plan_for(Joint { ..square, gap: 0 }, arc_process) fails :unfillable(0)
  expect plan_for(square, Process {
    ..arc_process,
    layer: 5_000,
    min_layer: 5_000,
    max_layer: 5_000,
  }) fails :layers_miss_cap
}

type Plate = Int where 12 <= it <= 60

test "an ordinary seam always has a plan" (seed: u64, plate: Plate) {
  joint = Joint { ..samples.joint, thickness: plate * 1_000, spacing: 25_000 }
  plan = plan_for(joint, arc_process, seed)
  for index, station in plan.seam.stations {
    var height = 0
    for layer in plan.layers {
      fill = layer.fills[index]
      expect fill.bottom == height and 1_500 <= fill.top - height <= 6_500
      expect 16_000_000 <= fill.bead_area(station.groove) <= 22_000_000
      height = fill.top
    }

    expect 1_500 <= height - joint.thickness <= 3_000
  }
}

// Returns a short seam, and a process whose ranges are so tight that there's often no plan.
fn tight_recipe(edit rng: random.Rng) -> (Seam, Process) {
  (gap, bevel) = (2_000 + 500 * rng.below(20), rng.below(6) * rng.below(6) * 100)
  joint = Joint {
    ..samples.joint,
    length: 300_000,
    spacing: 100_000,
    thickness: 4_000 + 500 * rng.below(40),
    root_face: 1_000 * rng.below(4),
    gap,
    gap_wander: 500 * rng.below(4),
    bevel,
    bevel_wander: bevel * rng.below(3) / 10,
  }

  (min_area, cap_height) = (1_000_000 * (6 + rng.below(20)), 500 * rng.below(5))
  process = Process {
    fill_areas: BeadRange { min_area, max_area: min_area + 1_000_000 * (1 + rng.below(5)) },
    layer: 3_000,
    min_layer: 1_000 + 500 * rng.below(4),
    max_layer: 3_000 + 500 * rng.below(6),
    cap_height,
    max_reinforcement: cap_height + 500 * rng.below(5),
  }

  (seam.generate(joint, rng.next()), process)
}

fn tight_range(edit rng: random.Rng, least: Int) -> BeadRange {
  min_area = 1_000_000 * (least + rng.below(20))
  BeadRange { min_area, max_area: min_area + 1_000_000 * (1 + rng.below(5)) }
}

fn tight_root(edit rng: random.Rng) -> RootPass {
  (min_area, min_layer) = (1_000_000 * (3 + rng.below(20)), 500 + 500 * rng.below(5))
  RootPass {
    areas: BeadRange { min_area, max_area: min_area + 1_000_000 * rng.below(16) },
    min_layer,
    max_layer: min_layer + 500 * rng.below(12),
  }
}

// Returns a tight recipe, which may have settings for its root and its cap.
fn tight_procedure(edit rng: random.Rng) -> (Seam, Process) {
  (generated, plain) = tight_recipe(edit rng)
  cap_areas: BeadRange? = if rng.below(2) == 0 { tight_range(edit rng, 4) } else { none }
  root: RootPass? = if rng.below(2) == 0 { tight_root(edit rng) } else { none }
  cap_overlap = if plain.cap_height > 0 { rng.below(2) * 500 * rng.below(10) } else { 0 }
  (
    seam.generate(Joint { ..generated.joint, cap_overlap }, generated.seed),
    Process { ..plain, root, cap_areas },
  )
}

// Returns a tight procedure with a limit on a bead's width.
fn narrow_procedure(edit rng: random.Rng) -> (Seam, Process) {
  (generated, process) = tight_procedure(edit rng)
  (generated, Process { ..process, max_width: 3_000 + 250 * rng.below(36) })
}

// Returns twenty recipes that only have the plain options, twenty that may have settings for the
// root and the cap, and twenty that limit the width too.
fn tight_recipes(seed: u64) -> List<(Seam, Process)> {
  var rng = random.new(seed), recipes = List<(Seam, Process)>()
  for _ in 0..20 { recipes.push(tight_recipe(edit rng)) }
  for _ in 0..20 { recipes.push(tight_procedure(edit rng)) }
  for _ in 0..20 { recipes.push(narrow_procedure(edit rng)) }
  recipes
}

test "a seam is only refused if the slow model can't fill it either" (seed: u64) {
  for (generated, process) in tight_recipes(seed) {
    _ = Plan.new(generated, process) catch _ { expect not model.finds_plan(generated, process) }
  }
}

// Returns the numbers of layers that the slow model can use at every station from `first` to
// `last`.
fn layer_counts_between(seam: Seam, process: Process, first: Int, last: Int) -> u64 {
  var shared = u64.max_value()
  for station in seam.stations.filter(station => first <= station.position <= last) {
    shared &= model.possible_layer_counts(station.groove, process)
  }

  shared
}

// Tries every micrometer, to see if there should be a root pass at this position and none fits.
fn lacks_root_bead(seam: Seam, process: Process, position: Int) -> Bool {
  pass = process.root else return false
  station = seam.stations.first_where(each => each.position == position) else panic("no station")
  for top in 0..=pass.max_layer {
    if model.is_root_top(station.groove, top, process) { return false }
  }

  true
}

test "what a refusal says of the seam is true" (seed: u64) {
  for (generated, process) in tight_recipes(seed) {
    _ = Plan.new(generated, process) catch failure {
      match failure {
        :layers_miss_cap => {
          expect levels.layer_counts(generated.stations[0].groove, process).is_empty()
          expect not lacks_root_bead(generated, process, 0)
        }
        :no_root_pass(position) => expect lacks_root_bead(generated, process, position)
        :unfillable(position) => {
          expect layer_counts_between(generated, process, position, position) == 0
          expect not lacks_root_bead(generated, process, position)
        }
        :layer_counts_differ(position) =>
          expect position > 0 and layer_counts_between(generated, process, 0, position) == 0
        :areas_too_close => panic("the ranges above the root are at least 1 mm² wide")
      }
    }
  }
}

test "a cap range that's the same as the others changes nothing" (seed: u64) {
  var rng = random.new(seed)
  (generated, plain) = tight_recipe(edit rng)
  same = Process { ..plain, cap_areas: plain.areas(:fill) }
  expected = Plan.new(generated, plain).layers catch _ { [] }
  expect (Plan.new(generated, same).layers catch _ { [] }) == expected
}

test "a width limit that no groove reaches changes nothing" (seed: u64) {
  var rng = random.new(seed)
  (generated, plain) = tight_procedure(edit rng)
  expected = Plan.new(generated, plain).layers catch _ { [] }
  expect (Plan.new(generated, Process { ..plain, max_width: 1_000_000 }).layers catch _ { [] })
    == expected
}

// Returns the most that any bead's two top corners are apart.
fn widest_bead(plan: Plan) -> Int {
  var widest = 0
  for index, station in plan.seam.stations {
    for fill in plan.fills_at(index) {
      for lane in lanes(station.groove, fill.top, fill.count) { widest = max(widest, lane.width()) }
    }
  }

  widest
}

test "no width limit that a plan meets changes it" (seed: u64, spare: u8) {
  var rng = random.new(seed)
  for _ in 0..20 {
    (generated, process) = tight_procedure(edit rng)
    plain = Plan.new(generated, process) catch _ { continue }
    for limit in [widest_bead(plain), widest_bead(plain) + 10 * Int(spare)] {
      expect Plan.new(generated, Process { ..process, max_width: limit }).layers == plain.layers
    }
  }
}

test "turning to the second search early loses no plan, and changes no refusal" (seed: u64) {
  var rng = random.new(seed)
  for (generated, tight) in tight_recipes(seed) {
    // In the narrowest ranges, whole micrometers only fit by luck.
    process = if rng.below(2) == 0 {
      tight
    } else {
      max_area = tight.fill_areas.min_area + 10_000 * rng.below(3)
      Process { ..tight, fill_areas: BeadRange { ..tight.fill_areas, max_area } }
    }

    hurried: NoPlan? = {
      _ = find_layers(generated, process, Waste { stacks: 1 })
      none
    } catch e {
      e
    }

    patient: NoPlan? = {
      _ = find_layers(generated, process)
      none
    } catch e {
      e
    }

    expect hurried == patient
  }
}
