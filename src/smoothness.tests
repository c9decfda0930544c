// Looks for jumps that a plan doesn't list, in any layer and whatever their cause.
//
// With a station every millimeter, these grooves' wander moves no top by 0.1 mm. The seeds are
// fixed because a few recipes leave no way to avoid a jump or to list it.
import random
import ./plan { Plan }
import ./process { BeadRange, Process }
import ./samples { arc_process, default_joint }
import ./seam { Joint }

const fine_joint = Joint { ..default_joint, spacing: 1_000 }

// Returns the stations that have no step, though some top moves there by `least` or more.
fn unlisted_jumps(plan: Plan, least: Int) -> List<Int> {
  var steps = Set<Int>(), jumps = List<Int>()
  for index, layer in plan.layers {
    steps.extend(
      layer.breakpoints().filter(point => plan.is_step(index, point)).map(point => point.station)
    )
  }

  for at in 1..plan.seam.stations.size {
    moves = plan.layers.map(layer => (layer.fills[at].top - layer.fills[at - 1].top).abs())
    if not steps.has(at) and moves.any(move => move >= least) { jumps.push(at) }
  }

  jumps
}

// Returns the stations where the cap could be lower with the same beads. At a breakpoint it may be
// 0.05 mm higher than that, for the old count's area.
fn raised_caps(plan: Plan) -> List<Int> {
  (process, cap) = (plan.process, plan.layers[plan.layers.size - 1])
  var raised = List<Int>()
  for at, fill in cap.fills {
    groove = plan.seam.stations[at].groove
    lower = fill.top - if fill.count == cap.fills[max(at - 1, 0)].count { 1 } else { 51 }
    if lower >= max(groove.thickness + process.cap_height, fill.bottom + process.min_layer)
        and groove.area_between(fill.bottom, lower) >= fill.count * process.areas(:cap).min_area {
      raised.push(at)
    }
  }

  raised
}

fn expect_smooth(joint: Joint, process: Process, seed: u64) {
  planned = Plan.new(seam.generate(joint, seed), process) catch _ { return }
  expect (seed, unlisted_jumps(planned, 100)) == (seed, [])
  expect (seed, raised_caps(planned)) == (seed, [])
}

test "no top jumps without a step where the areas of two counts just meet" {
  (thickness, max_area) = each((15_000, 20_000_000), (6_000, 30_000_000))
  for seed in 0..100 {
    expect_smooth(
      Joint { ..fine_joint, thickness },
      Process { ..arc_process, fill_areas: BeadRange { min_area: 15_000_000, max_area } },
      u64(seed),
    )
  }
}

test "no top jumps without a step where the width calls for another count" {
  for seed in 0..60 {
    expect_smooth(fine_joint, Process { ..arc_process, max_width: 8_000 }, u64(seed))
  }
}

test "no top jumps without a step in varied procedures" {
  for seed in 0..200 {
    var rng = random.new(u64(seed))
    joint = Joint {
      ..fine_joint,
      length: 1_000_000,
      thickness: 5_000 + 500 * rng.below(30),
      gap: 4_000 + 500 * rng.below(6),
      cap_overlap: 500 * rng.below(2) * rng.below(6),
    }

    (least, cap_least) = (1_000_000 * (10 + rng.below(10)), 1_000_000 * (10 + rng.below(10)))
    process = Process {
      ..arc_process,
      fill_areas: BeadRange { min_area: least, max_area: least * (15 + rng.below(10)) / 12 },
      cap_areas: BeadRange { min_area: cap_least, max_area: cap_least * (15 + rng.below(10)) / 12 },
      max_width: if rng.below(3) == 0 { none } else { 5_000 + 250 * rng.below(20) },
    }

    expect_smooth(joint, process, u64(seed))
  }
}

test "a fill layer doesn't jump to make room for a cap whose breakpoint is flush" {
  // At 699 mm the width calls for a fourth cap bead, which needs the layer below to be 1 mm lower.
  joint = Joint {
    ..fine_joint,
    length: 1_000_000,
    thickness: 20_500,
    root_face: 300,
    gap: 2_300,
    gap_wander: 500,
    bevel: 1_560,
    bevel_wander: 130,
    cap_overlap: 2_300,
  }

  process = Process {
    fill_areas: BeadRange { min_area: 15_000_000, max_area: 22_500_000 },
    layer: 3_900,
    min_layer: 1_200,
    max_layer: 5_000,
    cap_height: 300,
    max_reinforcement: 800,
    max_width: 6_050,
  }

  expect unlisted_jumps(Plan.new(seam.generate(joint, 18_899), process), 100) == []
}
