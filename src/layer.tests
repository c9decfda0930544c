import ./samples { square_sites }

fn tops(widths: [Int], counts: [Count]) -> List<Height>? {
  layer = try Layer.lay(square_sites(widths, 500), counts, samples.arc_process)
  layer.fills.map(fill => fill.top)
}

test "a layer sinks where the groove is wide, and rises where it's narrow" {
  expect tops([8, 10, 11, 12, 7], [1, 1, 1, 1, 1]) == [2_000, 2_000, 2_000, 1_833, 2_286]
}

test "a breakpoint is flush if it can be, and otherwise a step" {
  // Four beads would be level at 40 mm, but three can't fill more than 66 mm².
  expect tops([30, 40, 40], [3, 4, 4]) == [2_000, 1_650, 2_000]

  // One bead is at most 22 mm², and two are at least 32 mm².
  expect tops([10, 16], [1, 2]) == [2_000, 2_000]
}

// Returns the tops of a layer that minds its jumps, at stations that are `distance` apart.
fn careful_tops(widths: [Int], counts: [Count], distance: Int) -> List<Height>? {
  neighbors = Neighbors { behind: distance, ahead: distance }
  sites = square_sites(widths, 500).map(site => Site { ..site, neighbors, care: :at_breakpoints })
  Layer.lay(sites, counts, samples.arc_process)?.fills.map(fill => fill.top)
}

test "a careful layer only leaves its course a little, to make a breakpoint flush" {
  // Going down by 0.35 mm is flush from 15 mm away.
  expect careful_tops([30, 40, 40], [3, 4, 4], 15_000) == [2_000, 1_650, 2_000]
  expect careful_tops([30, 40, 40], [3, 4, 4], 14_999) == [2_000, 2_000, 2_000]

  // Going down by 0.059 mm is flush anywhere, but it has to come back up again.
  expect careful_tops([30, 34, 34], [3, 4, 4], 1_180) == [2_000, 1_941, 2_000]
  expect careful_tops([30, 34, 34], [3, 4, 4], 1_179) == [2_000, 2_000, 2_000]
}

test "counts that don't fit are refused" { expect tops([10, 15], [1, 1]) is none }

test "a layer sinks to keep its beads narrow enough, and only the new count has to be" {
  // The groove is 10 mm wide at the underside, and 2 mm wider for each millimeter of height.
  square = square_sites([10], 500)[0]
  site = Site {
    ..square,
    groove: Groove { ..square.groove, left_slope: 100_000, right_slope: 100_000 },
  }

  process = Process {
    ..samples.arc_process,
    fill_areas: BeadRange { min_area: 10_000_000, max_area: 30_000_000 },
  }

  expect site.top_for(Process { ..process, max_width: 14_000 }, 1) == 2_000
  expect site.top_for(Process { ..process, max_width: 13_999 }, 1) == 1_999
  expect site.top_for(Process { ..process, max_width: 12_999 }, 1) is none
  expect site.shared_top(Process { ..process, max_width: 7_000 }, 1, 2) == 2_000
  expect site.shared_top(Process { ..process, max_width: 7_000 }, 2, 1) is none
}

test "a layer leaves a whole number of beads for those above it" {
  // The groove is 6 mm wide, and the cap has to be just 7.5 mm up, so the weld is 45 mm².
  process = Process {
    ..samples.arc_process,
    fill_areas: BeadRange { min_area: 16_000_000, max_area: 26_000_000 },
    cap_height: 0,
    max_reinforcement: 0,
  }

  groove = Groove { thickness: 7_500, root_face: 0, gap: 6_000, left_slope: 0, right_slope: 0 }
  window = Window { low: 1_500, aim: 3_000, high: 6_000 }
  site = Site { ..square_sites([6], 0)[0], groove, window, role: :fill }

  // A level bead would leave 27 mm², which is too much for one bead and too little for two.
  expect Site { ..site, layers_above: 1 }.top_for(process, 1) == 3_167
  expect Site { ..site, layers_above: 2 }.top_for(process, 1) is none
}

test "a layer ends on the nearest foothold that suits its beads" {
  // One bead fits from 1.6 to 2.2 mm up, and the aim is 2 mm.
  site = square_sites([10], 500)[0]
  (below, above) = (Band { low: 0, high: 1_700 }, Band { low: 2_100, high: 9_000 })
  too_high = Band { low: 2_201, high: 9_000 }
  expect Site { ..site, footholds: [below, above] }.top_for(samples.arc_process, 1) == 2_100
  expect Site { ..site, footholds: [below, too_high] }.top_for(samples.arc_process, 1) == 1_700
  expect Site { ..site, footholds: [too_high] }.top_for(samples.arc_process, 1) is none
}

fn layer_with(counts: [Count]) -> Layer {
  Layer { fills: counts.map(count => Fill { bottom: 0, top: 1, count }) }
}

test "each change of count is a breakpoint" {
  expect layer_with([3, 3, 3]).breakpoints().is_empty()
  expect layer_with([3, 4, 4, 3]).breakpoints() == [
    Breakpoint { station: 1, before: 3, after: 4 },
    Breakpoint { station: 3, before: 4, after: 3 },
  ]
}
