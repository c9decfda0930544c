import ./beads { Fill }
import ./samples { arc_process }
import ./seam { Joint }

test "runs meet at the breakpoints, even at the seam's last station" {
  counts: List<Count> = [3, 3, 4, 4, 3]
  layer = Layer { fills: counts.map(count => Fill { bottom: 0, top: 1, count }) }
  expect runs_of(layer) == [
    Run { first: 0, last: 2, count: 3 },
    Run { first: 2, last: 4, count: 4 },
    Run { first: 4, last: 4, count: 3 },
  ]
}

test "each breakpoint is marked at its place along the seam" (seed: u64) {
  joint = Joint { ..samples.joint, gap: 4_000, gap_wander: 3_000, spacing: 50_000 }
  plan = Plan.new(seam.generate(joint, seed), arc_process)
  marks = draw(plan).shapes.filter(shape => shape.text().contains("breakpoint'"))

  // The cap is drawn first. The axis starts at 100 pixels, and has 53 for each station.
  points = plan.layers.reversed().flat_map(layer => layer.breakpoints())
  expect marks.size == points.size
  for index, point in points {
    expect marks[index].text().contains("points='{100 + 53 * point.station},")
  }
}

test "the axis has round ticks" {
  expect [1, 10, 11, 21, 50, 51, 2_000_000].map(length => tick_step(length))
    == [1, 1, 2, 5, 5, 10, 200_000]
}

test "a long seam's curves skip stations, but keep both ends" {
  long = seam.generate(Joint { ..samples.joint, spacing: 250 }, 1)
  expect curve_stations(long, 5, 15) == [5, 9, 13, 15]
  expect curve_stations(long, 7, 7) == [7]
}
