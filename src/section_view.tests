import ./process { BeadRange }
import ./samples { arc_process }
import ./seam { Joint }

fn sample_plan(seed: u64) -> Plan {
  Plan.new(
    seam.generate(Joint { ..samples.joint, gap: 4_000, gap_wander: 3_000 }, seed),
    arc_process,
  )
}

test "every layout of beads on the seam is drawn" (seed: u64) {
  plan = sample_plan(seed)
  drawn = key_stations(plan).map(station => plan.fills_at(station).map(fill => fill.count))
  for station in 0..plan.seam.stations.size {
    expect drawn.has(plan.fills_at(station).map(fill => fill.count))
  }
}

// The shoelace formula.
fn area_inside(outline: [Point]) -> F64 {
  var twice = 0.0
  for index, (x, y) in outline {
    (next_x, next_y) = outline[(index + 1) % outline.size]
    twice += x * next_y - next_x * y
  }

  twice.abs() / 2.0
}

test "each bead is drawn with the area that the plan gives it" (seed: u64) {
  plan = sample_plan(seed)
  in_millimeters = Frame { x: 0.0, y: 0.0, scale: 0.001 }
  groove = plan.seam.stations[0].groove
  for fill in plan.fills_at(0) {
    drawn = outlines(in_millimeters, groove, fill)
    expect drawn.size == fill.count
    for outline in drawn {
      expect (area_inside(outline) - F64(fill.bead_area(groove)) / 1e6).abs() < 0.02
    }
  }
}

test "a cap lies on the plates, whether it starts in the groove or at the surface" {
  groove = Groove { thickness: 10, root_face: 0, gap: 8, left_slope: 0, right_slope: 0, overlap: 2 }
  frame = Frame { x: 0.0, y: 0.0, scale: 1.0 }
  on_left_plate: List<Point> = [
    (-4.0, -10.0),
    (-6.0, -10.0),
    (-6.0, -13.0),
    (0.0, -13.0),
    (0.0, -10.0),
    (0.0, -10.0),
  ]

  expect outlines(frame, groove, Fill { bottom: 10, top: 13, count: 2 })[0] == on_left_plate
  expect outlines(frame, groove, Fill { bottom: 9, top: 13, count: 2 })[0]
    == [(-4.0, -9.0)] + on_left_plate + [(0.0, -9.0)]

  // The layer under it stops at the groove's edges.
  expect outlines(frame, groove, Fill { bottom: 7, top: 10, count: 1 })
    == [[(-4.0, -7.0), (-4.0, -10.0), (4.0, -10.0), (4.0, -7.0)]]
}

test "the shades span the range of areas" {
  expect shade(16_000_000, arc_process) == 0 and shade(22_000_000, arc_process) == 4

  one_area = BeadRange { min_area: 16_000_000, max_area: 16_000_000 }
  expect shade(16_000_000, Process { ..arc_process, fill_areas: one_area }) == 0
}

test "the shades span the cap's range too" {
  process = Process {
    ..arc_process,
    cap_areas: BeadRange { min_area: 8_000_000, max_area: 9_000_000 },
  }

  expect shade(8_000_000, process) == 0 and shade(16_000_000, process) == 2
  expect shade(22_000_000, process) == 4
  expect heading(process).any(shape => shape.text().contains(">Bead area 8<"))
}
