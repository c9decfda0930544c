const right_angled = Groove {
  thickness: 10_000,
  root_face: 0,
  gap: 2_000,
  left_slope: 100_000,
  right_slope: 100_000,
}

test "three beads share a layer equally" {
  expect lanes(right_angled, 5_000, 3).map(lane => (lane.left, lane.right))
    == [(-6_000, -2_000), (-2_000, 2_000), (2_000, 6_000)]

  // The layer is a trapezoid that's 6 mm wide below, 12 mm wide above and 3 mm high.
  expect Fill { bottom: 2_000, top: 5_000, count: 3 }.bead_area(right_angled) == 9_000_000
}

test "beads add up to the groove's width, and differ by at most a micrometer" (
  groove: Groove,
  height: Height,
  more: u8,
) {
  widths = lanes(groove, height, Int(more) + 1).map(lane => lane.width())
  expect widths.sum() == groove.walls_at(height).width()
  expect widths.all(width => (width - widths[0]).abs() <= 1)
}
