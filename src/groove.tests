// A 10 mm plate with a 2 mm root face and a 3 mm gap, whose bevels lean by 1 in 2 and by 1 in 1.
const uneven = Groove {
  thickness: 10_000,
  root_face: 2_000,
  gap: 3_000,
  left_slope: 50_000,
  right_slope: 100_000,
}

test "the walls are upright along the root face and above the plate" {
  expect uneven.walls_at(each(0, 2_000)) == Span { left: -1_500, right: 1_500 }
  expect uneven.walls_at(6_000) == Span { left: -3_500, right: 5_500 }
  expect uneven.walls_at(each(10_000, 12_000)) == Span { left: -5_500, right: 9_500 }
}

test "areas match those worked out by hand" {
  expect uneven.area_below(0) == 0
  expect uneven.area_below(2_000) == 6_000_000
  expect uneven.area_between(2_000, 10_000) == 72_000_000
  expect uneven.area_between(10_000, 12_000) == 30_000_000
}

test "an overlap widens the weld above the surface, and nowhere else" {
  lapped = Groove { ..uneven, overlap: 1_500 }
  height = each(0, 6_000, 10_000)
  expect lapped.walls_at(height) == uneven.walls_at(height)
  expect lapped.area_below(height) == uneven.area_below(height)

  expect lapped.walls_at(each(10_001, 12_000)) == Span { left: -7_000, right: 11_000 }
  expect lapped.area_between(10_000, 12_000) == 36_000_000
}

test "a thin slice's area is its width times its height" (groove: Groove, top: Height) {
  if top == 0 { return }

  // Each wall and the area are rounded down to a whole number.
  area = groove.area_between(top - 1, top)
  expect groove.walls_at(top - 1).width() - 1 <= area <= groove.walls_at(top).width() + 2
}

test "the largest groove's area fits" {
  largest = Groove {
    thickness: 1_000_000,
    root_face: 0,
    gap: 1_000_000,
    left_slope: 600_000,
    right_slope: 600_000,
  }

  expect largest.area_below(2_000_000) == 20_000_000_000_000
  expect Groove { ..largest, overlap: 1_000_000 }.area_below(2_000_000) == 22_000_000_000_000
}
