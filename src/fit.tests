// A square groove, 10 mm wide, so each millimeter of height adds 10 mm².
const square = Groove {
  thickness: 20_000,
  root_face: 0,
  gap: 10_000,
  left_slope: 0,
  right_slope: 0,
}

fn top_for(least: Int, most: Int) -> Height? {
  window = Window { low: 3_000, aim: 4_000, high: 6_000 }
  nearest_top(square, 1_000, window, AreaRange { least, most })
}

test "a layer stays level if it can, and otherwise moves as little as it has to" {
  expect top_for(20_000_000, 40_000_000) == 4_000
  expect top_for(35_000_000, 90_000_000) == 4_500
  expect top_for(5_000_000, 25_000_000) == 3_500
}

test "both ends of the window can be used, and nothing past them" {
  expect top_for(50_000_000, 90_000_000) == 6_000 and top_for(50_000_001, 90_000_000) is none
  expect top_for(0, 20_000_000) == 3_000 and top_for(0, 19_999_999) is none
}

test "no top has an area in an empty range, or in one between two heights" {
  expect top_for(31_000_000, 29_000_000) is none
  expect top_for(35_000_001, 35_000_002) is none
}

test "the search agrees with trying every height" (
  groove: Groove,
  bottom: u16,
  steps: (u8, u8, u8),
  ends: (u8, u8),
) {
  low = Int(bottom) + steps.0
  window = Window { low, aim: low + steps.1, high: low + steps.1 + steps.2 }
  allowed = AreaRange {
    least: groove.area_between(bottom, low + ends.0) - 1,
    most: groove.area_between(bottom, low + ends.0 + ends.1) - 1,
  }

  var best: Height? = none
  for top in window.low..=window.high {
    if not allowed.least <= groove.area_between(bottom, top) <= allowed.most { continue }
    if best is some(known) and (known - window.aim).abs() <= (top - window.aim).abs() { continue }
    best = top
  }

  expect nearest_top(groove, bottom, window, allowed) == best
}

test "the guess at a height is close, in each part of a groove" {
  groove = Groove {
    thickness: 10_000,
    root_face: 2_000,
    gap: 3_000,
    left_slope: each(0, 46_631),
    right_slope: 57_735,
    overlap: 1_000,
  }

  height = each(1_000, 2_000, 6_000, 10_000, 12_000)
  expect (groove.rough_height_holding(groove.area_below(height)) - F64(height)).abs() < 0.01
}
