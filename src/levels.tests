import ./samples { arc_process, root_pass }

fn plate(thickness: Int) -> Groove {
  Groove { thickness, root_face: 2_500, gap: 3_000, left_slope: 0, right_slope: 0 }
}

test "the number of preferred layers that ends nearest the cap height is tried first" {
  // The cap is 11.5 to 13 mm high, and layers are 1.5 to 6.5 mm thick.
  expect layer_counts(plate(10_000), arc_process) == [4, 3, 5, 2, 6, 7, 8]

  // One layer of 3 mm ends nearer to 4.4 mm than two do, though 2.2 mm is nearer to 3 than 4.4 is.
  expect layer_counts(plate(2_900), arc_process) == [1, 2, 3]

  thick_layers = Process { ..arc_process, min_layer: 6_000, layer: 6_000 }
  expect layer_counts(plate(7_000), thick_layers).is_empty()
}

test "a level holds a whole number of mid-sized beads, and the last one is the cap" {
  square = Groove { thickness: 10_500, root_face: 0, gap: 10_000, left_slope: 0, right_slope: 0 }

  // An even share is 3 mm, or 30 mm², which is nearest to two beads of 19 mm².
  expect level(square, 0, :fill, 3, arc_process) == 3_800
  expect level(square, 9_000, :cap, 0, arc_process) == 12_000
}

test "a window leaves room for the layers above" {
  expect window(plate(10_000), 0, 3_000, :fill, 3, arc_process)
    == Window { low: 1_500, aim: 3_000, high: 6_500 }
  expect window(plate(10_000), 0, 3_000, :fill, 1, arc_process)
    == Window { low: 5_000, aim: 5_000, high: 6_500 }
  expect window(plate(10_000), 0, 3_000, :fill, 7, arc_process)
    == Window { low: 1_500, aim: 2_500, high: 2_500 }
  expect window(plate(10_000), 9_000, 11_500, :cap, 0, arc_process)
    == Window { low: 11_500, aim: 11_500, high: 13_000 }
  expect window(plate(10_000), 0, 3_000, :cap, 0, arc_process) is none
}

test "a root pass is one of the layers, but never the only one" {
  // The root ends 2.5 to 3.5 mm up, and the cap 4.4 to 5.9 mm up.
  process = Process { ..arc_process, root: root_pass }
  expect layer_counts(plate(2_900), process) == [2, 3]
  expect layer_counts(plate(10_000), process) == [4, 3, 5, 6, 7, 8]
  expect layer_counts(Groove { ..plate(10_000), root_face: 3_501 }, process).is_empty()
}

test "a root pass aims for one mid-sized bead, and has to reach the top of the root face" {
  expect level(plate(10_000), 0, :root(root_pass), 1, arc_process) == 2_500
  expect window(plate(10_000), 0, 2_000, :root(root_pass), 3, arc_process)
    == Window { low: 2_500, aim: 2_500, high: 3_500 }
}

test "with an overlap, the layers under the cap share the height up to the surface" {
  lapped = Groove { ..plate(10_000), gap: 19_000, overlap: 1_000 }
  tall_cap = Process { ..arc_process, cap_height: 6_000, max_reinforcement: 9_000 }
  expect layer_counts(lapped, tall_cap) == [5, 6, 4, 7, 3]
  expect level(lapped, 0, :fill, 3, tall_cap) == 3_000
  expect window(lapped, 6_000, 11_000, :fill, 1, tall_cap)
    == Window { low: 9_500, aim: 10_000, high: 10_000 }

  // No cap is thick enough to reach its height from the surface.
  expect layer_counts(lapped, Process { ..tall_cap, cap_height: 6_501 }).is_empty()
}

fn square_stations(gaps: [Int]) -> List<Station> {
  gaps.map(gap => Station {
    position: 0,
    left_bevel: 0,
    right_bevel: 0,
    groove: Groove { ..plate(10_000), gap },
  })
}

// Returns the level for a layer that would otherwise be 2 mm high, in a gap that averages 20 mm.
fn level_within(max_width: Int, gaps: [Int]) -> Int {
  average = Groove { ..plate(10_000), gap: 20_000 }
  raised_for_width(2_000, square_stations(gaps), average, 0, :fill, Process {
    ..arc_process,
    max_width,
  })
}

test "a level rises until the widest station's count fits all along, or is mid-sized" {
  // Two beads have room already. Three need 48 mm² at the narrowest, or 57 mm² on average.
  expect level_within(12_000, [16_000, 24_000]) == 2_000
  expect level_within(11_999, [19_200, 24_000]) == 2_500
  expect level_within(11_999, [16_000, 24_000]) == 2_850

  // In a gap of 7 mm, they'd be thicker than a layer may be.
  expect level_within(11_999, [7_000, 24_000]) == 2_000
}

test "a fill layer aims higher for narrow beads, and a cap only does so in the check for room" {
  // Four beads in a 20 mm gap are at least 3.2 mm thick, and 2.85 mm is left up to the cap height.
  (stations, process) = (square_stations([20_000]), Process { ..arc_process, max_width: 5_000 })
  overview = Overview.new(stations, process)
  expect overview.aim(8_650, :cap, 0, process, :laying).level == 11_500
  expect overview.aim(8_650, :cap, 0, process, :checking_room).level == 11_850

  purpose = each(Purpose.all)
  expect overview.aim(0, :fill, 3, process, purpose) == Aim { level: 3_200, usual_level: 2_850 }
  expect overview.aim(0, :root(root_pass), 3, process, purpose).level == 375
}

test "a number of layers has room just if each can be thick enough for narrow beads" {
  // Four beads in a 20 mm gap are at least 3.2 mm thick, and the weld is at most 13 mm high.
  (stations, process) = (square_stations([20_000]), Process { ..arc_process, max_width: 5_000 })
  expect has_room_for_width(stations, 4, process)
  expect not has_room_for_width(stations, 5, process)
  expect has_room_for_width(stations, 5, arc_process)
}
