import ./layer { Layer }
import ./samples { arc_process, square_sites }

// A level layer is 2 mm high, so three beads suit a width of 24 to 33 mm, and four 32 to 44 mm.
fn counts_for(widths: [Int], slack: Int) -> List<Count> {
  choose(square_sites(widths, slack), arc_process, 10_000)
}

test "the count changes where both counts fit" {
  expect counts_for([26, 29, 32, 35, 38], 0) == [3, 3, 4, 4, 4]
  expect counts_for([38, 35, 32, 29, 26], 0) == [4, 4, 3, 3, 3]
}

test "a groove that hovers at a threshold doesn't make the count flicker" {
  expect counts_for([28, 33, 34, 33, 34, 33, 34, 28], 500) == List.filled(8, 3)
}

test "a long wide stretch gains a bead, though the layer could sink" {
  counts = counts_for([26, 26, 32] + List.filled(20, 40), 500)
  expect counts == [3, 3] + List.filled(21, 4)
}

test "of two counts that fit, the one with more room to spare is taken" {
  expect counts_for([56, 56], 0) == [6, 6] and counts_for([65, 65], 0) == [7, 7]
}

test "a step is made only where no flush change would do" {
  expect counts_for([9, 10, 17, 18], 0) == [1, 1, 2, 2]
  expect counts_for([10, 56, 10], 0) == [1, 6, 1]

  // Three beads can't reach the fourth station, so the fourth bead starts a station early.
  expect counts_for([26, 26, 26, 46, 46], 500) == [3, 3, 4, 4, 4]
}

test "a failure names the first station that no count fits" {
  expect counts_for([9, 10, 13, 10], 0) fails Stuck { station: 2 }
  expect counts_for([2, 10], 500) fails Stuck { station: 0 }
}

type Width = Int where 6 <= it <= 40
type Slack = Int where 0 <= it <= 1_000

test "counts are found just when some would fit" (widths: [Width; 5], slack: Slack) {
  sites = square_sites(widths.map(width => Int(width)), slack)
  tried: List<Count> = [1, 2, 3, 4, 5, 6, 7, 8]
  is_possible = sites.all(site => tried.any(count => site.top_for(arc_process, count) is not none))

  counts = choose(sites, arc_process, 10_000) catch _ {
    expect not is_possible
    return
  }

  expect Layer.lay(sites, counts, arc_process) is not none
}
