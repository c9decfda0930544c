import ./fit { Band }
import ./groove { Groove }
import ./layer { Layer }
import ./process { BeadRange }
import ./samples { arc_process, square_sites }

// A level layer is 2 mm high, so three beads suit a width of 24 to 33 mm, and four 32 to 44 mm.
fn counts_for(widths: [Int], slack: Int) -> List<Count> {
  choose(square_sites(widths, slack), arc_process, 10_000)
}

test "the count changes where both counts fit" {
  expect counts_for([26, 29, 32, 35, 38], 0) == [3, 3, 4, 4, 4]
  expect counts_for([38, 35, 32, 29, 26], 0) == [4, 4, 3, 3, 3]
}

test "a groove that hovers at a threshold doesn't make the count flicker" {
  expect counts_for([28, 33, 34, 33, 34, 33, 34, 28], 500) == List.filled(8, 3)
}

test "a long wide stretch gains a bead, though the layer could sink" {
  counts = counts_for([26, 26, 32] + List.filled(20, 40), 500)
  expect counts == [3, 3] + List.filled(21, 4)
}

test "of two counts that fit, the one with more room to spare is taken" {
  expect counts_for([56, 56], 0) == [6, 6] and counts_for([65, 65], 0) == [7, 7]
}

test "a step is made only where no flush change would do" {
  expect counts_for([9, 10, 17, 18], 0) == [1, 1, 2, 2]
  expect counts_for([10, 56, 10], 0) == [1, 6, 1]

  // Three beads can't reach the fourth station, so the fourth bead starts a station early.
  expect counts_for([26, 26, 26, 46, 46], 500) == [3, 3, 4, 4, 4]
}

test "a failure names the first station that no count fits" {
  expect counts_for([9, 10, 13, 10], 0) fails Stuck { station: 2 }
  expect counts_for([2, 10], 500) fails Stuck { station: 0 }
}

test "a count is found if only a foothold far from the aim suits it" {
  // Two beads would be level, but the top has to be where only one fits.
  site = Site { ..square_sites([20], 1_500)[0], footholds: [Band { low: 800, high: 1_100 }] }
  expect choose([site], arc_process, 10_000) == [1]
}

test "a count is found if only one far from the ideal is narrow enough" {
  // Three beads would be mid-sized, but six are needed.
  process = Process {
    ..arc_process,
    fill_areas: BeadRange { min_area: 5_000_000, max_area: 33_000_000 },
    max_width: 5_000,
  }

  expect choose(square_sites([30], 0), process, 10_000) == [6]
}

test "a count is found if the beads are only narrow enough below a flat bevel" {
  // Two beads would be level. But the groove flares from 1.6 mm up, and is 21 mm wide before it
  // holds their 32 mm².
  square = square_sites([10], 500)[0]
  flared = Groove { ..square.groove, root_face: 1_600, left_slope: 567_128, right_slope: 567_128 }
  site = Site { ..square, groove: flared, window: Window { low: 1_500, aim: 3_000, high: 3_000 } }
  process = Process { ..arc_process, max_width: 10_000 }
  expect choose([site], process, 10_000) == [1]
}

type Width = Int where 6 <= it <= 40
type Slack = Int where 0 <= it <= 1_000

test "counts are found just when some would fit" (widths: [Width; 5], slack: Slack) {
  sites = square_sites(widths.map(width => Int(width)), slack)
  tried: List<Count> = [1, 2, 3, 4, 5, 6, 7, 8]
  is_possible = sites.all(site => tried.any(count => site.top_for(arc_process, count) is not none))

  counts = choose(sites, arc_process, 10_000) catch _ {
    expect not is_possible
    return
  }

  expect Layer.lay(sites, counts, arc_process) is not none
}

// Returns what a layer with these counts costs, or none if they don't fit. It's worked out from the
// layer as it's laid, with the weights written out again, so that a change to them is noticed.
fn cost_of(sites: [Site], counts: [Count], spacing_mm: F64) -> F64? {
  layer = try Layer.lay(sites, counts, arc_process)

  var cost = 0.0
  for index, fill in layer.fills {
    area = sites[index].groove.area_between(fill.bottom, fill.top)
    off_level_mm = F64((fill.top - 2_000).abs()) / 1_000.0
    off_middle = (F64(area / fill.count) / 19e6 - 1.0).abs()
    cost += (off_level_mm + 0.001 * off_middle) * spacing_mm

    before = counts[max(index - 1, 0)]
    if before == fill.count { continue }
    cost += if before * 16_000_000 <= area <= before * 22_000_000 { 5.0 } else { 1_000.0 }
  }

  cost
}

type SpacingMm = Int where 1 <= it <= 2_000

test "no other counts cost less" (widths: [Width; 4], slack: Slack, spacing_mm: SpacingMm) {
  sites = square_sites(widths.map(width => Int(width)), slack)
  fitting = sites.map(site => {
    List
      .filled_by(8, fewer => fewer + 1)
      .filter(count => site.top_for(arc_process, count) is not none)
  })

  var costs = List<F64>()
  for first in fitting[0] {
    for second in fitting[1] {
      for third in fitting[2] {
        for fourth in fitting[3] {
          costs.push(
            cost_of(sites, [first, second, third, fourth], F64(spacing_mm))
              else panic("each count fits")
          )
        }
      }
    }
  }

  chosen = choose(sites, arc_process, spacing_mm * 1_000) catch _ {
    expect costs.is_empty()
    return
  }

  expect cost_of(sites, chosen, F64(spacing_mm)) is some(cost)
    and costs.all(other => cost <= other + 1e-6)
}
