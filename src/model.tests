// A slow search that says which grooves can be filled, for the planner to be compared with.
import ./groove { Groove }
import ./process { Process }
import ./seam { Seam }

// The model tries every height that's a multiple of this. So it may miss a plan, but any that it
// finds is real.
const step = 100

// Returns the numbers of layers that can fill this groove, as a bit for each.
pub fn possible_layer_counts(groove: Groove, process: Process) -> u64 {
  highest = (groove.thickness + process.max_reinforcement) / step
  areas = List.filled_by(highest + 1, level => groove.area_below(level * step))

  var ways = List.filled(highest + 1, u64(0)), to_cap = u64(0)
  ways[0] = 1
  for top in 1..=highest {
    for bottom in max(top - process.max_layer / step, 0)..=top - process.min_layer.ceil_div(step) {
      area = areas[top] - areas[bottom]
      beads = area / process.min_area
      if beads >= 1 and area <= beads * process.max_area { ways[top] |= ways[bottom] << 1 }
    }

    if top * step >= groove.thickness + process.cap_height { to_cap |= ways[top] }
  }

  to_cap
}

// Any count may follow any other, so the stations only have to agree on the number of layers.
pub fn finds_plan(seam: Seam, process: Process) -> Bool {
  var shared = u64.max_value()
  for station in seam.stations {
    shared &= possible_layer_counts(station.groove, process)
    if shared == 0 { return false }
  }

  true
}
