// A slow search that says which grooves can be filled, for the planner to be compared with.
import ./groove { Groove }
import ./process { BeadRange, Process }
import ./seam { Seam }

// The model tries every height that's a multiple of this. So it may miss a plan, but any that it
// finds is real.
const step = 100

// Returns the fewest beads that a layer can be split into, if it ends at this height.
pub fn beads_for_width(groove: Groove, top: Int, process: Process) -> Int {
  limit = process.max_width else return 1
  var beads = 1
  while groove.walls_at(top).width() > beads * limit { beads += 1 }
  beads
}

// Returns the fewest beads in this range that fill an area, from `least` up, or none if no number
// does.
fn fewest_beads(area: Int, range: BeadRange, least: Int) -> Int? {
  beads = max(area.ceil_div(range.max_area), least)
  if beads * range.min_area <= area { beads } else { none }
}

// Returns whether one bead up to this height keeps the root pass's own rules.
pub fn is_root_top(groove: Groove, top: Int, process: Process) -> Bool {
  pass = process.root else return false
  pass.min_layer <= top <= pass.max_layer
    and groove.root_face <= top <= groove.thickness + process.max_reinforcement
    and (groove.overlap == 0 or top <= groove.thickness)
    and pass.areas.min_area <= groove.area_below(top) <= pass.areas.max_area
    and beads_for_width(groove, top, process) == 1
}

// Returns the numbers of layers that can fill this groove, as a bit for each.
pub fn possible_layer_counts(groove: Groove, process: Process) -> u64 {
  highest = (groove.thickness + process.max_reinforcement) / step
  areas = List.filled_by(highest + 1, level => groove.area_below(level * step))

  fill = process.fill_areas
  cap = process.cap_areas else fill
  mouth = groove.walls_at(groove.thickness).width()

  // `ways` has the numbers of layers that can reach each height, before the cap goes on.
  var ways = List.filled(highest + 1, u64(0)), to_cap = u64(0)
  if process.root is none { ways[0] = 1 }
  for top in 1..=highest {
    if is_root_top(groove, top * step, process) { ways[top] = 2 }

    can_be_fill = groove.overlap == 0 or top * step <= groove.thickness
    can_be_cap = top * step >= groove.thickness + process.cap_height
    least = beads_for_width(groove, top * step, process)
    for bottom in max(top - process.max_layer / step, 0)..=top - process.min_layer.ceil_div(step) {
      area = areas[top] - areas[bottom]
      if can_be_fill and fewest_beads(area, fill, least) is not none {
        ways[top] |= ways[bottom] << 1
      }

      if can_be_cap
          and fewest_beads(area, cap, least) is some(beads)
          and beads * groove.overlap <= mouth {
        to_cap |= ways[bottom] << 1
      }
    }
  }

  to_cap
}

// Any count may follow any other, so the stations only have to agree on the number of layers.
pub fn finds_plan(seam: Seam, process: Process) -> Bool {
  var shared = u64.max_value()
  for station in seam.stations {
    shared &= possible_layer_counts(station.groove, process)
    if shared == 0 { return false }
  }

  true
}
