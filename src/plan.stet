// A plan for a seam, and the rules that every plan keeps.
import ./beads { Fill, lanes }
import ./groove { Height, width_never_shrinks }
import ./layer { Breakpoint, Layer, is_in_range, is_narrow_enough, may_have }
import ./levels { may_span }
import ./process { BeadWidth, Process, Role, RootPass }
import ./seam { Seam, Station }
import ./search { find_layers }

pub type Plan {
  pub readonly seam: Seam,
  pub readonly process: Process,
  pub readonly layers: List<Layer>,  // From the root up.
}
  claim @layers.size >= 1
  claim if @process.root is not none { @layers.size >= 2 }
  claim every index, layer in @layers {
    keeps_to_process(layer, @process.role(index, @layers.size), @seam.stations, @process)
  }

  // The first layer starts at the root, and each of the others lies on the one below.
  claim every fill in @layers[0].fills { fill.bottom == 0 }
  claim every index in 1..@layers.size { lies_on(@layers[index], @layers[index - 1]) }

  // The final layer reaches the cap height.
  claim every fill in @layers[@layers.size - 1].fills {
    fill.top >= @seam.joint.thickness + @process.cap_height
  }

// Says that the layer runs the whole seam. At each station its beads and its height are what its
// role allows, and it doesn't go past the allowed reinforcement. With an overlap, only the cap
// goes above the surface.
pub spec fn keeps_to_process(
  layer: Layer,
  role: Role,
  stations: [Station],
  process: Process,
) -> Bool {
  layer.fills.size == stations.size and every index, fill in layer.fills {
    is_in_range(stations[index].groove, fill, process.areas(role))
      and may_have(stations[index].groove, role, fill.count)
      and is_narrow_enough(stations[index].groove, fill.top, fill.count, process)
      and may_span(stations[index].groove, role, fill.bottom, fill.top, process)
      and fill.top <= stations[index].groove.thickness + process.max_reinforcement
      and if stations[index].groove.overlap > 0 and role is not :cap {
        fill.top <= stations[index].groove.thickness
      }
  }
}

pub spec fn lies_on(upper: Layer, lower: Layer) -> Bool {
  upper.fills.size == lower.fills.size
    and every index, fill in upper.fills { fill.bottom == lower.fills[index].top }
}

// Says that these layers keep all of a Plan's rules.
pub spec fn is_weld(layers: [Layer], seam: Seam, process: Process) -> Bool {
  layers.size >= 1
    and (process.root is none or layers.size >= 2)
    and (every index, layer in layers {
      keeps_to_process(layer, process.role(index, layers.size), seam.stations, process)
    })
    and (every fill in layers[0].fills { fill.bottom == 0 })
    and (every index in 1..layers.size { lies_on(layers[index], layers[index - 1]) })
    and every fill in layers[layers.size - 1].fills {
      fill.top >= seam.joint.thickness + process.cap_height
    }
}

// A root pass is one bead at every station, from the underside to at least the top of the root
// face. This and the next two spell the rules out without roles, which the planner goes by.
pub proof fn root_pass_is_one_bead(plan: Plan, pass: RootPass, station: Size) {
  require plan.process.root == pass, station < plan.seam.stations.size

  spec fill = plan.layers[0].fills[station]
  claim plan.layers.size >= 2 and fill.count == 1
  claim fill.bottom == 0 and fill.top >= plan.seam.joint.root_face
  claim pass.min_layer <= fill.top <= pass.max_layer
  claim pass.areas.min_area
    <= plan.seam.stations[station].groove.area_below(fill.top)
    <= pass.areas.max_area
}

// Each of the other layers keeps to the process's own limits, except for a cap's own areas.
pub proof fn other_layers_keep_their_limits(plan: Plan, layer: Size, station: Size) {
  require layer < plan.layers.size, station < plan.seam.stations.size
  require layer > 0 or plan.process.root is none

  spec process = plan.process
  spec fill = plan.layers[layer].fills[station]
  spec area = plan.seam.stations[station].groove.area_between(fill.bottom, fill.top)
  claim process.min_layer <= fill.top - fill.bottom <= process.max_layer
  claim if layer == plan.layers.size - 1 and process.cap_areas is some(own) {
    fill.count * own.min_area <= area <= fill.count * own.max_area
  } else {
    fill.count * process.fill_areas.min_area <= area <= fill.count * process.fill_areas.max_area
  }
}

// An overlapping cap is the only layer above the surface. Its beads reach onto both plates.
pub proof fn cap_covers_both_overlaps(plan: Plan, station: Size) {
  require plan.seam.joint.cap_overlap > 0, plan.process.cap_height > 0
  require station < plan.seam.stations.size

  spec (joint, groove) = (plan.seam.joint, plan.seam.stations[station].groove)
  spec cap = plan.layers[plan.layers.size - 1].fills[station]
  spec mouth = groove.walls_at(joint.thickness)
  claim every layer in 0..plan.layers.size - 1 {
    plan.layers[layer].fills[station].top <= joint.thickness
  }

  claim cap.bottom <= joint.thickness < cap.top
  claim cap.count * joint.cap_overlap <= mouth.width()
  claim every height in joint.thickness + 1..=cap.top {
    lanes(groove, height, cap.count)[0].left == mouth.left - joint.cap_overlap
      and lanes(groove, height, cap.count)[cap.count - 1].right == mouth.right + joint.cap_overlap
  }
}

// No bead is wider than the limit between its two top corners, as they're rounded for the CSV. Nor
// is it any wider lower down.
pub proof fn no_bead_is_too_wide(
  plan: Plan,
  limit: BeadWidth,
  layer: Size,
  station: Size,
  height: Height,
) {
  require plan.process.max_width == limit
  require layer < plan.layers.size, station < plan.seam.stations.size
  require height <= plan.layers[layer].fills[station].top

  spec (groove, fill) = (plan.seam.stations[station].groove, plan.layers[layer].fills[station])
  claim every bead in lanes(groove, height, fill.count) { bead.right - bead.left <= limit }

  width_never_shrinks(groove)
}

// At a flush breakpoint, the layer's top never moves by more than 0.2 mm plus a hundredth of the
// distance from the station before.
pub proof fn flush_breakpoint_hides_no_jump(plan: Plan, layer: Size, point: Breakpoint) {
  require layer < plan.layers.size, 1 <= point.station < plan.seam.stations.size

  spec (fills, stations) = (plan.layers[layer].fills, plan.seam.stations)
  claim if not plan.is_step(layer, point) {
    100 * (fills[point.station].top - fills[point.station - 1].top).abs()
      <= 100 * 200 + stations[point.station].position - stations[point.station - 1].position
  }
}

// A width limit that a plan already meets doesn't change it.
pub proof fn limit_that_is_met_changes_nothing(seam: Seam, process: Process, limit: BeadWidth) {
  require process.max_width is none

  spec limited = Process { ..process, max_width: limit }
  claim if Plan.new(seam, process) returns plain {
    if every layer in plain.layers {
      every index, fill in layer.fills {
        seam.stations[index].groove.walls_at(fill.top).width() <= fill.count * limit
      }
    } {
      if Plan.new(seam, limited) returns other { other.layers == plain.layers }
    }
  }
}

pub type NoPlan =
  | layers_miss_cap  // No number of layers of an allowed thickness ends in the cap.
  | no_root_pass(position: Int)  // No root bead fits here.
  | unfillable(position: Int)  // No number of layers fills the groove here.
  | layer_counts_differ(position: Int)  // Some do, but none that also fills all of it before here.
  | areas_too_close  // Heights in whole micrometers step over the range, so there's no telling.

pub fn Plan.new(take seam: Seam, process: Process) -> Plan uses nothing {
  claim if succeeds { result.seam == old seam and result.process == process }

  // The seam isn't refused over a limit that its plan meets.
  claim if find_layers(old seam, Process { ..process, max_width: none }) returns free {
    if keeps_width(free, (old seam).stations, process) { succeeds and result.layers == free }
  }

  // A width limit steers the search, so it's only given one that would be broken otherwise.
  if process.max_width is not none {
    unlimited = find_layers(seam, Process { ..process, max_width: none }) catch _ { none }
    if unlimited is some(layers) and keeps_width(layers, seam.stations, process) {
      return Plan { seam, process, layers }
    }
  }

  layers = find_layers(seam, process)
  Plan { seam, process, layers }
}

fn keeps_width(layers: [Layer], stations: [Station], process: Process) -> Bool {
  require layers.all(layer => layer.fills.size == stations.size)
  claim result == every layer in layers {
    every index, fill in layer.fills {
      is_narrow_enough(stations[index].groove, fill.top, fill.count, process)
    }
  }

  for layer in layers {
    for index, fill in layer.fills {
      if fill.count < process.fewest_beads(stations[index].groove, fill.top) { return false }
    }
  }

  true
}

// Returns the layers at one station, from the root up.
pub fn Plan.fills_at(self, station: Size) -> List<Fill> { @layers.map(each => each.fills[station]) }

// Returns whether the beads that end at this breakpoint could not have reached the new top, or the
// top jumps there.
pub fn Plan.is_step(self, layer: Size, point: Breakpoint) -> Bool {
  spec here = @layers[layer].fills[point.station]
  spec areas = @process.areas(@process.role(layer, @layers.size))
  spec groove = @seam.stations[point.station].groove
  spec rise = here.top - @layers[layer].fills[point.station - 1].top
  spec distance =
    @seam.stations[point.station].position - @seam.stations[point.station - 1].position
  claim result
    == not (is_in_range(groove, Fill { ..here, count: point.before }, areas)
      and is_in_range(groove, Fill { ..here, count: point.after }, areas)
      and 100 * rise.abs() <= 100 * 200 + distance)

  @layers[layer].is_step(point, @seam, @process.areas(@process.role(layer, @layers.size)))
}
