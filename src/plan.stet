// Stacks layers from the root to the cap.
import ./beads { Fill, lanes }
import ./counts
import ./footholds { Footholds, root_tops }
import ./groove { Groove, Height, width_never_shrinks }
import ./layer { Breakpoint, Layer, Neighbors, Site, is_in_range, is_narrow_enough, may_have }
import ./levels { may_span }
import ./process { BeadWidth, Process, Role, RootPass }
import ./seam { Seam, Station }
import ./surface

pub type Plan {
  pub readonly seam: Seam,
  pub readonly process: Process,
  pub readonly layers: List<Layer>,  // From the root up.
}
  claim @layers.size >= 1
  claim if @process.root is not none { @layers.size >= 2 }
  claim every index, layer in @layers {
    keeps_to_process(layer, @process.role(index, @layers.size), @seam.stations, @process)
  }

  // The first layer starts at the root, and each of the others lies on the one below.
  claim every fill in @layers[0].fills { fill.bottom == 0 }
  claim every index in 1..@layers.size { lies_on(@layers[index], @layers[index - 1]) }

  // The final layer reaches the cap height.
  claim every fill in @layers[@layers.size - 1].fills {
    fill.top >= @seam.joint.thickness + @process.cap_height
  }

// Says that the layer runs the whole seam. At each station its beads and its height are what its
// role allows, and it doesn't go past the allowed reinforcement. With an overlap, only the cap
// goes above the surface.
pub spec fn keeps_to_process(
  layer: Layer,
  role: Role,
  stations: [Station],
  process: Process,
) -> Bool {
  layer.fills.size == stations.size and every index, fill in layer.fills {
    is_in_range(stations[index].groove, fill, process.areas(role))
      and may_have(stations[index].groove, role, fill.count)
      and is_narrow_enough(stations[index].groove, fill.top, fill.count, process)
      and may_span(stations[index].groove, role, fill.bottom, fill.top, process)
      and fill.top <= stations[index].groove.thickness + process.max_reinforcement
      and if stations[index].groove.overlap > 0 and role is not :cap {
        fill.top <= stations[index].groove.thickness
      }
  }
}

pub spec fn lies_on(upper: Layer, lower: Layer) -> Bool {
  upper.fills.size == lower.fills.size
    and every index, fill in upper.fills { fill.bottom == lower.fills[index].top }
}

// Says that these layers keep all of a Plan's rules.
spec fn is_weld(layers: [Layer], seam: Seam, process: Process) -> Bool {
  layers.size >= 1
    and (process.root is none or layers.size >= 2)
    and (every index, layer in layers {
      keeps_to_process(layer, process.role(index, layers.size), seam.stations, process)
    })
    and (every fill in layers[0].fills { fill.bottom == 0 })
    and (every index in 1..layers.size { lies_on(layers[index], layers[index - 1]) })
    and every fill in layers[layers.size - 1].fills {
      fill.top >= seam.joint.thickness + process.cap_height
    }
}

// A root pass is one bead at every station, from the underside to at least the top of the root
// face. This and the next two spell the rules out without roles, which the planner goes by.
pub proof fn root_pass_is_one_bead(plan: Plan, pass: RootPass, station: Size) {
  require plan.process.root == pass, station < plan.seam.stations.size

  spec fill = plan.layers[0].fills[station]
  claim plan.layers.size >= 2 and fill.count == 1
  claim fill.bottom == 0 and fill.top >= plan.seam.joint.root_face
  claim pass.min_layer <= fill.top <= pass.max_layer
  claim pass.areas.min_area
    <= plan.seam.stations[station].groove.area_below(fill.top)
    <= pass.areas.max_area
}

// Each of the other layers keeps to the process's own limits, except for a cap's own areas.
pub proof fn other_layers_keep_their_limits(plan: Plan, layer: Size, station: Size) {
  require layer < plan.layers.size, station < plan.seam.stations.size
  require layer > 0 or plan.process.root is none

  spec process = plan.process
  spec fill = plan.layers[layer].fills[station]
  spec area = plan.seam.stations[station].groove.area_between(fill.bottom, fill.top)
  claim process.min_layer <= fill.top - fill.bottom <= process.max_layer
  claim if layer == plan.layers.size - 1 and process.cap_areas is some(own) {
    fill.count * own.min_area <= area <= fill.count * own.max_area
  } else {
    fill.count * process.min_area <= area <= fill.count * process.max_area
  }
}

// An overlapping cap is the only layer above the surface. Its beads reach onto both plates.
pub proof fn cap_covers_both_overlaps(plan: Plan, station: Size) {
  require plan.seam.joint.cap_overlap > 0, plan.process.cap_height > 0
  require station < plan.seam.stations.size

  spec (joint, groove) = (plan.seam.joint, plan.seam.stations[station].groove)
  spec cap = plan.layers[plan.layers.size - 1].fills[station]
  spec mouth = groove.walls_at(joint.thickness)
  claim every layer in 0..plan.layers.size - 1 {
    plan.layers[layer].fills[station].top <= joint.thickness
  }

  claim cap.bottom <= joint.thickness < cap.top
  claim cap.count * joint.cap_overlap <= mouth.width()
  claim every height in joint.thickness + 1..=cap.top {
    lanes(groove, height, cap.count)[0].left == mouth.left - joint.cap_overlap
      and lanes(groove, height, cap.count)[cap.count - 1].right == mouth.right + joint.cap_overlap
  }
}

// No bead is wider than the limit between its two top corners, as they're rounded for the CSV. Nor
// is it any wider lower down.
pub proof fn no_bead_is_too_wide(
  plan: Plan,
  limit: BeadWidth,
  layer: Size,
  station: Size,
  height: Height,
) {
  require plan.process.max_width == limit
  require layer < plan.layers.size, station < plan.seam.stations.size
  require height <= plan.layers[layer].fills[station].top

  spec (groove, fill) = (plan.seam.stations[station].groove, plan.layers[layer].fills[station])
  claim every bead in lanes(groove, height, fill.count) { bead.right - bead.left <= limit }

  width_never_shrinks(groove)
}

// At a flush breakpoint, the layer's top never moves by more than 0.2 mm plus a hundredth of the
// distance from the station before.
pub proof fn flush_breakpoint_hides_no_jump(plan: Plan, layer: Size, point: Breakpoint) {
  require layer < plan.layers.size, 1 <= point.station < plan.seam.stations.size

  spec (fills, stations) = (plan.layers[layer].fills, plan.seam.stations)
  claim if not plan.is_step(layer, point) {
    100 * (fills[point.station].top - fills[point.station - 1].top).abs()
      <= 100 * 200 + stations[point.station].position - stations[point.station - 1].position
  }
}

// A width limit that a plan already meets doesn't change it.
pub proof fn limit_that_is_met_changes_nothing(seam: Seam, process: Process, limit: BeadWidth) {
  require process.max_width is none

  spec limited = Process { ..process, max_width: limit }
  claim if Plan.new(seam, process) returns plain {
    if every layer in plain.layers {
      every index, fill in layer.fills {
        seam.stations[index].groove.walls_at(fill.top).width() <= fill.count * limit
      }
    } {
      if Plan.new(seam, limited) returns other { other.layers == plain.layers }
    }
  }
}

pub type NoPlan =
  | layers_miss_cap  // No number of layers of an allowed thickness ends in the cap.
  | no_root_pass(position: Int)  // No root bead fits here.
  | unfillable(position: Int)  // No number of layers fills the groove here.
  | layer_counts_differ(position: Int)  // Some do, but none that also fills all of it before here.
  | areas_too_close  // Heights in whole micrometers step over the range, so there's no telling.

pub fn Plan.new(take seam: Seam, process: Process) -> Plan uses nothing {
  claim if succeeds { result.seam == old seam and result.process == process }

  // The seam isn't refused over a limit that its plan meets.
  claim if search(old seam, Process { ..process, max_width: none }) returns free {
    if keeps_width(free, (old seam).stations, process) { succeeds and result.layers == free }
  }

  // A width limit steers the search, so it's only given one that would be broken otherwise.
  if process.max_width is not none {
    unlimited = search(seam, Process { ..process, max_width: none }) catch _ { none }
    if unlimited is some(layers) and keeps_width(layers, seam.stations, process) {
      return Plan { seam, process, layers }
    }
  }

  layers = search(seam, process)
  Plan { seam, process, layers }
}

fn keeps_width(layers: [Layer], stations: [Station], process: Process) -> Bool {
  require layers.all(layer => layer.fills.size == stations.size)
  claim result == every layer in layers {
    every index, fill in layer.fills {
      is_narrow_enough(stations[index].groove, fill.top, fill.count, process)
    }
  }

  for layer in layers {
    for index, fill in layer.fills {
      if fill.count < process.fewest_beads(stations[index].groove, fill.top) { return false }
    }
  }

  true
}

// Returns the layers of a weld, with the first number of them for which it finds one.
fn search(seam: Seam, process: Process, patience: Waste = usual_patience) -> List<Layer> {
  claim if succeeds { is_weld(result, seam, process) }

  // The stations all have the same heights, and only differ in their widths.
  layer_counts = levels.layer_counts(seam.stations[0].groove, process)
  if layer_counts.is_empty() {
    require_root_fits(seam.stations[0], process)
    fail NoPlan.layers_miss_cap
  }

  // The quick search suits most seams. It comes first, so that their seeds keep their plans. It
  // leaves until last any number of layers that has too little room for narrow beads.
  has_width_limit = process.max_width is not none
  var needs_survey = has_width_limit or process.cap_areas is not none or seam.joint.cap_overlap > 0
  average = average_groove(seam.stations)
  var possible = copy layer_counts, waste = Waste {}
  for is_roomy in [true, false] {
    for layer_count in layer_counts {
      if has_width_limit and not possible.has(layer_count) { continue }
      if levels.has_room_for_width(seam.stations, average, layer_count, process) != is_roomy {
        continue
      }

      layers = smooth_stack(seam, layer_count, process, footholds: none) catch dead_end {
        // These limits may only be met at the top of each stack, so first see what's possible.
        if needs_survey { possible = survey(seam, layer_counts, process).1 }
        needs_survey = false

        // With a narrow range of areas, most stacks get stuck just short of the cap. If the second
        // search can't tell either, one of the rest may still be lucky.
        was_patient = not waste.has_reached(patience)
        waste = Waste { stacks: waste.stacks + 1, beads: waste.beads + dead_end.beads }
        if was_patient and waste.has_reached(patience) {
          if search_footholds(seam, layer_counts, process) is some(found) { return found }
        }

        continue
      }

      return layers
    }
  }

  search_footholds(seam, layer_counts, process) else fail NoPlan.areas_too_close
}

// The stacks that the quick search has thrown away, and their beads at all stations together.
data Waste { stacks: Int = 0, beads: Int = 0 }

// After this much, the second search gets its turn early. That's a few seconds' work, which isn't
// timed by a clock because a recipe always has to give the same plan.
const usual_patience = Waste { stacks: 3, beads: 10_000_000 }

fn Waste.has_reached(self, limit: Waste) -> Bool {
  @stacks >= limit.stacks and @beads >= limit.beads
}

// The quick search can lay a layer that leaves those above it stuck, which keeping to the footholds
// rules out. This fails if they show that there's no plan, and returns none if there's no telling.
fn search_footholds(seam: Seam, layer_counts: [Int], process: Process) -> List<Layer>? {
  require layer_counts.size >= 1
  require layer_counts.all(count => count >= if process.root is none { 1 } else { 2 })
  claim if succeeds and result is some(layers) { is_weld(layers, seam, process) }

  // They're bands of heights, so they say nothing if every bead has to have one exact area.
  areas = process.all_areas()
  if process.root is none and areas.min_area == areas.max_area { return none }

  // The first number of layers usually does, and it's quicker to survey for it alone.
  first = smooth_stack(
    seam,
    layer_counts[0],
    process,
    footholds_for(seam, layer_counts[0], process),
  ) catch _ {
    none
  }

  if first is not none { return first }

  (footholds, allowed_counts) = survey(seam, layer_counts, process)
  for layer_count in allowed_counts.filter(count => count != layer_counts[0]) {
    layers = smooth_stack(seam, layer_count, process, footholds) catch _ { continue }
    return layers
  }

  none
}

fn footholds_for(seam: Seam, layer_count: Int, process: Process) -> List<Footholds> {
  survey(seam, [layer_count], process).0
}

fn require_root_fits(station: Station, process: Process) {
  if process.root is some(pass) and root_tops(station.groove, pass, process) is none {
    fail NoPlan.no_root_pass(station.position)
  }
}

// Returns each station's footholds, and those of `layer_counts` that every station allows. It fails
// at the first station that leaves none.
fn survey(seam: Seam, layer_counts: [Int], process: Process) -> (List<Footholds>, List<Int>) {
  var footholds = List<Footholds>(), allowed = copy layer_counts
  for station in seam.stations {
    require_root_fits(station, process)
    here = Footholds.new(station.groove, process, layer_counts.max())
    if not layer_counts.any(count => here.allow(count)) { fail NoPlan.unfillable(station.position) }

    allowed.retain(count => here.allow(count))
    if allowed.is_empty() { fail NoPlan.layer_counts_differ(station.position) }
    footholds.push(here)
  }

  (footholds, allowed)
}

// Returns the layers at one station, from the root up.
pub fn Plan.fills_at(self, station: Size) -> List<Fill> { @layers.map(each => each.fills[station]) }

// Returns whether the beads that end at this breakpoint could not have reached the new top, or the
// top jumps there.
pub fn Plan.is_step(self, layer: Size, point: Breakpoint) -> Bool {
  spec here = @layers[layer].fills[point.station]
  spec areas = @process.areas(@process.role(layer, @layers.size))
  spec groove = @seam.stations[point.station].groove
  spec rise = here.top - @layers[layer].fills[point.station - 1].top
  spec distance =
    @seam.stations[point.station].position - @seam.stations[point.station - 1].position
  claim result
    == not (is_in_range(groove, Fill { ..here, count: point.before }, areas)
      and is_in_range(groove, Fill { ..here, count: point.after }, areas)
      and 100 * rise.abs() <= 100 * 200 + distance)

  @layers[layer].is_step(point, @seam, @process.areas(@process.role(layer, @layers.size)))
}

// A layer didn't fit on those below it, which have this many beads at all stations together.
data DeadEnd { beads: Int }

// What a stack does to keep its tops from jumping.
type Care =
  | careless          // It takes a breakpoint to be flush at any top that suits both counts.
  | at_breakpoints    // It goes by how far the top moves, there and on its way back.
  | at_footholds_too  // It also eases each layer onto its footholds.

// Stacks the layers, and stacks them again with more care if a top jumps. The careless stack comes
// first, so that seeds with no jump keep their plans, and it's the only one whose failure counts.
// So jumps never change the number of layers, or get a seam refused.
fn smooth_stack(
  seam: Seam,
  layer_count: Int,
  process: Process,
  footholds: [Footholds]?,
) -> List<Layer> {
  require layer_count >= 1, process.root is none or layer_count >= 2
  claim if succeeds { is_weld(result, seam, process) }

  first = stack(seam, layer_count, process, footholds, :careless)
  if not surface.may_jump(first, seam, process)
      and not surface.jumps_under_flush(first, seam, process) {
    return first
  }

  mended = stack(seam, layer_count, process, footholds, :at_breakpoints) catch _ { none }
  if mended is some(layers) and not surface.jumps_under_flush(layers, seam, process) {
    return layers
  }

  known = footholds_for(seam, layer_count, process) catch _ { return mended else first }
  eased = stack(seam, layer_count, process, known, :at_footholds_too) catch _ {
    return mended else first
  }

  if surface.jumps_under_flush(eased, seam, process) { mended else eased } else { eased }
}

// If it's given each station's footholds, it ends every layer on one.
fn stack(
  seam: Seam,
  layer_count: Int,
  process: Process,
  footholds: [Footholds]?,
  care: Care,
) -> List<Layer> {
  require layer_count >= 1, process.root is none or layer_count >= 2
  claim if succeeds {
    result.size == layer_count
      and (every index, layer in result {
        keeps_to_process(layer, process.role(index, layer_count), seam.stations, process)
      })
      and (every fill in result[0].fills { fill.bottom == 0 })
      and (every index in 1..result.size { lies_on(result[index], result[index - 1]) })
      and every fill in result[result.size - 1].fills {
        fill.top >= seam.joint.thickness + process.cap_height
      }
  }

  var layers = List<Layer>(), bottoms: List<Height> = List.filled(seam.stations.size, 0)
  for index in 0..layer_count {
    invariant if index == 0 {
      every bottom in bottoms { bottom == 0 }
    } else {
      (every fill in layers[0].fills { fill.bottom == 0 })
        and every at, fill in layers[index - 1].fills { bottoms[at] == fill.top }
    }

    invariant if index == layer_count {
      every bottom in bottoms { bottom >= seam.joint.thickness + process.cap_height }
    }

    role = process.role(index, layer_count)
    sites = sites_on(seam, bottoms, role, layer_count - index - 1, process, footholds, care)
    chosen = counts.choose(sites, process, seam.joint.spacing) catch _ {
      fail DeadEnd { beads: layers.sum(laid => laid.fills.sum(fill => fill.count)) }
    }

    layer = Layer.lay(sites, chosen, process) else panic("the counts were chosen to fit")
    bottoms = layer.fills.map(fill => fill.top)
    layers.push(layer)
  }

  layers
}

// Returns the room for the next layer at each station.
fn sites_on(
  seam: Seam,
  bottoms: [Height],
  role: Role,
  layers_above: Size,
  process: Process,
  footholds: [Footholds]?,
  care: Care,
) -> List<Site> {
  require bottoms.size == seam.stations.size
  claim result.size == seam.stations.size
  claim every index, site in result {
    site.groove == seam.stations[index].groove
      and site.bottom == bottoms[index]
      and site.role == role
      and may_span(site.groove, role, site.bottom, site.window.low, process)
      and may_span(site.groove, role, site.bottom, site.window.high, process)
      and site.window.high <= site.groove.thickness + process.max_reinforcement
      and (layers_above > 0 or site.window.low >= site.groove.thickness + process.cap_height)
      and (layers_above == 0
        or site.groove.overlap == 0
        or site.window.high <= site.groove.thickness)
  }

  stations = seam.stations
  average_bottom = bottoms.sum() / bottoms.size
  cap_start = levels.lowest_cap_start(stations, process)
  average = average_groove(stations)
  var level = levels.level(average, average_bottom, role, layers_above, process, cap_start)
  if role is :fill {
    level = levels.raised_for_width(level, stations, average, average_bottom, role, process)
  }

  sites = List.filled_by(stations.size, index => {
    (groove, bottom) = (stations[index].groove, bottoms[index])
    window = levels.window(groove, bottom, level, role, layers_above, process)
      else panic("each layer leaves room for those above it")
    bands = footholds.map(known => known[index].within(window, layers_above))
    neighbors = if care is :careless { none } else { neighbors_of(seam, index) }
    Site { groove, bottom, window, role, layers_above, footholds: bands, neighbors }
  })

  if care is not :at_footholds_too { return sites }

  aims = surface.eased_aims(sites, seam)
  List.filled_by(sites.size, index => Site {
    ..sites[index],
    window: sites[index].window.aiming_at(aims[index]),
  })
}

// At either end of the seam, the one neighbor counts for both.
fn neighbors_of(seam: Seam, station: Size) -> Neighbors {
  Neighbors {
    behind: seam.distance_to(max(station, 1)),
    ahead: seam.distance_to(min(station + 1, seam.stations.size - 1)),
  }
}

fn average_groove(stations: [Station]) -> Groove {
  Groove {
    ..stations[0].groove,
    gap: stations.sum(each => each.groove.gap) / stations.size,
    left_slope: stations.sum(each => each.groove.left_slope) / stations.size,
    right_slope: stations.sum(each => each.groove.right_slope) / stations.size,
  }
}
