// Keeps a layer's top from jumping, from one station to the next, where the plan lists no step.
//
// To make a breakpoint flush, a layer leaves its course at that one station, for a top that suits
// both counts. A long detour is a jump. A layer also jumps if it suddenly has to leave room for
// another count above it. So `smooth_stack` makes up to three stacks, each with more `Care`.
//
// Jumps are looked for at three times, and each test judges a `Move`:
// - `has_suspect_detour` decides whether a careless stack is made again. It looks at each layer's
//   own breakpoints, and is strict, since a false alarm only leads to a more careful stack.
// - `has_certain_unlisted_jump` decides whether any finished stack will do. It looks at all layers,
//   and is lenient, since it mustn't turn a stack down over the groove's wander.
// - `is_jump_caused_by_change` judges one change of count while a careful stack is being made, so
//   that `counts.choose` can put a cost on it.
import ./beads { Count }
import ./footholds { Footholds }
import ./groove { Height, max_height }
import ./layer { Layer, Site }
import ./plan { is_weld }
import ./process { Process }
import ./seam { Seam }
import ./stacking { stack }
import ./survey { footholds_for }

// What a stack does to keep its tops from jumping.
pub type Care =
  | careless          // It takes a detour of any size, and may be left with a step or a jump.
  | at_breakpoints    // It only takes short detours, and prefers a step to a jump. See `change_at`.
  | at_footholds_too  // It also eases each layer onto its footholds. See `eased_aims`.

// Returns the first of the three stacks that's smooth. The careless one comes first, so that seeds
// with no jump keep their plans, and it's the only one whose failure counts. So jumps never change
// the number of layers, or get a seam refused.
pub fn smooth_stack(
  seam: Seam,
  layer_count: Int,
  process: Process,
  footholds: [Footholds]?,
) -> List<Layer> {
  require layer_count >= 1, process.root is none or layer_count >= 2
  claim if succeeds { is_weld(result, seam, process) }

  careless = stack(seam, layer_count, process, footholds, :careless)
  if not has_suspect_detour(careless, seam, process)
      and not has_certain_unlisted_jump(careless, seam, process) {
    return careless
  }

  careful = stack(seam, layer_count, process, footholds, :at_breakpoints) catch _ { none }
  if careful is some(layers) and not has_certain_unlisted_jump(layers, seam, process) {
    return layers
  }

  eased = {
    surveyed = footholds_for(seam, layer_count, process)
    stack(seam, layer_count, process, surveyed, :at_footholds_too)
  } catch _ {
    none
  }

  if eased is some(layers) and not has_certain_unlisted_jump(layers, seam, process) {
    return layers
  }

  // None is smooth, so this is the order of preference among those that could be made.
  careful else eased else careless
}

// The three limits are each for two stations that are `distance` apart.
fn flush_limit(distance: Int) -> Int { 200 + distance / 100 }

// This is 0.1 mm for each millimeter of seam.
fn wander_limit(distance: Int) -> Int { max(distance / 10, 20) }

// A top that leaves its course has to come back again, on top of whatever the wander calls for.
fn detour_limit(distance: Int) -> Int { min(wander_limit(distance) / 2, flush_limit(distance)) }

// A top goes up or down by `height`, over this distance along the seam.
pub data Move { height: Int, distance: Int }

pub fn Move.new(from: Height, to: Height, distance: Int) -> Move {
  Move { height: (to - from).abs(), distance }
}

// A breakpoint with such a move is a step.
pub fn Move.is_too_far_for_flush(self) -> Bool { @height > flush_limit(@distance) }

// A smaller move passes for the groove's wander.
fn Move.is_too_far_for_wander(self) -> Bool { @height >= wander_limit(@distance) }

// A top shouldn't leave its course by this much to make a breakpoint flush.
fn Move.is_too_far_for_detour(self) -> Bool { @height > detour_limit(@distance) }

// A flush breakpoint accounts for a move of up to its limit, and the groove may wander the same way
// at the same station. So only a move that's more than both together is taken for certain.
fn Move.is_certain_jump(self) -> Bool { @height > flush_limit(@distance) + wander_limit(@distance) }

// Returns whether a layer's own top moves suspiciously at, or just after, a breakpoint that suits
// both counts. It may only be the groove's wander.
fn has_suspect_detour(layers: [Layer], seam: Seam, process: Process) -> Bool {
  for index, layer in layers {
    areas = process.areas(process.role(index, layers.size))
    for point in layer.breakpoints().filter(point => layer.suits_both(point, seam, areas)) {
      for station in point.station..min(point.station + 2, layer.fills.size) {
        move = layer.move_at(station, seam)
        if move.is_too_far_for_wander() or move.is_too_far_for_flush() { return true }

        // The cap mustn't stand higher than it needs to, even by less than that.
        is_cap_coming_back = index == layers.size - 1 and station > point.station
        if is_cap_coming_back and move.is_too_far_for_detour() { return true }
      }
    }
  }

  false
}

// Returns whether any layer's top certainly jumps at a station whose breakpoints are all flush. A
// layer does that when it suddenly has to leave room for another count above it.
fn has_certain_unlisted_jump(layers: [Layer], seam: Seam, process: Process) -> Bool {
  var flush = Set<Size>(), steps = Set<Size>()
  for index, layer in layers {
    areas = process.areas(process.role(index, layers.size))
    for point in layer.breakpoints() {
      if layer.is_step(point, seam, areas) {
        steps.add(point.station)
      } else {
        flush.add(point.station)
      }
    }
  }

  flush.difference(steps).any(station => {
    layers.any(layer => layer.move_at(station, seam).is_certain_jump())
  })
}

// What a change of count does to a layer's top, as far as the site's care can tell.
pub type Change =
  | bridged(Height)      // The layer goes to this top, which suits both counts.
  | hidden_jump(Height)  // The same, but by a jump that's too small to be listed as a step.
  | step                 // The layer goes straight to the new count's own top.

// Says what happens if the layer changes to `after` beads at this site, having had `before` beads
// up to `last_top` at the station before.
pub fn change_at(
  site: Site,
  process: Process,
  before: Count,
  last_top: Height,
  after: Count,
) -> Change {
  // Most pairs of counts have no area in common, and that's much quicker to see than to find a top.
  if process.areas(site.role).layer_areas(before, after).is_empty() { return :step }

  top = bridging_top(site, process, before, last_top, after) else return :step
  if site.care is not :careless and is_jump_caused_by_change(site, process, before, last_top, top) {
    return :hidden_jump(top)
  }

  :bridged(top)
}

// Returns a top that suits both counts, if the site's care allows it. A careful site only allows
// one that's flush, and a short detour. A careless one allows any, even one that makes a step.
pub fn bridging_top(
  site: Site,
  process: Process,
  before: Count,
  last_top: Height,
  after: Count,
) -> Height? {
  claim result is none or result == site.shared_top(process, before, after)

  top = try site.shared_top(process, before, after)
  if site.care is :careless { return top }

  near = site.neighbors
  if Move(last_top, top, near.behind).is_too_far_for_flush() { return none }

  detour = Move(try site.top_for(process, after), top, min(near.behind, near.ahead))
  if detour.is_too_far_for_detour() { none } else { top }
}

// Returns whether it's giving up `before` beads that makes the layer jump from `last_top` to `top`.
fn is_jump_caused_by_change(
  site: Site,
  process: Process,
  before: Count,
  last_top: Height,
  top: Height,
) -> Bool {
  distance = site.neighbors.behind
  if not Move(last_top, top, distance).is_too_far_for_wander() { return false }

  // It's only the wander if the old count would have moved as far.
  Move(site.top_for(process, before) else last_top, top, distance).is_too_far_for_detour()
}

// Returns an aim for each site. It leaves the layer's level gradually before the footholds force
// the top away from that, and comes back gradually.
pub fn eased_aims(sites: [Site], seam: Seam) -> List<Int> {
  var floors = List.filled(sites.size, 0), ceilings = List.filled(sites.size, max_height)
  for at, site in sites {
    aim = site.window.aim
    nearest = (site.footholds else [])
        .map(band => aim.clamp(band.low, band.high))
        .min_by(top => (top - aim).abs())
      else continue
    if nearest > aim { floors[at] = nearest }
    if nearest < aim { ceilings[at] = nearest }
  }

  for at in 1..sites.size {
    slack = detour_limit(seam.distance_to(at))
    floors[at] = max(floors[at], floors[at - 1] - slack)
    ceilings[at] = min(ceilings[at], ceilings[at - 1] + slack)
  }

  for at in reverse 1..sites.size {
    slack = detour_limit(seam.distance_to(at))
    floors[at - 1] = max(floors[at - 1], floors[at] - slack)
    ceilings[at - 1] = min(ceilings[at - 1], ceilings[at] + slack)
  }

  List.filled_by(sites.size, at => max(min(sites[at].window.aim, ceilings[at]), floors[at]))
}
