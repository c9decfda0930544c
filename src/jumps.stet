// How far a layer's top may move from one station to the next, and where it moves too far.
import ./groove { Height, max_height }
import ./layer { Layer, Site }
import ./process { Process }
import ./seam { Seam }

// The three limits are each for two stations that are `distance` apart.
fn flush_limit(distance: Int) -> Int { 200 + distance / 100 }

// This is 0.1 mm for each millimeter of seam.
fn wander_limit(distance: Int) -> Int { max(distance / 10, 20) }

// A top that leaves its course has to come back again, on top of whatever the wander calls for.
fn detour_limit(distance: Int) -> Int { min(wander_limit(distance) / 2, flush_limit(distance)) }

// A top goes up or down by `height`, over this distance along the seam.
pub data Move { height: Int, distance: Int }

pub fn Move.new(from: Height, to: Height, distance: Int) -> Move {
  Move { height: (to - from).abs(), distance }
}

// A breakpoint with such a move is a step.
pub fn Move.is_too_far_for_flush(self) -> Bool { @height > flush_limit(@distance) }

// A smaller move passes for the groove's wander.
pub fn Move.is_too_far_for_wander(self) -> Bool { @height >= wander_limit(@distance) }

// A top shouldn't leave its course by this much to make a breakpoint flush.
pub fn Move.is_too_far_for_detour(self) -> Bool { @height > detour_limit(@distance) }

// A flush breakpoint accounts for a move of up to its limit, and the groove may wander the same way
// at the same station. Only a move that's more than both together has to be a jump.
fn Move.is_certain_jump(self) -> Bool { @height > flush_limit(@distance) + wander_limit(@distance) }

// Returns whether a layer's own top moves suspiciously at, or just after, a breakpoint that suits
// both counts. It may only be the groove's wander.
pub fn has_suspect_detour(layers: [Layer], seam: Seam, process: Process) -> Bool {
  for index, layer in layers {
    areas = process.areas(process.role(index, layers.size))
    for point in layer.breakpoints().filter(point => layer.suits_both(point, seam, areas)) {
      for station in point.station..min(point.station + 2, layer.fills.size) {
        move = layer.move_at(station, seam)
        if move.is_too_far_for_wander() or move.is_too_far_for_flush() { return true }

        // The cap mustn't stand higher than it needs to, even by less than that.
        is_cap_coming_back = index == layers.size - 1 and station > point.station
        if is_cap_coming_back and move.is_too_far_for_detour() { return true }
      }
    }
  }

  false
}

// Returns whether any layer's top certainly jumps at a station whose breakpoints are all flush. A
// layer does that when it suddenly has to leave room for another count above it.
pub fn has_certain_unlisted_jump(layers: [Layer], seam: Seam, process: Process) -> Bool {
  var flush = Set<Size>(), steps = Set<Size>()
  for index, layer in layers {
    areas = process.areas(process.role(index, layers.size))
    for point in layer.breakpoints() {
      if layer.is_step(point, seam, areas) {
        steps.add(point.station)
      } else {
        flush.add(point.station)
      }
    }
  }

  flush.difference(steps).any(station => {
    layers.any(layer => layer.move_at(station, seam).is_certain_jump())
  })
}

// Returns an aim for each site. It leaves the layer's level gradually before the footholds force
// the top away from that, and comes back gradually.
pub fn eased_aims(sites: [Site], seam: Seam) -> List<Int> {
  var floors = List.filled(sites.size, 0), ceilings = List.filled(sites.size, max_height)
  for at, site in sites {
    aim = site.window.aim
    nearest = (site.footholds else [])
        .map(band => aim.clamp(band.low, band.high))
        .min_by(top => (top - aim).abs())
      else continue
    if nearest > aim { floors[at] = nearest }
    if nearest < aim { ceilings[at] = nearest }
  }

  for at in 1..sites.size {
    slack = detour_limit(seam.distance_to(at))
    floors[at] = max(floors[at], floors[at - 1] - slack)
    ceilings[at] = min(ceilings[at], ceilings[at - 1] + slack)
  }

  for at in reverse 1..sites.size {
    slack = detour_limit(seam.distance_to(at))
    floors[at - 1] = max(floors[at - 1], floors[at] - slack)
    ceilings[at - 1] = min(ceilings[at - 1], ceilings[at] + slack)
  }

  List.filled_by(sites.size, at => max(min(sites[at].window.aim, ceilings[at]), floors[at]))
}
