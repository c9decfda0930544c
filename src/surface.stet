// How far a layer's top may move from one station to the next, and where it moves too far.
//
// Each limit is for two stations that are `distance` apart.
import ./groove { max_height }
import ./layer { Layer, Site }
import ./process { Process }
import ./seam { Seam }

// A breakpoint where the top moves by more than this is a step.
pub fn flush_limit(distance: Int) -> Int { 200 + distance / 100 }

// A smaller move than this passes for the groove's wander. It's 0.1 mm for each millimeter of seam.
pub fn wander_limit(distance: Int) -> Int { max(distance / 10, 20) }

// How far a top may leave its course to make a breakpoint flush. It has to come back again, on top
// of whatever the wander calls for.
pub fn detour_limit(distance: Int) -> Int { min(wander_limit(distance) / 2, flush_limit(distance)) }

// Returns whether some top moves suddenly at, or just after, a breakpoint that suits both counts.
// It may only be the groove's wander.
pub fn may_jump(layers: [Layer], seam: Seam, process: Process) -> Bool {
  for index, layer in layers {
    areas = process.areas(process.role(index, layers.size))
    for point in layer.breakpoints().filter(point => layer.suits_both(point, seam, areas)) {
      for station in point.station..min(point.station + 2, layer.fills.size) {
        (move, distance) = (layer.move_at(station), seam.distance_to(station))
        if move >= wander_limit(distance) or move > flush_limit(distance) { return true }

        // The cap mustn't stand higher than it needs to, even by less than that.
        is_back = index == layers.size - 1 and station > point.station
        if is_back and move > detour_limit(distance) { return true }
      }
    }
  }

  false
}

// Returns whether some top plainly jumps at a station whose breakpoints are all flush. A layer does
// that when it suddenly has to leave room for another count above it.
pub fn jumps_under_flush(layers: [Layer], seam: Seam, process: Process) -> Bool {
  var flush = Set<Size>(), steps = Set<Size>()
  for index, layer in layers {
    areas = process.areas(process.role(index, layers.size))
    for point in layer.breakpoints() {
      if layer.is_step(point, seam, areas) {
        steps.add(point.station)
      } else {
        flush.add(point.station)
      }
    }
  }

  flush.difference(steps).any(station => {
    distance = seam.distance_to(station)
    layers.any(layer => layer.move_at(station) > flush_limit(distance) + wander_limit(distance))
  })
}

// Returns an aim for each site. It leaves the layer's level gradually before the footholds force
// the top away from that, and comes back gradually.
pub fn eased_aims(sites: [Site], seam: Seam) -> List<Int> {
  var floors = List.filled(sites.size, 0), ceilings = List.filled(sites.size, max_height)
  for at, site in sites {
    aim = site.window.aim
    nearest = (site.footholds else [])
        .map(band => aim.clamp(band.low, band.high))
        .min_by(top => (top - aim).abs())
      else continue
    if nearest > aim { floors[at] = nearest }
    if nearest < aim { ceilings[at] = nearest }
  }

  for at in 1..sites.size {
    slack = detour_limit(seam.distance_to(at))
    floors[at] = max(floors[at], floors[at - 1] - slack)
    ceilings[at] = min(ceilings[at], ceilings[at - 1] + slack)
  }

  for at in reverse 1..sites.size {
    slack = detour_limit(seam.distance_to(at))
    floors[at - 1] = max(floors[at - 1], floors[at] - slack)
    ceilings[at - 1] = min(ceilings[at - 1], ceilings[at] + slack)
  }

  List.filled_by(sites.size, at => max(min(sites[at].window.aim, ceilings[at]), floors[at]))
}
