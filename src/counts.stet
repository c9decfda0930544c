// Chooses how many beads a layer has at each station.
//
// A layer can follow a widening groove by sinking below its level, or by gaining a bead. Each has a
// cost, and this finds the cheapest sequence of counts for the whole seam (Viterbi's algorithm).
// Rounding at each station would make the count flicker wherever the groove is near a threshold.
import ./beads { Count, Fill }
import ./fit { Window }
import ./groove { Height }
import ./jumps
import ./layer { Site }
import ./process { Process }
import ./seam { Distance }

// Costs are in mm², seen from the seam's side. So a breakpoint is worth making if it saves the
// layer from being 0.1 mm out of level for 50 mm.
const breakpoint_cost = 5.0

// A breakpoint that leaves a step in the layer's surface is a last resort.
const step_cost = 1_000.0

// A jump that isn't listed is worse still, since the welder isn't told of it.
const hidden_jump_cost = 10_000.0

// A bead that's twice the middle area counts as this many millimeters out of level. That's just
// enough to settle ties in favor of beads that have room to spare.
const off_middle_weight = 0.001

// None of the counts that were tried fits at this station.
pub data Stuck { station: Size }

fn ideal_count(site: Site, window: Window, process: Process) -> Int {
  count = site.groove.area_between(site.bottom, window.aim) / process.areas(site.role).middle_area()
  if site.role.most_beads(site.groove) is some(most) { min(count, most) } else { count }
}

// Adds the ideal count for a top in this window. If its beads could be too wide there, this also
// adds the counts that the width calls for at the window's two ends.
fn add_likely_counts(edit counts: List<Int>, site: Site, window: Window, process: Process) {
  ideal = ideal_count(site, window, process)
  counts.push(ideal)

  at_highest = process.fewest_beads(site.groove, window.high)
  if at_highest > max(ideal, 1) {
    counts += [process.fewest_beads(site.groove, window.low), at_highest]
  }
}

// Returns the fewest and the most beads that are worth trying. Every station's likely counts are
// between them, and so are those on each of its footholds.
fn counts_to_try(sites: [Site], process: Process) -> (Count, Count) {
  var likely = List<Int>()
  for site in sites {
    add_likely_counts(edit likely, site, site.window, process)
    for band in site.footholds else [] {
      if site.window.cut_to(band) is some(part) {
        add_likely_counts(edit likely, site, part, process)
      }
    }
  }

  (some(fewest), some(most)) = (likely.min(), likely.max()) else panic("a seam has stations")
  (max(fewest, 1), most + 1)
}

// Returns the cost of having `count` beads up to this top, until the next station.
fn stretch_cost(site: Site, top: Height, count: Count, process: Process, spacing: Distance) -> F64 {
  area = Fill { bottom: site.bottom, top, count }.bead_area(site.groove)
  off_level = F64((top - site.window.aim).abs()) / 1_000.0
  off_middle = (F64(area) / F64(process.areas(site.role).middle_area()) - 1.0).abs()
  (off_level + off_middle_weight * off_middle) * F64(spacing) / 1_000.0
}

// The cheapest known way to have `count` beads at a station, and the top that it has there. `from`
// is the position of the route that it extends, among those of the station before.
data Route { count: Count, top: Height, cost: F64, from: Size }

// Returns the cheapest route to `count` beads at this site, or none if they don't fit.
fn best_route(
  earlier: [Route],
  site: Site,
  count: Count,
  process: Process,
  spacing: Distance,
) -> Route? {
  claim (result is not none) == (site.top_for(process, count) is not none)
  claim if result is some(route) { route.count == count }

  own_top = try site.top_for(process, count)
  own_cost = stretch_cost(site, own_top, count, process, spacing)
  if earlier.is_empty() {
    return Route { count, top: own_top, cost: own_cost, from: 0 }
  }

  // Most routes cost more than keeping the count would, and are skipped without finding a top.
  keeping =
    (earlier.first_where(route => route.count == count)?.cost else F64.infinity()) + own_cost

  var best: Route? = none
  for from, route in earlier {
    is_change = route.count != count
    if is_change and route.cost + breakpoint_cost > keeping and best is not none { continue }

    (top, added) = if is_change {
      match jumps.change_at(site, process, route.count, route.top, count) {
        :bridged(to) => (to, breakpoint_cost + stretch_cost(site, to, count, process, spacing))
        :hidden_jump(to) => (to, hidden_jump_cost + stretch_cost(site, to, count, process, spacing))
        :step => (own_top, step_cost + own_cost)
      }
    } else {
      (own_top, own_cost)
    }

    cost = route.cost + added
    if best is some(known) and known.cost <= cost { continue }
    best = Route { count, top, cost, from }
  }

  best
}

// Returns a count for each site.
pub fn choose(sites: [Site], process: Process, spacing: Distance) -> List<Count> {
  claim if succeeds {
    result.size == sites.size
      and every index, count in result { sites[index].top_for(process, count) is not none }
  }

  (fewest, most) = counts_to_try(sites, process)

  var routes_by_station = List<List<Route>>(), routes = List<Route>()
  for station, site in sites {
    invariant every index, choices in routes_by_station {
      every route in choices { sites[index].top_for(process, route.count) is not none }
    }

    var extended = List<Route>()
    extended.reserve(routes.size)
    for count in fewest..=most {
      if best_route(routes, site, count, process, spacing) is some(route) { extended.push(route) }
    }

    if extended.is_empty() { fail Stuck { station } }
    routes = extended
    routes_by_station.push(routes)
  }

  var at = routes.find_min_by(route => route.cost) else panic("a seam has stations")
  var counts = List<Count>()
  for station, choices in reverse routes_by_station {
    invariant counts.size == sites.size - station
    invariant every index, count in counts {
      sites[sites.size - 1 - index].top_for(process, count) is not none
    }

    counts.push(choices[at].count)
    at = choices[at].from
  }

  counts.reversed()
}
