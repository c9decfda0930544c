// Chooses how many beads a layer has at each station.
//
// A layer can follow a widening groove by sinking below its level, or by gaining a bead. Each has a
// cost, and this finds the cheapest sequence of counts for the whole seam (Viterbi's algorithm).
// Rounding at each station would make the count flicker wherever the groove is near a threshold.
import ./beads { Count, Fill }
import ./layer { Site }
import ./process { Process }
import ./seam { Distance }

// Costs are in mm², seen from the seam's side. So a breakpoint is worth making if it saves the
// layer from being 0.1 mm out of level for 50 mm.
const breakpoint_cost = 5.0

// A bead that's twice the middle area counts as this many millimeters out of level. That's just
// enough to settle ties in favor of beads that have room to spare.
const off_middle_weight = 0.001

// No counts keep the layer's beads in range from the seam's start to this station.
pub data Stuck { station: Size }

// Returns the fewest and the most beads that are worth trying. Every station's ideal count is
// between them, so a count outside them never fits where the nearer of the two doesn't.
fn counts_to_try(sites: [Site], process: Process) -> (Count, Count) {
  ideal = sites.map(site => {
    site.groove.area_between(site.bottom, site.window.aim) / process.middle_area()
  })

  (some(fewest), some(most)) = (ideal.min(), ideal.max()) else panic("a seam has stations")
  (max(fewest, 1), most + 1)
}

// Returns the cost of going from `before` beads to `after` at this site, or none if they don't fit.
fn step_cost(site: Site, process: Process, spacing: Distance, before: Count, after: Count) -> F64? {
  top = try site.top_for(process, before, after)
  area = Fill { bottom: site.bottom, top, count: after }.bead_area(site.groove)
  off_level = F64((top - site.window.aim).abs()) / 1_000.0
  off_middle = (F64(area) / F64(process.middle_area()) - 1.0).abs()

  cost = (off_level + off_middle_weight * off_middle) * F64(spacing) / 1_000.0
  if before == after { cost } else { cost + breakpoint_cost }
}

// Returns a count for each site. From one site to the next, it changes by one bead at most.
pub fn choose(sites: [Site], process: Process, spacing: Distance) -> List<Count> {
  (fewest, most) = counts_to_try(sites, process)
  choices = most - fewest + 1

  // For each count, `costs` has the cheapest way to have it at the latest site, and `changes` has
  // the change that this way made at that site. They're indexed by the count less `fewest`.
  var costs = List.filled(choices, 0.0), changes = List<List<i8>>()
  for station, site in sites {
    var next_costs = List.filled(choices, F64.infinity()), made = List.filled(choices, i8(0))
    for to in 0..choices {
      for from in max(to - 1, 0)..min(to + 2, choices) {
        if station == 0 and from != to { continue }
        step = step_cost(site, process, spacing, fewest + from, fewest + to) else continue
        if costs[from] + step < next_costs[to] {
          next_costs[to] = costs[from] + step
          made[to] = i8(to - from)
        }
      }
    }

    if next_costs.all(cost => cost == F64.infinity()) { fail Stuck { station } }
    costs = next_costs
    changes.push(made)
  }

  var choice: Int = costs.find_min_by(cost => cost) else panic("there's a count to try")
  var counts = List<Count>()
  for made in reverse changes {
    counts.push(fewest + choice)
    choice -= made[choice]
  }

  counts.reversed()
}
