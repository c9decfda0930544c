// Finds the footholds all along a seam, or the first place that shows that it has no plan.
import ./footholds { Footholds, root_tops }
import ./plan { NoPlan }
import ./process { Process }
import ./seam { Seam, Station }

pub data Survey {
  footholds: List<Footholds>,  // For each station.
  layer_counts: List<Int>,     // Those that every station allows.
}

// Fails at the first station that leaves none of `layer_counts`.
pub fn Survey.new(seam: Seam, layer_counts: [Int], process: Process) -> Survey {
  var footholds = List<Footholds>(), allowed = copy layer_counts
  for station in seam.stations {
    require_root_fits(station, process)
    here = Footholds.new(station.groove, process, layer_counts.max())
    if not layer_counts.any(count => here.allow(count)) { fail NoPlan.unfillable(station.position) }

    allowed.retain(count => here.allow(count))
    if allowed.is_empty() { fail NoPlan.layer_counts_differ(station.position) }
    footholds.push(here)
  }

  Survey { footholds, layer_counts: allowed }
}

pub fn footholds_for(seam: Seam, layer_count: Int, process: Process) -> List<Footholds> {
  Survey.new(seam, [layer_count], process).footholds
}

// Fails if none of these numbers of layers can fill the whole seam.
pub fn require_fillable(seam: Seam, layer_counts: [Int], process: Process) {
  _ = Survey.new(seam, layer_counts, process)
}

pub fn require_root_fits(station: Station, process: Process) {
  if process.root is some(pass) and root_tops(station.groove, pass, process) is none {
    fail NoPlan.no_root_pass(station.position)
  }
}
