// Stacks layers from the root to the cap.
import ./beads { Fill }
import ./counts
import ./groove { Groove, Height }
import ./layer { Breakpoint, Layer, Site }
import ./levels
import ./process { Process }
import ./seam { Seam, Station }

pub type Plan {
  pub readonly seam: Seam,
  pub readonly process: Process,
  pub readonly layers: List<Layer>,  // From the root up.
}

pub type NoPlan =
  | layers_miss_cap  // No number of layers of an allowed thickness ends in the cap.
  | stuck(layer: Size, position: Int)  // This is where the first try ended.

// Returns a plan with as near to the preferred layer thickness as it can find.
pub fn Plan.new(take seam: Seam, process: Process) -> Plan {
  var first_failure: NoPlan? = none
  for layer_count in levels.layer_counts(seam.joint.thickness, process) {
    layers = stack(seam, layer_count, process) catch failure {
      if first_failure is none { first_failure = failure }
      continue
    }

    return Plan { seam, process, layers }
  }

  fail first_failure else NoPlan.layers_miss_cap
}

// Returns the layers at one station, from the root up.
pub fn Plan.fills_at(self, station: Size) -> List<Fill> { @layers.map(each => each.fills[station]) }

// Returns whether the beads that end at this breakpoint could not have reached the new top, so that
// the layer's surface jumps there.
pub fn Plan.is_step(self, layer: Layer, point: Breakpoint) -> Bool {
  (groove, fill) = (@seam.stations[point.station].groove, layer.fills[point.station])
  area = groove.area_between(fill.bottom, fill.top)
  not @process.layer_areas(point.before, point.after).has(area)
}

fn stack(seam: Seam, layer_count: Int, process: Process) -> List<Layer> {
  var layers = List<Layer>(), bottoms: List<Height> = List.filled(seam.stations.size, 0)
  for index in 0..layer_count {
    sites = sites_on(seam.stations, bottoms, layer_count - index - 1, process)
    chosen = counts.choose(sites, process, seam.joint.spacing) catch stuck {
      fail NoPlan.stuck(index, seam.stations[stuck.station].position)
    }

    layer = Layer.lay(sites, chosen, process) else panic("the counts were chosen to fit")
    bottoms = layer.fills.map(fill => fill.top)
    layers.push(layer)
  }

  layers
}

// Returns the room for the next layer at each station.
fn sites_on(
  stations: [Station],
  bottoms: [Height],
  layers_above: Size,
  process: Process,
) -> List<Site> {
  average_bottom = bottoms.sum() / bottoms.size
  level = levels.level(average_groove(stations), average_bottom, layers_above, process)

  List.filled_by(stations.size, index => {
    (groove, bottom) = (stations[index].groove, bottoms[index])
    window = levels.window(groove.thickness, bottom, level, layers_above, process)
      else panic("each layer leaves room for those above it")
    Site { groove, bottom, window, layers_above }
  })
}

fn average_groove(stations: [Station]) -> Groove {
  Groove {
    ..stations[0].groove,
    gap: stations.sum(each => each.groove.gap) / stations.size,
    left_slope: stations.sum(each => each.groove.left_slope) / stations.size,
    right_slope: stations.sum(each => each.groove.right_slope) / stations.size,
  }
}
