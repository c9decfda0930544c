// Works out the room that a new layer has at each station, on top of those below it.
import ./footholds { Footholds }
import ./groove { Height }
import ./jumps { Care }
import ./layer { Neighbors, Site }
import ./levels { Overview, may_span }
import ./process { Process, Role }
import ./seam { Seam }

// Returns the room for the next layer at each station.
pub fn sites_on(
  seam: Seam,
  bottoms: [Height],
  role: Role,
  layers_above: Size,
  process: Process,
  footholds: [Footholds]?,
  care: Care,
) -> List<Site> {
  require bottoms.size == seam.stations.size
  claim result.size == seam.stations.size
  claim every index, site in result {
    site.groove == seam.stations[index].groove
      and site.bottom == bottoms[index]
      and site.role == role
      and may_span(site.groove, role, site.bottom, site.window.low, process)
      and may_span(site.groove, role, site.bottom, site.window.high, process)
      and site.window.high <= site.groove.thickness + process.max_reinforcement
      and (layers_above > 0 or site.window.low >= site.groove.thickness + process.cap_height)
      and (layers_above == 0
        or site.groove.overlap == 0
        or site.window.high <= site.groove.thickness)
  }

  stations = seam.stations
  average_bottom = bottoms.sum() / bottoms.size
  aim = Overview.new(stations, process).aim(average_bottom, role, layers_above, process, :laying)

  sites = List.filled_by(stations.size, index => {
    (groove, bottom) = (stations[index].groove, bottoms[index])
    window = levels.window(groove, bottom, aim.level, role, layers_above, process)
      else panic("each layer leaves room for those above it")
    bands = footholds.map(known => known[index].within(window, layers_above))
    neighbors = neighbors_of(seam, index)
    Site { groove, bottom, window, role, layers_above, neighbors, care, footholds: bands }
  })

  if care is not :at_footholds_too { return sites }

  aims = jumps.eased_aims(sites, seam)
  List.filled_by(sites.size, index => Site {
    ..sites[index],
    window: sites[index].window.aiming_at(aims[index]),
  })
}

// At either end of the seam, the one neighbor counts for both.
fn neighbors_of(seam: Seam, station: Size) -> Neighbors {
  Neighbors {
    behind: seam.distance_to(max(station, 1)),
    ahead: seam.distance_to(min(station + 1, seam.stations.size - 1)),
  }
}
