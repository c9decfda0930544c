// One layer of the weld, along the whole seam.
import ./beads { Count, Fill }
import ./fit { AreaRange, Band, Window, nearest_top }
import ./groove { Groove, Height }
import ./jumps { Care, Move }
import ./process { BeadRange, Process, Role }
import ./seam { Seam }

// The room for a new layer at one station: what it lies on, and where its top may be.
pub data Site {
  groove: Groove,
  bottom: Height,
  window: Window,
  role: Role,
  layers_above: Size,
  neighbors: Neighbors,
  care: Care = :careless,
  footholds: List<Band>? = none,  // If they're known, the top has to be on one.
}

// How far away the stations on either side are.
pub data Neighbors { behind: Int, ahead: Int }

// Returns the layer's top if it has `count` beads here, or none if they can't keep to their limits.
pub fn Site.top_for(self, process: Process, count: Count) -> Height? {
  @shared_top(process, count, count)
}

// Returns a top that suits both counts. Only the new count has to be narrow enough.
pub fn Site.shared_top(self, process: Process, before: Count, after: Count) -> Height? {
  claim if result is some(top) {
    @window.low <= top <= @window.high
      and is_in_range(@groove, Fill { bottom: @bottom, top, count: after }, process.areas(@role))
      and may_have(@groove, @role, after)
      and is_narrow_enough(@groove, top, after, process)
  }

  if @role.most_beads(@groove) is some(most) and after > most { return none }

  window = try @window.cut_to(try process.narrow_tops(@groove, @window.band(), after))
  allowed = process.areas(@role).layer_areas(before, after)
  prove after * process.areas(@role).min_area <= allowed.least
  prove allowed.most <= after * process.areas(@role).max_area
  if @footholds is some(bands) { return @top_on(bands, window, allowed) }

  top = try nearest_top(@groove, @bottom, window, allowed)
  if @layers_above == 0 { return top }

  // What's left up to the cap has to be a whole number of beads too. In a thin plate it often
  // isn't, and this layer has to take a little more or a little less.
  least_left = @groove.area_between(top, @groove.thickness + process.cap_height)
  most_left = @groove.area_between(top, @groove.thickness + process.max_reinforcement)
  above = process.areas_of_top(@layers_above)
  var beads_left = most_left / above.min_area
  if @most_beads_above() is some(most) { beads_left = min(beads_left, most) }
  if beads_left >= max(least_left.ceil_div(above.max_area), @layers_above) { return top }

  fewer = max(beads_left, @layers_above)
  match (
    @top_leaving(fewer, window, allowed, process),
    @top_leaving(fewer + 1, window, allowed, process),
  ) {
    (some(one), some(other)) => if (one - top).abs() <= (other - top).abs() { one } else { other }
    (one, other) => one else other
  }
}

// Returns the most beads that may go on top of this layer, if there's a limit.
fn Site.most_beads_above(self) -> Int? {
  if @layers_above == 1 { Role.cap.most_beads(@groove) } else { none }
}

// Returns the top nearest to the aim that gives the layer an allowed area, and is in one of
// `bands`.
fn Site.top_on(self, bands: [Band], window: Window, allowed: AreaRange) -> Height? {
  claim if result is some(top) {
    window.low <= top <= window.high and allowed.has(@groove.area_between(@bottom, top))
  }

  var best: Height? = none
  for band in bands {
    part = window.cut_to(band) else continue
    top = nearest_top(@groove, @bottom, part, allowed) else continue
    if best is some(known) and (known - window.aim).abs() <= (top - window.aim).abs() { continue }
    best = top
  }

  best
}

// Returns a top that gives the layer an allowed area, and leaves room for just `beads` above it.
fn Site.top_leaving(
  self,
  beads: Int,
  window: Window,
  allowed: AreaRange,
  process: Process,
) -> Height? {
  if @most_beads_above() is some(most) and beads > most { return none }

  to_cap = @groove.area_between(@bottom, @groove.thickness + process.cap_height)
  to_ceiling = @groove.area_between(@bottom, @groove.thickness + process.max_reinforcement)
  above = process.areas_of_top(@layers_above)
  nearest_top(@groove, @bottom, window, AreaRange {
    least: max(allowed.least, to_cap - beads * above.max_area),
    most: min(allowed.most, to_ceiling - beads * above.min_area),
  })
}

// A layer has a Fill for each station.
pub data Layer { fills: List<Fill> }

// From this station on, the layer has `after` beads in place of `before`.
pub data Breakpoint { station: Size, before: Count, after: Count }

// Says that an exactly equal share of the layer's area is within this range.
pub spec fn is_in_range(groove: Groove, fill: Fill, areas: BeadRange) -> Bool {
  area = groove.area_between(fill.bottom, fill.top)
  fill.count * areas.min_area <= area <= fill.count * areas.max_area
}

// Says that an exactly equal share of the width at a layer's top is within the limit, if any.
pub spec fn is_narrow_enough(groove: Groove, top: Height, count: Int, process: Process) -> Bool {
  walls = groove.walls_at(top)
  if process.max_width is some(limit) { walls.right - walls.left <= count * limit }
}

// Says that a layer with this role may have this many beads.
pub spec fn may_have(groove: Groove, role: Role, count: Int) -> Bool {
  mouth = groove.walls_at(groove.thickness)
  match role {
    :root(_) => count == 1
    :fill => true
    :cap => count * groove.overlap <= mouth.right - mouth.left
  }
}

// Lays a layer with these counts, or returns none if they don't fit at some station.
pub fn Layer.lay(sites: [Site], counts: [Count], process: Process) -> Layer? {
  require counts.size == sites.size
  claim if result is some(layer) {
    layer.fills.size == sites.size and every index, fill in layer.fills {
      fill.count == counts[index]
        and fill.bottom == sites[index].bottom
        and sites[index].window.low <= fill.top <= sites[index].window.high
        and is_in_range(sites[index].groove, fill, process.areas(sites[index].role))
        and may_have(sites[index].groove, sites[index].role, fill.count)
        and is_narrow_enough(sites[index].groove, fill.top, fill.count, process)
    }
  }

  claim if every index, site in sites { site.top_for(process, counts[index]) is not none } {
    result is not none
  }

  var fills = List<Fill>()
  for index, site in sites {
    (before, count) = (counts[max(index - 1, 0)], counts[index])
    bridging = if before == count {
      none
    } else {
      jumps.bridging_top(site, process, before, fills[index - 1].top, count)
    }

    top = try (bridging else site.top_for(process, count))
    fills.push(Fill { bottom: site.bottom, top, count })
  }

  Layer { fills }
}

// Lists the places where the number of beads changes, in order along the seam.
pub fn Layer.breakpoints(self) -> List<Breakpoint> {
  // Each breakpoint is a real change, and gives the counts on either side of it.
  claim every point in result {
    1 <= point.station < @fills.size
      and point.before == @fills[point.station - 1].count
      and point.after == @fills[point.station].count
      and point.before != point.after
  }

  // The count changes nowhere else.
  claim every station in 1..@fills.size {
    @fills[station].count == @fills[station - 1].count
      or any point in result { point.station == station }
  }

  claim every index in 1..result.size { result[index - 1].station < result[index].station }

  var points = List<Breakpoint>()
  for station in 1..@fills.size {
    (before, after) = (@fills[station - 1].count, @fills[station].count)
    if before != after { points.push(Breakpoint { station, before, after }) }
  }

  points
}

// Returns how the top moves from the station before this one.
pub fn Layer.move_at(self, station: Size, seam: Seam) -> Move {
  Move(@fills[station - 1].top, @fills[station].top, seam.distance_to(station))
}

// Returns whether the old count's beads would be in range too, at this breakpoint's top.
pub fn Layer.suits_both(self, point: Breakpoint, seam: Seam, areas: BeadRange) -> Bool {
  fill = @fills[point.station]
  area = seam.stations[point.station].groove.area_between(fill.bottom, fill.top)
  areas.layer_areas(point.before, point.after).has(area)
}

pub fn Layer.is_step(self, point: Breakpoint, seam: Seam, areas: BeadRange) -> Bool {
  not @suits_both(point, seam, areas) or @move_at(point.station, seam).is_too_far_for_flush()
}

// The area that's reported for a bead is in range if its exact share of the layer is.
pub proof fn reported_area_is_in_range(groove: Groove, fill: Fill, areas: BeadRange) {
  require is_in_range(groove, fill, areas)
  claim areas.min_area <= fill.bead_area(groove) <= areas.max_area
}
