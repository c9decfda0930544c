// Decides how many layers to try, and how high each one should come.
import ./fit { Window, first_height_holding }
import ./groove { Groove, Height, max_height }
import ./process { Process, Role }
import ./seam { Station }

// Says that this many layers of an allowed thickness, laid on `bottom`, can end between the cap
// height and the allowed reinforcement. With an overlap, the last of them has to start at or below
// the surface.
pub spec fn can_end_in_cap(groove: Groove, bottom: Int, layers: Int, process: Process) -> Bool {
  bottom + layers * process.max_layer >= groove.thickness + process.cap_height
    and bottom + layers * process.min_layer <= groove.thickness + process.max_reinforcement
    and if groove.overlap > 0 and layers > 0 {
      bottom + (layers - 1) * process.min_layer <= groove.thickness
        and process.cap_height <= process.max_layer
    }
}

// Returns the highest bottom from which `layers` more can end in the cap, or none if none can.
fn highest_bottom(groove: Groove, layers: Size, process: Process) -> Int? {
  highest = groove.thickness + process.max_reinforcement - layers * process.min_layer
  if groove.overlap == 0 or layers == 0 { return highest }
  if process.cap_height > process.max_layer { return none }

  min(highest, groove.thickness - (layers - 1) * process.min_layer)
}

// Says that a layer with this role may go from `bottom` to `top`, whatever its beads are.
pub spec fn may_span(groove: Groove, role: Role, bottom: Int, top: Int, process: Process) -> Bool {
  if groove.overlap > 0 and bottom > groove.thickness { return false }

  match role {
    :root(pass) => pass.min_layer <= top - bottom <= pass.max_layer and top >= groove.root_face
    :fill | :cap => process.min_layer <= top - bottom <= process.max_layer
  }
}

// Says that a whole weld of this many layers can end in the cap.
pub spec fn can_make_weld(groove: Groove, layers: Int, process: Process) -> Bool {
  pass = process.root else return layers >= 1 and can_end_in_cap(groove, 0, layers, process)

  // If any root will do, so will the thinnest one from which the others reach the cap height.
  reaching = groove.thickness + process.cap_height - (layers - 1) * process.max_layer
  top = max(max(pass.min_layer, groove.root_face), reaching)
  layers >= 2 and top <= pass.max_layer and can_end_in_cap(groove, top, layers - 1, process)
}

// Returns each number of layers that could end in the cap, starting with the one whose layers would
// end nearest the cap height if they all had the preferred thickness.
pub fn layer_counts(groove: Groove, process: Process) -> List<Int> {
  claim every count in result { can_make_weld(groove, count, process) }
  claim every count: Int {
    if can_make_weld(groove, count, process) { result.has(count) }
  }

  spec height = groove.thickness + process.cap_height
  claim every index in 1..result.size {
    (result[index - 1] * process.layer - height).abs()
      <= (result[index] * process.layer - height).abs()
  }

  // The other layers start on a root pass, or else at the underside.
  (root_layers, lowest, highest): (Int, Int, Int) = match process.root {
    some(pass) => (1, max(pass.min_layer, groove.root_face), pass.max_layer)
    none => (0, 0, 0)
  }

  if lowest > highest { return [] }

  cap = groove.thickness + process.cap_height
  fewest = max((cap - highest).ceil_div(process.max_layer), 1)
  last_bottom = highest_bottom(groove, 1, process) else return []
  most = (last_bottom + process.min_layer - lowest) / process.min_layer

  var counts = List<Int>()
  for count in fewest..=most { counts.push(root_layers + count) }
  counts.sorted_by(count => (count * process.layer - cap).abs())
}

// Returns the lowest start that lets the cap keep, at every station, to a count that the narrowest
// mouth allows. From any lower, its count would have to follow the mouth's width, often by steps.
// It's the surface if no start will do, and 0 if there's no overlap to limit the count.
fn lowest_cap_start(stations: [Station], process: Process) -> Height {
  beads = stations.filter_map(each => Role.cap.most_beads(each.groove)).min() else return 0

  var start: Height = 0
  for station in stations {
    groove = station.groove
    to_cap = groove.area_below(groove.thickness + process.cap_height)
    under_cap = to_cap - beads * process.areas(:cap).max_area
    start = min(first_height_holding(groove, start, groove.thickness, under_cap), groove.thickness)
  }

  start
}

// What the layers' aims depend on, of the seam as a whole.
pub type Overview { stations: [Station], average: Groove, cap_start: Height }

pub fn Overview.new(stations: [Station], process: Process) -> Overview {
  average = Groove {
    ..stations[0].groove,
    gap: stations.sum(each => each.groove.gap) / stations.size,
    left_slope: stations.sum(each => each.groove.left_slope) / stations.size,
    right_slope: stations.sum(each => each.groove.right_slope) / stations.size,
  }

  Overview { stations, average, cap_start: lowest_cap_start(stations, process) }
}

// What a layer's aim is wanted for.
pub type Purpose = laying | checking_room

// Says which layers aim higher for a width limit. A root pass is one bead, however high it is.
//
// The cap differs on purpose. It's laid aiming for the cap height, so that it's only higher at the
// stations where its beads need that. But the check for room has to allow for that rise too.
table is_raised_for_width(role: Role, purpose: Purpose) -> Bool {
  :root(_) | _              => false
  :fill    | _              => true
  :cap     | :laying        => false
  :cap     | :checking_room => true
}

// The height that a layer aims for all along the seam, and the one it would with no width limit.
pub data Aim { level: Int, usual_level: Int }

// `bottom` is the average height of what the layer lies on.
pub fn Overview.aim(
  self,
  bottom: Height,
  role: Role,
  layers_above: Size,
  process: Process,
  purpose: Purpose,
) -> Aim {
  usual_level = level(@average, bottom, role, layers_above, process, @cap_start)
  if not is_raised_for_width(role, purpose) { return Aim { level: usual_level, usual_level } }

  raised = raised_for_width(usual_level, @stations, @average, bottom, role, process)
  Aim { level: raised, usual_level }
}

// Returns the height that a layer should have all along the seam, if `layers_above` will follow it.
// It takes an even share of the height that's left, adjusted so that the average groove holds a
// whole number of mid-sized beads. That leaves the most room for the groove to wander.
fn level(
  average: Groove,
  bottom: Height,
  role: Role,
  layers_above: Size,
  process: Process,
  cap_start: Height = 0,
) -> Int {
  cap = average.thickness + process.cap_height
  if layers_above == 0 or bottom >= cap { return cap }

  // With an overlap, the layers under the cap have to end between `cap_start` and the surface.
  var share = (cap - bottom) / (layers_above + 1)
  if average.overlap > 0 {
    share =
      share.clamp((cap_start - bottom) / layers_above, (average.thickness - bottom) / layers_above)
  }

  middle = process.areas(role).middle_area()
  even_count = max((average.area_between(bottom, bottom + share) + middle / 2) / middle, 1)
  count = if role is :root(_) { 1 } else { even_count }
  top = first_height_holding(average, bottom, cap, average.area_below(bottom) + count * middle)
  if layers_above == 1 { max(top, cap_start) } else { top }
}

// Returns the level, raised if the width limit calls for more beads than it has room for. Otherwise
// the count would have to follow the groove's width. The count that the widest station needs should
// fit at the narrowest too, or at least be mid-sized in the average groove.
fn raised_for_width(
  level: Int,
  stations: [Station],
  average: Groove,
  bottom: Height,
  role: Role,
  process: Process,
) -> Int {
  if process.max_width is none { return level }

  narrowest =
    stations.min_by(each => each.groove.walls_at(bottom).width()) else panic("a seam has stations")
  widest =
    stations.max_by(each => each.groove.walls_at(bottom).width()) else panic("a seam has stations")

  // A higher top is wider, so it may call for more beads again.
  (areas, thickest) = (process.areas(role), min(bottom + process.max_layer, max_height))
  var top = level
  while top < thickest {
    count = process.fewest_beads(widest.groove, top)
    all_fit = top_holding(narrowest.groove, bottom, thickest, count * areas.min_area)
    needed = min(all_fit, top_holding(average, bottom, thickest, count * areas.middle_area()))
    if count == 1 or needed <= top { break }

    // The narrowest station can't have this many at any height, so reaching for them makes steps.
    if all_fit > thickest { break }
    top = needed
  }

  top
}

// Returns the lowest top up to `high` that gives a layer this area, or `high + 1` if there's none.
fn top_holding(groove: Groove, bottom: Height, high: Height, area: Int) -> Int {
  first_height_holding(groove, bottom, high, groove.area_below(bottom) + area)
}

// Returns whether this many layers can each come as high as the width limit calls for. With more,
// the upper ones are too thin for narrow beads, and get stuck or have steps.
pub fn has_room_for_width(stations: [Station], layer_count: Int, process: Process) -> Bool {
  if process.max_width is none { return true }

  overview = Overview.new(stations, process)
  var bottom: Height = 0
  for index in 0..layer_count {
    (role, layers_above) = (process.role(index, layer_count), layer_count - index - 1)
    aim = overview.aim(bottom, role, layers_above, process, :checking_room)
    room = window(overview.average, bottom, aim.level, role, layers_above, process)
      else panic("each layer leaves room for those above it")
    if aim.level > max(aim.usual_level, room.high) { return false }
    bottom = room.aim
  }

  true
}

// Returns the tops that give a layer an allowed thickness, and from which `layers_above` more can
// end in the cap. It's none if there are no such tops.
pub fn window(
  groove: Groove,
  bottom: Height,
  level: Int,
  role: Role,
  layers_above: Size,
  process: Process,
) -> Window? {
  claim if role is not :root(_) {
    (result is not none) == can_end_in_cap(groove, bottom, layers_above + 1, process)
  }

  claim every top: Int {
    (result is some(found) and found.low <= top <= found.high)
      == (may_span(groove, role, bottom, top, process)
        and can_end_in_cap(groove, top, layers_above, process))
  }

  if groove.overlap > 0 and bottom > groove.thickness { return none }

  (lowest, highest) = match role {
    :root(pass) => (max(bottom + pass.min_layer, groove.root_face), bottom + pass.max_layer)
    :fill | :cap => (bottom + process.min_layer, bottom + process.max_layer)
  }

  cap = groove.thickness + process.cap_height
  low = max(lowest, cap - layers_above * process.max_layer)
  high = min(highest, try highest_bottom(groove, layers_above, process))
  if low > high { return none }

  Window { low, aim: level.clamp(low, high), high }
}
