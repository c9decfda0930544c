// Decides how many layers to try, and how high each one should come.
import ./fit { Window, first_height_holding }
import ./groove { Groove, Height }
import ./process { Process, Role }

// Says that this many layers of an allowed thickness, laid on `bottom`, can end between the cap
// height and the allowed reinforcement.
pub spec fn can_end_in_cap(groove: Groove, bottom: Int, layers: Int, process: Process) -> Bool {
  bottom + layers * process.max_layer >= groove.thickness + process.cap_height
    and bottom + layers * process.min_layer <= groove.thickness + process.max_reinforcement
}

// Says that a layer with this role may go from `bottom` to `top`, whatever its beads are.
pub spec fn may_span(groove: Groove, role: Role, bottom: Int, top: Int, process: Process) -> Bool {
  match role {
    :root(pass) => pass.min_layer <= top - bottom <= pass.max_layer and top >= groove.root_face
    :fill | :cap => process.min_layer <= top - bottom <= process.max_layer
  }
}

// Says that a whole weld of this many layers can end in the cap.
pub spec fn can_make_weld(groove: Groove, layers: Int, process: Process) -> Bool {
  pass = process.root else return layers >= 1 and can_end_in_cap(groove, 0, layers, process)

  // If any root will do, so will the thinnest one from which the others reach the cap height.
  reaching = groove.thickness + process.cap_height - (layers - 1) * process.max_layer
  top = max(max(pass.min_layer, groove.root_face), reaching)
  layers >= 2 and top <= pass.max_layer and can_end_in_cap(groove, top, layers - 1, process)
}

// Returns each number of layers that could end in the cap, starting with the one whose layers would
// end nearest the cap height if they all had the preferred thickness.
pub fn layer_counts(groove: Groove, process: Process) -> List<Int> {
  claim every count in result { can_make_weld(groove, count, process) }
  claim every count: Int {
    if can_make_weld(groove, count, process) { result.has(count) }
  }

  spec height = groove.thickness + process.cap_height
  claim every index in 1..result.size {
    (result[index - 1] * process.layer - height).abs()
      <= (result[index] * process.layer - height).abs()
  }

  // The other layers start on a root pass, or else at the underside.
  (root_layers, lowest, highest): (Int, Int, Int) = match process.root {
    some(pass) => (1, max(pass.min_layer, groove.root_face), pass.max_layer)
    none => (0, 0, 0)
  }

  if lowest > highest { return [] }

  cap = groove.thickness + process.cap_height
  fewest = max((cap - highest).ceil_div(process.max_layer), 1)
  most = (groove.thickness + process.max_reinforcement - lowest) / process.min_layer

  var counts = List<Int>()
  for count in fewest..=most { counts.push(root_layers + count) }
  counts.sorted_by(count => (count * process.layer - cap).abs())
}

// Returns the height that a layer should have all along the seam, if `layers_above` will follow it.
// It takes an even share of the height that's left, adjusted so that the average groove holds a
// whole number of mid-sized beads. That leaves the most room for the groove to wander.
pub fn level(
  average: Groove,
  bottom: Height,
  role: Role,
  layers_above: Size,
  process: Process,
) -> Int {
  cap = average.thickness + process.cap_height
  if layers_above == 0 or bottom >= cap { return cap }

  even = bottom + (cap - bottom) / (layers_above + 1)
  middle = process.areas(role).middle_area()
  count = role.most_beads() else max((average.area_between(bottom, even) + middle / 2) / middle, 1)
  first_height_holding(average, bottom, cap, average.area_below(bottom) + count * middle)
}

// Returns the tops that give a layer an allowed thickness, and from which `layers_above` more can
// end in the cap. It's none if there are no such tops.
pub fn window(
  groove: Groove,
  bottom: Height,
  level: Int,
  role: Role,
  layers_above: Size,
  process: Process,
) -> Window? {
  claim if role is not :root(_) {
    (result is not none) == can_end_in_cap(groove, bottom, layers_above + 1, process)
  }

  claim every top: Int {
    (result is some(found) and found.low <= top <= found.high)
      == (may_span(groove, role, bottom, top, process)
        and can_end_in_cap(groove, top, layers_above, process))
  }

  (lowest, highest) = match role {
    :root(pass) => (max(bottom + pass.min_layer, groove.root_face), bottom + pass.max_layer)
    :fill | :cap => (bottom + process.min_layer, bottom + process.max_layer)
  }

  cap = groove.thickness + process.cap_height
  ceiling = groove.thickness + process.max_reinforcement
  low = max(lowest, cap - layers_above * process.max_layer)
  high = min(highest, ceiling - layers_above * process.min_layer)
  if low > high { return none }

  Window { low, aim: level.clamp(low, high), high }
}
