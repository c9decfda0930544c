// Decides how many layers to try, and how high each one should come.
import ./fit { Window, first_height_holding }
import ./groove { Groove, Height, Length }
import ./process { Process }

// Says that this many layers of an allowed thickness, laid on `bottom`, can end between the cap
// height and the allowed reinforcement.
pub spec fn can_end_in_cap(thickness: Length, bottom: Int, layers: Int, process: Process) -> Bool {
  bottom + layers * process.max_layer >= thickness + process.cap_height
    and bottom + layers * process.min_layer <= thickness + process.max_reinforcement
}

// Returns each number of layers that could end in the cap, starting with the one whose layers would
// end nearest the cap height if they all had the preferred thickness.
pub fn layer_counts(thickness: Length, process: Process) -> List<Int> {
  claim every count in result { can_end_in_cap(thickness, 0, count, process) and count >= 1 }
  claim every count: Int {
    if count >= 1 and can_end_in_cap(thickness, 0, count, process) { result.has(count) }
  }

  spec height = thickness + process.cap_height
  claim every index in 1..result.size {
    (result[index - 1] * process.layer - height).abs()
      <= (result[index] * process.layer - height).abs()
  }

  cap = thickness + process.cap_height
  fewest = max(cap.ceil_div(process.max_layer), 1)
  most = (thickness + process.max_reinforcement) / process.min_layer

  var counts = List<Int>()
  for count in fewest..=most { counts.push(count) }
  counts.sorted_by(count => (count * process.layer - cap).abs())
}

// Returns the height that a layer should have all along the seam, if `layers_above` will follow it.
// It takes an even share of the height that's left, adjusted so that the average groove holds a
// whole number of mid-sized beads. That leaves the most room for the groove to wander.
pub fn level(average: Groove, bottom: Height, layers_above: Size, process: Process) -> Int {
  cap = average.thickness + process.cap_height
  if layers_above == 0 or bottom >= cap { return cap }

  even = bottom + (cap - bottom) / (layers_above + 1)
  middle = process.areas(:fill).middle_area()
  count = max((average.area_between(bottom, even) + middle / 2) / middle, 1)
  first_height_holding(average, bottom, cap, average.area_below(bottom) + count * middle)
}

// Returns the tops that give a layer an allowed thickness, and from which `layers_above` more can
// end in the cap. It's none if there are no such tops.
pub fn window(
  thickness: Length,
  bottom: Height,
  level: Int,
  layers_above: Size,
  process: Process,
) -> Window? {
  claim (result is not none) == can_end_in_cap(thickness, bottom, layers_above + 1, process)
  claim if result is some(found) {
    every top: Int {
      (found.low <= top <= found.high)
        == (process.min_layer <= top - bottom <= process.max_layer
          and can_end_in_cap(thickness, top, layers_above, process))
    }
  }

  cap = thickness + process.cap_height
  ceiling = thickness + process.max_reinforcement
  low = max(bottom + process.min_layer, cap - layers_above * process.max_layer)
  high = min(bottom + process.max_layer, ceiling - layers_above * process.min_layer)
  if low > high { return none }

  Window { low, aim: level.clamp(low, high), high }
}
