// Decides how many layers to try, and how high each one should come.
import ./fit { Window, first_height_holding }
import ./groove { Groove, Height, Length }
import ./process { Process }

// Returns each number of layers that could end in the cap, starting with the one that's nearest to
// the preferred thickness.
pub fn layer_counts(thickness: Length, process: Process) -> List<Int> {
  cap = thickness + process.cap_height
  fewest = max(cap.ceil_div(process.max_layer), 1)
  most = (thickness + process.max_reinforcement) / process.min_layer

  var counts = List<Int>()
  for count in fewest..=most { counts.push(count) }
  counts.sorted_by(count => (count * process.layer - cap).abs())
}

// Returns the height that a layer should have all along the seam, if `layers_above` will follow it.
// It takes an even share of the height that's left, adjusted so that the average groove holds a
// whole number of mid-sized beads. That leaves the most room for the groove to wander.
pub fn level(average: Groove, bottom: Height, layers_above: Size, process: Process) -> Int {
  cap = average.thickness + process.cap_height
  if layers_above == 0 or bottom >= cap { return cap }

  even = bottom + (cap - bottom) / (layers_above + 1)
  middle = process.middle_area()
  count = max((average.area_between(bottom, even) + middle / 2) / middle, 1)
  first_height_holding(average, bottom, cap, average.area_below(bottom) + count * middle)
}

// Returns the tops that give a layer an allowed thickness, and from which `layers_above` more can
// end in the cap. It's none if there are no such tops.
pub fn window(
  thickness: Length,
  bottom: Height,
  level: Int,
  layers_above: Size,
  process: Process,
) -> Window? {
  cap = thickness + process.cap_height
  ceiling = thickness + process.max_reinforcement
  low = max(bottom + process.min_layer, cap - layers_above * process.max_layer)
  high = min(bottom + process.max_layer, ceiling - layers_above * process.min_layer)
  if low > high { return none }

  Window { low, aim: level.clamp(low, high), high }
}
