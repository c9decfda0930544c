// Works back from the cap, at one station, to find the heights from which the weld can be finished.
// A layer that ends on one of those never leaves the layers above it stuck.
import ./beads { Count }
import ./fit { AreaRange, Band, Window, first_height_holding }
import ./groove { Groove, Height, Length, area_never_shrinks }
import ./process { Process, Role, RootPass }

// `bands[n]` has the heights from which just n more layers can end in the cap, from the lowest up.
//
// A band is found by its ends. So where one micrometer of height can step over the whole range of
// areas, it may include heights that don't work.
pub type Footholds { bands: List<List<Band>>, start: Start }

// What the fill and the cap are laid on. A root pass has no tops if its bead doesn't fit.
type Start = underside | root_pass(tops: Band?)

// Works back through at most `most_layers`, if that's given.
pub fn Footholds.new(groove: Groove, process: Process, most_layers: Int? = none) -> Footholds {
  var bands = List<List<Band>>()
  var tops: List<Band> = [
    Band {
      low: groove.thickness + process.cap_height,
      high: groove.thickness + process.max_reinforcement,
    },
  ]

  while not tops.is_empty() {
    role: Role = if bands.is_empty() { :cap } else { :fill }
    bands.push(tops)
    if most_layers is some(most) and bands.size > most { break }
    tops = merged(tops.flat_map(band => bottoms_under(band, groove, role, process)))
  }

  start: Start = match process.root {
    some(pass) => :root_pass(root_tops(groove, pass, process))
    none => :underside
  }

  Footholds { bands, start }
}

// Returns how high a layer may come if it isn't the cap.
fn highest_under_cap(groove: Groove, process: Process) -> Height {
  if groove.overlap > 0 { groove.thickness } else { groove.thickness + process.max_reinforcement }
}

// Returns the heights at which a root bead can end, whatever goes on top, or none if it can't fit.
pub fn root_tops(groove: Groove, pass: RootPass, process: Process) -> Band? {
  claim every top: Height {
    (result is some(tops) and tops.low <= top <= tops.high)
      == (pass.min_layer <= top <= pass.max_layer
        and groove.root_face <= top <= groove.thickness + process.max_reinforcement
        and (groove.overlap == 0 or top <= groove.thickness)
        and pass.areas.min_area <= groove.area_below(top) <= pass.areas.max_area
        and if process.max_width is some(limit) { groove.walls_at(top).width() <= limit })
  }

  proof area_never_shrinks(groove)
  low = max(pass.min_layer, groove.root_face)
  high = min(pass.max_layer, highest_under_cap(groove, process))
  if low > high { return none }

  lowest = first_height_holding(groove, low, high, pass.areas.min_area)
  too_high = first_height_holding(groove, low, high, pass.areas.max_area + 1)
  if lowest >= too_high { return none }

  process.narrow_tops(groove, Band { low: lowest, high: too_high - 1 }, 1)
}

// Returns whether just this many layers can fill the groove, from its root.
pub fn Footholds.allow(self, layers: Int) -> Bool {
  match @start {
    :underside => @bands.get(layers) is some(bottoms) and bottoms[0].low == 0
    :root_pass(none) => false
    :root_pass(some(tops)) => layers >= 2
      and @bands.get(layers - 1) is some(bottoms)
      and bottoms.any(band => band.low <= tops.high and band.high >= tops.low)
  }
}

// Returns the bands that reach into a window, from which just this many layers can end in the cap.
pub fn Footholds.within(self, window: Window, layers: Size) -> List<Band> {
  @bands[layers].filter(band => band.low <= window.high and band.high >= window.low)
}

// Returns the heights from which one layer of whole beads, none too wide, can end in `tops`.
fn bottoms_under(tops: Band, groove: Groove, role: Role, process: Process) -> List<Band> {
  // The higher of the tops may need more beads, so take them in parts that each need as many.
  var bottoms = List<Band>(), rest = tops
  loop {
    fewest = process.fewest_beads(groove, rest.low)
    part = process.narrow_tops(groove, rest, fewest) else panic("enough beads fit the lowest top")
    bottoms += bottoms_under_part(part, fewest, groove, role, process)
    if part.high == rest.high { return bottoms }
    rest.low = part.high + 1
  }
}

// Returns the heights from which one layer of `fewest` beads or more can end in `tops`.
fn bottoms_under_part(
  tops: Band,
  fewest: Count,
  groove: Groove,
  role: Role,
  process: Process,
) -> List<Band> {
  lowest = max(tops.low - process.max_layer, 0)
  highest = min(tops.high - process.min_layer, highest_under_cap(groove, process))
  if lowest > highest { return [] }

  areas = process.areas(role)
  var possible = AreaRange {
    least: groove.area_between(highest, tops.low),
    most: groove.area_between(lowest, tops.high),
  }

  if role.most_beads(groove) is some(most) {
    if fewest > most { return [] }
    possible.most = min(possible.most, most * areas.max_area)
  }

  areas.whole_bead_areas(possible, fewest).filter_map(allowed => {
    // From any lower, even the lowest top gives too much. From any higher, the highest is short.
    low = first_height_holding(groove, lowest, highest, groove.area_below(tops.low) - allowed.most)
    past_high = first_height_holding(
      groove,
      lowest,
      highest,
      groove.area_below(tops.high) - allowed.least + 1,
    )

    if low >= past_high { return none }

    // The thickest layer has to hold enough, unless it passes every top, and the thinnest mustn't
    // hold too much.
    passing = (tops.high - process.max_layer).clamp(low, past_high)
    first = first_bottom_holding(groove, low, passing, process.max_layer, allowed.least)
    past_last = first_bottom_holding(groove, first, past_high, process.min_layer, allowed.most + 1)
    if first < past_last { Band { low: first, high: past_last - 1 } } else { none }
  })
}

// Returns the lowest bottom in `from..to` on which a layer this thick has at least `area`, or `to`
// if there's none. A groove never narrows toward its top, so the higher ones all have it too.
fn first_bottom_holding(groove: Groove, from: Int, to: Int, thickness: Length, area: Int) -> Int {
  if from >= to { return to }

  // The guess is right if the layer lies between the bevels.
  middle = groove.rough_height_of_width(F64(area) / F64(thickness))
  guess = (middle - F64(thickness) / 2.0).ceil().to_int_clamped(from, to)
  if (guess == to or groove.area_between(guess, guess + thickness) >= area)
      and (guess == from or groove.area_between(guess - 1, guess - 1 + thickness) < area) {
    return guess
  }

  from + (to - from).partition_point(
    rise => groove.area_between(from + rise, from + rise + thickness) < area
  )
}

// Returns the same heights in order, with the bands that touch or overlap joined.
fn merged(bands: [Band]) -> List<Band> {
  var joined = List<Band>()
  for band in bands.sorted_by(band => band.low) {
    if edit joined.last() is some(below) and band.low <= below.high + 1 {
      below.high = max(below.high, band.high)
    } else {
      joined.push(band)
    }
  }

  joined
}
