// Finds how high a layer has to be, at one station, for its beads to have an allowed area.
import ./groove { Area, Groove, Height, area_never_shrinks, width_never_shrinks }

// The heights that a layer's top may have at one station, and the one that it should be nearest.
pub data Window { low: Height, aim: Height, high: Height } where low <= aim <= high

// A range of heights, which includes both its ends.
pub data Band { low: Height, high: Height } where low <= high

// Returns those of the heights at which the walls are at most `width` apart, or none if there
// aren't any. A groove never narrows toward its top, so they're the lowest ones.
pub fn Band.no_wider_than(self, groove: Groove, width: Int) -> Band? {
  claim every height: Height {
    (result is some(part) and part.low <= height <= part.high)
      == (@low <= height <= @high and groove.walls_at(height).width() <= width)
  }

  proof width_never_shrinks(groove)
  if groove.walls_at(@high).width() <= width { return self }
  if groove.walls_at(@low).width() > width { return none }

  var narrow = @low, wide = @high
  while narrow + 1 < wide {
    invariant groove.walls_at(narrow).width() <= width < groove.walls_at(wide).width()

    middle = (narrow + wide) / 2
    if groove.walls_at(middle).width() <= width { narrow = middle } else { wide = middle }
  }

  Band { low: @low, high: narrow }
}

pub fn Window.band(self) -> Band { Band { low: @low, high: @high } }

pub fn Window.aiming_at(self, height: Int) -> Window {
  Window { ..self, aim: height.clamp(@low, @high) }
}

// Returns the heights that are in the band too, or none if there aren't any.
pub fn Window.cut_to(self, band: Band) -> Window? {
  (low, high) = (max(@low, band.low), min(@high, band.high))
  if low > high { return none }

  Window { low, aim: @aim.clamp(low, high), high }
}

// A range of areas, which includes both its ends. It's empty if `least` is above `most`.
pub data AreaRange { least: Int, most: Int }

pub fn AreaRange.is_empty(self) -> Bool { @least > @most }

pub fn AreaRange.has(self, area: Int) -> Bool { @least <= area <= @most }

// Returns the lowest height from `low` to `high` that has at least `area` below it, or `high + 1`
// if there's none.
pub fn first_height_holding(groove: Groove, low: Height, high: Height, area: Int) -> Int {
  require low <= high
  claim low <= result <= high + 1
  claim if result > low { groove.area_below(result - 1) < area }
  claim if result <= high { groove.area_below(result) >= area }

  // The guess is nearly always right, and the search below puts it right if it isn't.
  guess = groove.rough_height_holding(area).ceil().to_int_clamped(low, high)
  var from: Int = low, to: Int = high + 1
  if groove.area_below(guess) < area {
    from = guess + 1
  } else if guess == low or groove.area_below(guess - 1) < area {
    return guess
  }

  while from < to {
    invariant low <= from <= to <= high + 1
    invariant if from > low { groove.area_below(from - 1) < area }
    invariant if to <= high { groove.area_below(to) >= area }

    middle = (from + to) / 2
    if groove.area_below(middle) >= area { to = middle } else { from = middle + 1 }
  }

  from
}

// Returns the top nearest to the window's aim that gives a layer an area in `allowed`, or none if
// no height in the window does.
pub fn nearest_top(groove: Groove, bottom: Height, window: Window, allowed: AreaRange) -> Height? {
  claim if result is some(top) {
    window.low <= top <= window.high
      and allowed.least <= groove.area_between(bottom, top) <= allowed.most
  }

  // No top that fits is missed, and none is nearer to the aim.
  claim every other in window.low..=window.high {
    if allowed.least <= groove.area_between(bottom, other) <= allowed.most {
      result is some(top) and (top - window.aim).abs() <= (other - window.aim).abs()
    }
  }

  proof area_never_shrinks(groove)
  below = groove.area_below(bottom)
  at_aim = groove.area_between(bottom, window.aim)
  top = if at_aim < allowed.least {
    first_height_holding(groove, window.aim, window.high, below + allowed.least)
  } else if at_aim > allowed.most {
    first_height_holding(groove, window.low, window.aim, below + allowed.most + 1) - 1
  } else {
    window.aim
  }

  // One micrometer of height can step over a very narrow range of areas.
  if window.low <= top <= window.high and allowed.has(groove.area_between(bottom, top)) {
    top
  } else {
    none
  }
}
