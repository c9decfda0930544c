// The shape of a single-V groove at one place on the seam.
//
// Heights are measured up from the underside of the plates, and offsets to the right from the
// middle of the root gap. Lengths are whole micrometers and areas are whole square micrometers, so
// that the plan's rules can be kept exactly.

// The ranges below are as wide as exact arithmetic in an Int allows.
pub type Length = Int where 0 <= it <= 1_000_000
pub const max_height = 2_000_000  // A plate and its reinforcement.
pub type Height = Int where 0 <= it <= max_height
pub type Area = Int where 0 <= it <= 100_000_000_000_000

// How far a bevel leans outward while it rises by `slope_rise`. The limit is a little over 80°.
pub type Slope = Int where 0 <= it <= 600_000
pub const slope_rise = 100_000

pub data Groove {
  thickness: Length,
  root_face: Length,
  gap: Length,
  left_slope: Slope,
  right_slope: Slope,
  overlap: Length = 0,  // How far the weld lies on each plate, above the surface.
} where root_face <= thickness

// A stretch across the groove, between two offsets.
pub data Span { left: Int, right: Int }

pub fn Span.width(self) -> Int { @right - @left }

// Returns how much of the bevel's height lies below `height`.
fn Groove.bevel_below(self, height: Height) -> Length {
  height.clamp(@root_face, @thickness) - @root_face
}

// How far a wall is from its edge of the root gap: upright along the root face, leaning up to the
// plate's surface, and upright again above it. It's multiplied by `slope_rise`.
pub spec fn Groove.exact_lean(self, slope: Int, height: Int) -> Int {
  if height <= @root_face { return 0 }
  if height <= @thickness {
    slope * (height - @root_face)
  } else {
    slope * (@thickness - @root_face)
  }
}

// How far the weld lies on each plate at this height. At the surface itself, it doesn't yet.
pub spec fn Groove.overlap_at(self, height: Int) -> Int {
  if height > @thickness { @overlap } else { 0 }
}

// The distance between the walls, multiplied by `slope_rise`.
spec fn Groove.exact_width(self, height: Int) -> Int {
  @exact_lean(@left_slope, height)
    + (@gap + 2 * @overlap_at(height)) * slope_rise
    + @exact_lean(@right_slope, height)
}

// Returns the two walls at this height. Above the plate's surface they're the cap's upright edges,
// which stand outside the groove's mouth by the overlap.
pub fn Groove.walls_at(self, height: Height) -> Span {
  claim result.right - result.left >= @gap
  claim -7_500_000 <= result.left <= 0 <= result.right <= 7_500_000

  // Each wall leans by its own slope, from its edge of a gap that's centered on 0.
  claim result.left
    == -(@gap / 2) - @exact_lean(@left_slope, height) / slope_rise - @overlap_at(height)
  claim result.right
    == @gap.ceil_div(2) + @exact_lean(@right_slope, height) / slope_rise + @overlap_at(height)

  rise = @bevel_below(height)
  on_plate = if height > @thickness { @overlap } else { 0 }
  Span {
    left: -(@gap / 2) - @left_slope * rise / slope_rise - on_plate,
    right: @gap - @gap / 2 + @right_slope * rise / slope_rise + on_plate,
  }
}

// Returns the height whose walls are those at the bottom of the micrometer above `height`. That's
// the same height, except at the plate's surface, where the walls jump out by the overlap.
pub spec fn Groove.just_above(self, height: Height) -> Height {
  if height == @thickness { height + 1 } else { height }
}

// The area below a height as three trapezoids: along the root face, between the bevels, and above
// the plate. It's multiplied by `2 * slope_rise`, so that nothing is rounded.
pub spec fn Groove.exact_area_below(self, height: Int) -> Int {
  (face, bevel) = (min(height, @root_face), max(min(height, @thickness) - @root_face, 0))
  narrow = @gap * slope_rise
  wide = narrow + (@left_slope + @right_slope) * bevel
  cap = wide + 2 * @overlap * slope_rise
  2 * narrow * face + (narrow + wide) * bevel + 2 * cap * (height - face - bevel)
}

// Returns the area between the walls, from the underside of the plates up to this height.
pub fn Groove.area_below(self, height: Height) -> Area {
  claim result == @exact_area_below(height) / (2 * slope_rise)

  // Each bevel adds a triangle, and a rectangle on top of that above the plate's surface.
  rise = @bevel_below(height)
  above = max(height - @thickness, 0)
  flare = (@left_slope + @right_slope) * (rise * (rise + 2 * above))
  upright = @gap * height + 2 * @overlap * above
  prove @exact_area_below(height) == 2 * slope_rise * upright + flare

  upright + flare / (2 * slope_rise)
}

// Returns about the height that has this area below it. It may not be finite if the gap is closed.
pub fn Groove.rough_height_holding(self, area: Int) -> F64 {
  (gap, flare) = (F64(@gap), F64(@left_slope + @right_slope) * (1.0 / F64(slope_rise)))
  over_face = F64(area) - gap * F64(@root_face)
  if over_face <= 0.0 { return F64(area) / gap }

  bevel = F64(@thickness - @root_face)
  mouth = gap + flare * bevel
  over_plate = over_face - (gap + mouth) / 2.0 * bevel
  if over_plate > 0.0 {
    return F64(@thickness) + over_plate / (mouth + 2.0 * F64(@overlap))
  }

  F64(@root_face) + 2.0 * over_face / (gap + (gap * gap + 2.0 * flare * over_face).sqrt())
}

// Returns about where the bevels would be this far apart, if they went on both ways. It isn't
// finite if they're upright.
pub fn Groove.rough_height_of_width(self, width: F64) -> F64 {
  F64(@root_face) + (width - F64(@gap)) * F64(slope_rise) / F64(@left_slope + @right_slope)
}

pub fn Groove.area_between(self, bottom: Height, top: Height) -> Int {
  @area_below(top) - @area_below(bottom)
}

// Twice the area between the walls that `walls_at` gives, as a stack of trapezoids that are each a
// micrometer high.
pub spec fn Groove.twice_area_inside_walls(self, bottom: Height, top: Height) -> Int {
  decreases top

  if top <= bottom { return 0 }

  (lower, upper) = (@walls_at(@just_above(top - 1)), @walls_at(top))
  @twice_area_inside_walls(bottom, top - 1) + lower.right - lower.left + upper.right - upper.left
}

// The walls and the areas describe the same groove. Each wall is rounded inward to a micrometer,
// so the area is larger by at most a strip that wide along each.
pub proof fn walls_enclose_area(groove: Groove, bottom: Height, top: Height) {
  require bottom <= top

  spec excess = 2 * groove.area_between(bottom, top) - groove.twice_area_inside_walls(bottom, top)
  claim -1 <= excess <= 4 * (top - bottom) + 1

  walls_enclose_exact_area(groove, bottom, top)
}

// The searches for a height rely on this.
pub proof fn area_never_shrinks(groove: Groove) {
  claim every low: Height {
    every high: Height {
      if low <= high { groove.area_below(low) <= groove.area_below(high) }
    }
  } by {
    if low <= high { walls_enclose_exact_area(groove, low, high) }
  }
}

// So does the search for the heights at which beads are narrow enough.
pub proof fn width_never_shrinks(groove: Groove) {
  claim every low: Height {
    every high: Height {
      if low <= high {
        groove.walls_at(low).width() <= groove.walls_at(high).width()
      }
    }
  }
}

proof fn walls_enclose_exact_area(groove: Groove, bottom: Height, top: Height) {
  require bottom <= top
  decreases top

  spec exact = groove.exact_area_below(top) - groove.exact_area_below(bottom)
  spec enclosed = groove.twice_area_inside_walls(bottom, top) * slope_rise
  claim enclosed <= exact <= enclosed + 4 * slope_rise * (top - bottom)

  if bottom < top {
    walls_enclose_exact_area(groove, bottom, top - 1)
    slice_is_between_walls(groove, top - 1)
  }
}

// Each micrometer of height adds just the trapezoid between the exact walls.
proof fn slice_is_between_walls(groove: Groove, height: Height) {
  claim groove.exact_area_below(height + 1) - groove.exact_area_below(height)
      == groove.exact_width(groove.just_above(height)) + groove.exact_width(height + 1) by {
    cases height < groove.thickness
  }
}
