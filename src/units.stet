// The units that people read and write. The planner itself counts in whole micrometers, whole
// square micrometers and hundredths of a degree.

pub type Millimeters = Decimal(3)
pub type SquareMillimeters = Decimal(2)
pub type Degrees = Decimal(2)

// The square micrometers in the last place of a SquareMillimeters.
pub const area_step = 10_000

// Returns a length in millimeters, with all three places.
pub fn mm(micrometers: Int) -> Text { Millimeters.units(micrometers).text() }

// Returns a length in millimeters, as it's written in a sentence.
pub fn short_mm(micrometers: Int) -> Text { mm(micrometers).without_trailing_zeros() }

// Returns an area in square millimeters. A range's ends are whole steps, so an area that's in range
// is still in range when it's rounded.
pub fn square_mm(area: Int) -> Text {
  SquareMillimeters.units((area + area_step / 2) / area_step).text()
}

pub fn short_square_mm(area: Int) -> Text { square_mm(area).without_trailing_zeros() }

pub fn degrees(hundredths: Int) -> Text { Degrees.units(hundredths).text() }

pub fn short_degrees(hundredths: Int) -> Text { degrees(hundredths).without_trailing_zeros() }

expect mm(-1_500) == "-1.500" and short_mm(1_500) == "1.5" and short_mm(20_000) == "20"
expect degrees(3_000) == "30.00" and short_degrees(3_000) == "30"
expect square_mm(16_004_999) == "16.00" and short_square_mm(16_495_000) == "16.5"
