// A recipe that the tests of several modules start from.
import ./seam { Joint }

pub const joint = Joint {
  length: 1_000_000,
  spacing: 10_000,
  wavelength: 400_000,
  thickness: 25_000,
  root_face: 1_500,
  gap: 3_000,
  gap_wander: 1_500,
  bevel: 3_000,
  bevel_wander: 400,
}
