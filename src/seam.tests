import math { pi }
import ./samples

fn stations_of(joint: Joint, seed: u64) -> List<Station> { generate(joint, seed).stations }

test "stations are evenly spaced, and the last one is at the seam's end" {
  positions = stations_of(Joint { ..samples.joint, length: 25_000 }, 1).map(each => each.position)
  expect positions == [0, 10_000, 20_000, 25_000]
  expect stations_of(Joint { ..samples.joint, length: 20_000 }, 1).size == 3
  expect stations_of(Joint { ..samples.joint, length: 1 }, 1).size == 2
}

test "the gap and the bevels stay within their tolerances" (seed: u64) {
  for station in stations_of(samples.joint, seed) {
    expect 1_500 <= station.groove.gap <= 4_500
    expect 2_600 <= station.left_bevel <= 3_400 and 2_600 <= station.right_bevel <= 3_400
  }
}

test "over a millimeter, they change by under 3% of their tolerances" (seed: u64) {
  stations = stations_of(Joint { ..samples.joint, spacing: 1_000 }, seed)
  for index in 1..stations.size {
    (before, after) = (stations[index - 1], stations[index])
    expect (after.groove.gap - before.groove.gap).abs() < 45
    expect (after.left_bevel - before.left_bevel).abs() < 12
    expect (after.right_bevel - before.right_bevel).abs() < 12
  }
}

test "a long seam uses much of its tolerance, and each bevel goes its own way" (seed: u64) {
  stations = stations_of(Joint { ..samples.joint, length: 20_000_000, spacing: 50_000 }, seed)
  expect stations.any(each => each.groove.gap < 2_400)
  expect stations.any(each => each.groove.gap > 3_600)
  expect stations.any(each => each.left_bevel > each.right_bevel + 100)
  expect stations.any(each => each.right_bevel > each.left_bevel + 100)
}

test "a seed gives the same seam however it's measured" (seed: u64) {
  coarse = stations_of(samples.joint, seed)
  fine = stations_of(Joint { ..samples.joint, length: 2_000_000, spacing: 5_000 }, seed)
  for index, station in coarse { expect station == fine[2 * index] }
  expect coarse != stations_of(samples.joint, seed +% 1)
}

test "a bevel's slope is its tangent" {
  expect slope_of(0) == 0 and slope_of(3_000) == 57_735
  expect slope_of(4_500) == 100_000 and slope_of(8_000) == 567_128
}

// Returns the tangent from the power series of the sine and the cosine, without the math library.
fn tangent(radians: F64) -> F64 {
  var sine = 0.0, cosine = 0.0, term = 1.0
  for power in 0..30 by 2 {
    cosine += term
    term *= radians / F64(power + 1)
    sine += term
    term *= -radians / F64(power + 2)
  }

  sine / cosine
}

// The claims on Seam call `slope_of`, so they rely on this test. It also shows that no slope is
// near enough to a tie for another machine's `tan` to round it the other way.
test "every allowed bevel's slope is its tangent to five places" {
  for bevel in 0..=8_000 {
    exact = 100_000.0 * tangent(F64(bevel) * pi / 18_000.0)
    expect (F64(slope_of(bevel)) - exact).abs() < 0.499_999
  }
}

// Says that a curve with 400 points to a wavelength has no jump and no kink. Rounding to whole
// numbers can add 1 to a rise, and 2 to a bend.
fn is_smooth(curve: [Int], tolerance: Int) -> Bool {
  rises = List.filled_by(curve.size - 1, index => curve[index + 1] - curve[index])
  bends = List.filled_by(rises.size - 1, index => rises[index + 1] - rises[index])
  rises.all(rise => rise.abs() <= tolerance * 3 / 100 + 1)
    and bends.all(bend => bend.abs() <= tolerance / 1_000 + 2)
}

type Spacing = Int where 1 <= it <= 1_000_000_000
type GapWander = Int where 0 <= it <= 500_000
type BevelWander = Int where 0 <= it <= 4_000

test "a seam has no jump or kink, at any wavelength and tolerance" (
  seed: u64,
  spacing: Spacing,
  gap_wander: GapWander,
  bevel_wander: BevelWander,
) {
  joint = Joint {
    ..samples.joint,
    length: 1_000 * spacing,
    spacing,
    wavelength: 400 * spacing,
    gap: 500_000,
    gap_wander,
    bevel: 4_000,
    bevel_wander,
  }

  stations = stations_of(joint, seed)
  expect is_smooth(stations.map(each => each.groove.gap), gap_wander)
  expect is_smooth(stations.map(each => each.left_bevel), bevel_wander)
  expect is_smooth(stations.map(each => each.right_bevel), bevel_wander)
}

test "the noise stays in range on the longest seam, with the shortest waves" (seed: u64) {
  joint = Joint {
    ..samples.joint,
    length: 1_000_000_000_000,
    spacing: 999_999_999,
    wavelength: 1,
    gap: 500_000,
    gap_wander: 500_000,
  }

  expect stations_of(joint, seed).size == 1_002
}
