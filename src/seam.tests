import ./samples

fn stations_of(joint: Joint, seed: u64) -> List<Station> { generate(joint, seed).stations }

test "stations are evenly spaced, and the last one is at the seam's end" {
  positions = stations_of(Joint { ..samples.joint, length: 25_000 }, 1).map(each => each.position)
  expect positions == [0, 10_000, 20_000, 25_000]
  expect stations_of(Joint { ..samples.joint, length: 20_000 }, 1).size == 3
  expect stations_of(Joint { ..samples.joint, length: 1 }, 1).size == 2
}

test "the gap and the bevels stay within their tolerances" (seed: u64) {
  for station in stations_of(samples.joint, seed) {
    expect 1_500 <= station.groove.gap <= 4_500
    expect 2_600 <= station.left_bevel <= 3_400 and 2_600 <= station.right_bevel <= 3_400
  }
}

test "over a millimeter, they change by under 3% of their tolerances" (seed: u64) {
  stations = stations_of(Joint { ..samples.joint, spacing: 1_000 }, seed)
  for index in 1..stations.size {
    (before, after) = (stations[index - 1], stations[index])
    expect (after.groove.gap - before.groove.gap).abs() < 45
    expect (after.left_bevel - before.left_bevel).abs() < 12
    expect (after.right_bevel - before.right_bevel).abs() < 12
  }
}

test "a long seam uses much of its tolerance, and each bevel goes its own way" (seed: u64) {
  stations = stations_of(Joint { ..samples.joint, length: 20_000_000, spacing: 50_000 }, seed)
  expect stations.any(each => each.groove.gap < 2_400)
  expect stations.any(each => each.groove.gap > 3_600)
  expect stations.any(each => each.left_bevel > each.right_bevel + 100)
  expect stations.any(each => each.right_bevel > each.left_bevel + 100)
}

test "a seed gives the same seam however it's measured" (seed: u64) {
  coarse = stations_of(samples.joint, seed)
  fine = stations_of(Joint { ..samples.joint, length: 2_000_000, spacing: 5_000 }, seed)
  for index, station in coarse { expect station == fine[2 * index] }
  expect coarse != stations_of(samples.joint, seed +% 1)
}

test "a bevel's slope is its tangent" {
  expect slope_of(0) == 0 and slope_of(3_000) == 57_735
  expect slope_of(4_500) == 100_000 and slope_of(8_000) == 567_128
}
