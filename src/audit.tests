// Checks what the tool prints and saves against the spec, as an engineer would: from the numbers in
// the output alone, in floating point, with none of the planner's code.
import csv

// What the audit needs to know of the recipe, in millimeters.
pub data Limits {
  thickness: F64,
  root_face: F64,
  min_area: F64,
  max_area: F64,
  cap_height: F64,
  max_reinforcement: F64,
}

data Bead {
  station: Int,
  gap_mm: F64,
  left_bevel_deg: F64,
  right_bevel_deg: F64,
  layer: Int,
  beads_in_layer: Int,
  bead: Int,
  area_mm2: F64,
  bottom_mm: F64,
  bottom_left_mm: F64,
  bottom_right_mm: F64,
  top_mm: F64,
  top_left_mm: F64,
  top_right_mm: F64,
}

Bead is csv.Csv

// Returns how far a wall is from the middle of the gap.
fn wall(gap: F64, bevel: F64, height: F64, limits: Limits) -> F64 {
  rise = max(min(height, limits.thickness) - limits.root_face, 0.0)
  gap / 2.0 + rise * bevel.to_radians().tan()
}

fn Bead.left_wall(self, height: F64, limits: Limits) -> F64 {
  -wall(@gap_mm, @left_bevel_deg, height, limits)
}

fn Bead.right_wall(self, height: F64, limits: Limits) -> F64 {
  wall(@gap_mm, @right_bevel_deg, height, limits)
}

// Adds up thin slices of the bead's layer.
fn Bead.layer_area(self, limits: Limits) -> F64 {
  slice = (@top_mm - @bottom_mm) / 200.0
  var area = 0.0
  for index in 0..200 {
    height = @bottom_mm + (F64(index) + 0.5) * slice
    area += (@right_wall(height, limits) - @left_wall(height, limits)) * slice
  }

  area
}

// Lengths are given to 0.001 mm, and a wall's offset is rounded twice.
fn is_near(printed: F64, exact: F64) -> Bool { (printed - exact).abs() <= 0.002 }

fn check_layer(beads: [Bead], limits: Limits) {
  (first, last) = (beads[0], beads[beads.size - 1])
  expect is_near(first.bottom_left_mm, first.left_wall(first.bottom_mm, limits))
  expect is_near(first.top_left_mm, first.left_wall(first.top_mm, limits))
  expect is_near(last.bottom_right_mm, last.right_wall(last.bottom_mm, limits))
  expect is_near(last.top_right_mm, last.right_wall(last.top_mm, limits))

  count = F64(beads.size)
  area = first.layer_area(limits) / count
  for index, bead in beads {
    expect bead.bead == index + 1 and bead.beads_in_layer == beads.size
    expect bead.bottom_mm == first.bottom_mm and bead.top_mm == first.top_mm
    expect limits.min_area <= bead.area_mm2 <= limits.max_area
    expect (bead.area_mm2 - area).abs() <= 0.01

    expect is_near(
      bead.top_right_mm - bead.top_left_mm,
      (last.top_right_mm - first.top_left_mm) / count,
    )
    expect is_near(
      bead.bottom_right_mm - bead.bottom_left_mm,
      (last.bottom_right_mm - first.bottom_left_mm) / count,
    )
    if index > 0 {
      expect bead.bottom_left_mm == beads[index - 1].bottom_right_mm
      expect bead.top_left_mm == beads[index - 1].top_right_mm
    }
  }
}

// Checks one station's beads, and returns how many are in each layer.
fn check_station(beads: [Bead], limits: Limits) -> List<Int> {
  var counts = List<Int>(), height = 0.0
  for layer in beads.chunks_by(bead => bead.layer) {
    expect layer[0].layer == counts.size + 1
    expect layer[0].bottom_mm == height and layer[0].top_mm > height
    check_layer(layer, limits)
    counts.push(layer.size)
    height = layer[0].top_mm
  }

  expect limits.thickness + limits.cap_height <= height
  expect height <= limits.thickness + limits.max_reinforcement
  counts
}

// Returns the cells of each row below this title and its line of column names.
fn rows_under(report: Str, title: Str) -> List<List<Text>> {
  lines = report.lines()
  start = lines.find_where(line => line.starts_with(title)) else panic("there's no {title}")

  var rows = List<List<Text>>()
  for line in lines[start + 2..] {
    if line.is_blank() { break }
    rows.push(line.words().map(word => "{word}"))
  }

  rows
}

pub fn check(report: Str, bead_csv: Str, limits: Limits) {
  beads = csv.decode<Bead>(bead_csv, ',')
  table_rows = rows_under(report, "Beads per station")

  var counts = List<List<Int>>(), changes = List<(Int, Int, Int, Int)>()
  for station in beads.chunks_by(bead => bead.station) {
    index = counts.size
    expect station[0].station == index
    counts.push(check_station(station, limits))
    expect counts[index].size == counts[0].size

    for layer, count in counts[index] {
      before = counts[max(index - 1, 0)][layer]
      if before != count { changes.push((layer + 1, index, before, count)) }
      expect table_rows[index][5 + layer] == if before == count { "{count}" } else { "{count}*" }
    }
  }

  expect counts.size == table_rows.size
  expect rows_under(report, "Breakpoints").map(row => "{row[0]} {row[1]} {row[3]} {row[4]}")
    == changes.sorted().map(((layer, station, from, to)) => "L{layer} {station} {from} {to}")
}
