// Checks what the tool prints and saves against the spec, as an engineer would: from the numbers in
// the output alone, in floating point, with none of the planner's code.
import csv
import ./recipes { Recipe }

pub data Bead {
  station: Int,
  position_mm: F64,
  gap_mm: F64,
  left_bevel_deg: F64,
  right_bevel_deg: F64,
  layer: Int,
  beads_in_layer: Int,
  bead: Int,
  area_mm2: F64,
  bottom_mm: F64,
  bottom_left_mm: F64,
  bottom_right_mm: F64,
  top_mm: F64,
  top_left_mm: F64,
  top_right_mm: F64,
}

Bead is csv.Csv

// This covers the audit's own floating point, and is far below anything that's printed.
const float_error = 1e-9

// The planner's areas are whole square micrometers.
const area_unit = 1e-6

fn is_between(value: F64, low: F64, high: F64, slack: F64 = float_error) -> Bool {
  low - slack <= value <= high + slack
}

// Returns how far a wall is from the middle of the gap. README.md says how its slope is rounded.
fn wall(gap: F64, bevel: F64, height: F64, recipe: Recipe) -> F64 {
  rise = max(min(height, recipe.thickness) - recipe.root_face, 0.0)
  on_plate = if height > recipe.thickness { recipe.cap_overlap } else { 0.0 }
  gap / 2.0 + on_plate + rise * (bevel.to_radians().tan() * 1e5).round() / 1e5
}

pub fn Bead.left_wall(self, height: F64, recipe: Recipe) -> F64 {
  -wall(@gap_mm, @left_bevel_deg, height, recipe)
}

pub fn Bead.right_wall(self, height: F64, recipe: Recipe) -> F64 {
  wall(@gap_mm, @right_bevel_deg, height, recipe)
}

// Adds up the parts of the bead's layer that lie between the bends in the walls.
fn Bead.layer_area(self, recipe: Recipe) -> F64 {
  cuts = [@bottom_mm, recipe.root_face, recipe.thickness, @top_mm].map(
    height => height.clamp(@bottom_mm, @top_mm)
  )

  var area = 0.0
  for index in 1..cuts.size {
    middle = (cuts[index - 1] + cuts[index]) / 2.0
    width = @right_wall(middle, recipe) - @left_wall(middle, recipe)
    area += width * (cuts[index] - cuts[index - 1])
  }

  area
}

// Lengths are given to 0.001 mm, and a wall's offset is rounded twice.
fn is_near(printed: F64, exact: F64) -> Bool { (printed - exact).abs() <= 0.0015 + float_error }

fn check_layer(beads: [Bead], layers: Int, recipe: Recipe) {
  (first, last) = (beads[0], beads[beads.size - 1])
  expect is_near(first.bottom_left_mm, first.left_wall(first.bottom_mm, recipe))
  expect is_near(first.top_left_mm, first.left_wall(first.top_mm, recipe))
  expect is_near(last.bottom_right_mm, last.right_wall(last.bottom_mm, recipe))
  expect is_near(last.top_right_mm, last.right_wall(last.top_mm, recipe))

  (thinnest, thickest) = recipe.thickness_of(first.layer)
  expect is_between(first.top_mm - first.bottom_mm, thinnest, thickest)
  if first.layer == 1 and recipe.root_areas is not none {
    expect beads.size == 1 and first.top_mm >= recipe.root_face and layers > 1
  }

  count = F64(beads.size)
  if recipe.cap_overlap > 0.0 {
    mouth = first.right_wall(recipe.thickness, recipe) - first.left_wall(recipe.thickness, recipe)
    expect (first.top_mm > recipe.thickness) == (first.layer == layers)
    expect first.layer < layers or count * recipe.cap_overlap <= mouth + float_error
  }

  area = first.layer_area(recipe) / count
  (least, most) = recipe.areas_in(first.layer, layers)
  expect is_between(area, least, most, area_unit)
  for index, bead in beads {
    expect bead.bead == index + 1 and bead.beads_in_layer == beads.size
    expect bead.bottom_mm == first.bottom_mm and bead.top_mm == first.top_mm
    expect least <= bead.area_mm2 <= most
    expect (bead.area_mm2 - area).abs() <= 0.005 + 2.0 * area_unit
    if recipe.max_width is some(limit) {
      expect bead.top_right_mm - bead.top_left_mm <= limit + float_error
    }

    expect is_near(
      bead.top_right_mm - bead.top_left_mm,
      (last.top_right_mm - first.top_left_mm) / count,
    )
    expect is_near(
      bead.bottom_right_mm - bead.bottom_left_mm,
      (last.bottom_right_mm - first.bottom_left_mm) / count,
    )
    if index > 0 {
      expect bead.bottom_left_mm == beads[index - 1].bottom_right_mm
      expect bead.top_left_mm == beads[index - 1].top_right_mm
    }
  }
}

// One station's rows of the CSV, as a list of beads for each layer.
pub type Section = List<List<Bead>>

fn check_station(index: Int, layers: Section, recipe: Recipe) {
  first = layers[0][0]
  expect (first.position_mm - min(F64(index) * recipe.spacing, recipe.length)).abs() < 0.000_1
  expect is_between(first.gap_mm - recipe.gap, -recipe.gap_wander, recipe.gap_wander)
  for bevel in [first.left_bevel_deg, first.right_bevel_deg] {
    expect is_between(bevel - recipe.bevel, -recipe.bevel_wander, recipe.bevel_wander)
  }

  var height = 0.0
  for below, layer in layers {
    for bead in layer {
      expect bead.station == index and bead.layer == below + 1
      expect bead.position_mm == first.position_mm and bead.gap_mm == first.gap_mm
      expect bead.left_bevel_deg == first.left_bevel_deg
      expect bead.right_bevel_deg == first.right_bevel_deg
    }

    expect layer[0].bottom_mm == height and layer[0].top_mm > height
    check_layer(layer, layers.size, recipe)
    height = layer[0].top_mm
  }

  expect is_between(height - recipe.thickness, recipe.cap_height, recipe.max_reinforcement)
}

// Returns the lines below this title, with one space between their cells.
pub fn lines_under(report: Str, title: Str) -> List<Text> {
  lines = report.lines()
  start = lines.find_where(line => line.starts_with(title)) else panic("there's no {title}")

  var rows = List<Text>()
  for line in lines[start + 1..] {
    if line.is_blank() { break }
    rows.push(line.words().list().join(" "))
  }

  rows
}

// Returns the lines that the report and the drawing should both begin with.
pub fn heading(recipe: Recipe) -> List<Text> {
  var lines: List<Text> = [
    "Seam {recipe.seed}: {recipe.length} mm long in {recipe.thickness} mm plate, "
      + "root face {recipe.root_face} mm, gap {recipe.gap} ± {recipe.gap_wander} mm, "
      + "bevels {recipe.bevel} ± {recipe.bevel_wander}°"
      + if recipe.wavelength == 600.0 { "" } else { ", wavelength {recipe.wavelength} mm" },
    "Beads {recipe.min_area} to {recipe.max_area} mm², "
      + "layers {recipe.min_layer} to {recipe.max_layer} mm thick ({recipe.layer} preferred), "
      + "cap {recipe.cap_height} to {recipe.max_reinforcement} mm high",
  ]
  if recipe.root_areas is some((least, most)) {
    (thinnest, thickest) = recipe.thickness_of(1)
    lines.push("Root pass {least} to {most} mm², {thinnest} to {thickest} mm thick")
  }

  if recipe.cap_areas is not none or recipe.cap_overlap > 0.0 {
    (least, most) = recipe.cap_areas else (recipe.min_area, recipe.max_area)
    lines.push("Cap beads {least} to {most} mm², overlap {recipe.cap_overlap} mm")
  }

  if recipe.max_width is some(limit) { lines.push("Beads at most {limit} mm wide") }

  lines
}

// Returns the row that the table should have for `layers`, if `before` is the station before it.
fn station_row(before: Section, layers: Section, recipe: Recipe) -> Text {
  cap = layers[layers.size - 1][0]
  var cells: List<Text> = [
    "{cap.station}",
    cap.position_mm.to_fixed(3),
    cap.gap_mm.to_fixed(3),
    cap.left_bevel_deg.to_fixed(2),
    cap.right_bevel_deg.to_fixed(2),
  ]
  for index, layer in layers {
    cells.push(if layer.size == before[index].size { "{layer.size}" } else { "{layer.size}*" })
  }

  areas = layers.flat_map(layer => layer.map(bead => bead.area_mm2)).sorted_by(area => area)
  cells += [
    "{areas.size}",
    areas[0].to_fixed(2),
    areas[areas.size - 1].to_fixed(2),
    (cap.top_mm - recipe.thickness).to_fixed(3),
  ]
  cells.join(" ")
}

fn check_station_table(report: Str, sections: [Section], recipe: Recipe) {
  rows = lines_under(report, "Beads per station")
  names = List.filled_by(sections[0].size, index => "L{index + 1}").join(" ")
  expect rows[0] == "station at mm gap mm left ° right ° {names} beads least mm² most mm² cap mm"

  expect rows.size == sections.size + 1
  for index, layers in sections {
    expect rows[index + 1] == station_row(sections[max(index - 1, 0)], layers, recipe)
  }
}

// A breakpoint is flush just if the old count would be in range too, and the top hardly moves. The
// tool's areas are rounded, so one that misses the range by less than their unit may have either
// label.
fn check_surface(label: Str, bead: Bead, earlier: Bead, layers: Int, recipe: Recipe) {
  allowed = 0.2 + (bead.position_mm - earlier.position_mm) / 100.0
  if not is_between(bead.top_mm - earlier.top_mm, -allowed, allowed) {
    expect label == "step"
    return
  }

  (area, before) = (bead.layer_area(recipe), earlier.beads_in_layer)
  (min_area, max_area) = recipe.areas_in(bead.layer, layers)
  (least, most) = (F64(before) * min_area, F64(before) * max_area)
  expect if label == "flush" {
    is_between(area, least, most, area_unit)
  } else {
    label == "step" and not is_between(area, least, most)
  }
}

fn check_breakpoints(report: Str, sections: [Section], recipe: Recipe) {
  rows = lines_under(report, "Breakpoints")

  var listed = 0
  for layer in 0..sections[0].size {
    for station in 1..sections.size {
      (before, beads) = (sections[station - 1][layer].size, sections[station][layer])
      if before == beads.size { continue }

      listed += 1
      expect listed < rows.size
      (numbers, surface) = rows[listed].cut_last(' ')
      position = beads[0].position_mm.to_fixed(3)
      expect numbers == "L{layer + 1} {station} {position} {before} {beads.size}"
      check_surface(
        surface else "",
        beads[0],
        sections[station - 1][layer][0],
        sections[0].size,
        recipe,
      )
    }
  }

  expect rows.size == listed + 1
  expect rows[0]
    == if listed == 0 {
      "None: each layer keeps its count."
    } else {
      "layer station at mm from to surface"
    }
}

pub fn read_sections(bead_csv: Str) -> List<Section> {
  var sections = List<Section>()
  for beads in csv.decode<Bead>(bead_csv, ',').chunks_by(bead => bead.station) {
    sections.push(beads.chunks_by(bead => bead.layer).map(layer => copy layer))
  }

  sections
}

pub fn check(report: Str, sections: [Section], recipe: Recipe) {
  for index, layers in sections {
    expect layers.size == sections[0].size
    expect (layers[0][0].position_mm == recipe.length) == (index == sections.size - 1)
    check_station(index, layers, recipe)
  }

  expect report.starts_with(heading(recipe).join("\n") + "\n\n")
  check_station_table(report, sections, recipe)
  check_breakpoints(report, sections, recipe)
}
