// Checks that the SVG shows the beads that the CSV lists, with none of the drawing's code. It
// doesn't mind where on the page a view is, or at what scale.
import ./audit { Bead, Section }
import ./recipes { Recipe }

type Point = (F64, F64)

// Returns the points of each shape whose class starts with this.
fn shapes(svg: Str, class: Str) -> List<List<Point>> {
  svg.lines()
    .filter(line => line.contains("class='{class}") and line.contains("points='"))
    .map(line => {
      points = line.split('\'').get(3) else panic("the points follow the class")
      points.words().map(word => {
        [some(x), some(y)] =
          word.split(',').map(number => number.to_float()) else panic("{word} isn't a point")
        (x, y)
      })
    })
}

// Returns each group whose title starts with `prefix`, from the rest of its title up to the next.
fn groups(svg: Str, prefix: Str) -> List<Text> {
  svg.split_text("<g><title>{prefix}").map(group => "{group}").split_off(1)
}

// Expects one scale to take each pair's millimeters to its pixels, and returns that scale.
fn scale_of(pairs: [(F64, F64)]) -> F64 {
  sorted = pairs.sorted_by(pair => pair.0)
  (low, high) = (sorted[0], sorted[sorted.size - 1])
  scale = if low.0 == high.0 { 0.0 } else { (high.1 - low.1) / (high.0 - low.0) }

  // A point is given to 0.01 pixels, and a bead's side can be rounded by 0.0025 mm.
  tolerance = 0.011 + 0.005 * scale.abs()
  expect pairs.all(((real, drawn)) => (low.1 + (real - low.0) * scale - drawn).abs() <= tolerance)
  scale
}

// Points in millimeters, each beside the place where it's drawn.
type Matches { across: List<(F64, F64)> = [], up: List<(F64, F64)> = [] }

fn Matches.add(edit self, real: [Point], drawn: [Point]) {
  expect drawn.size == real.size
  for index, (x, y) in real {
    @across.push((x, drawn[index].0))
    @up.push((y, drawn[index].1))
  }
}

// Returns the offset at this height that has `share` of the groove's width to its left.
fn Bead.offset(self, share: F64, height: F64, recipe: Recipe) -> F64 {
  (1.0 - share) * @left_wall(height, recipe) + share * @right_wall(height, recipe)
}

// Returns a bead's corners, up its left side and down its right.
fn Bead.outline(self, recipe: Recipe) -> List<Point> {
  bends = [recipe.root_face, recipe.thickness].filter(bend => @bottom_mm < bend < @top_mm)
  var heights: List<F64> = [@bottom_mm] + bends
  if recipe.cap_overlap > 0.0 and @top_mm > recipe.thickness {
    heights.push(recipe.thickness + 1e-6)
  }

  heights.push(@top_mm)

  (left, right) = (F64(@bead - 1) / F64(@beads_in_layer), F64(@bead) / F64(@beads_in_layer))
  heights.map(height => (@offset(left, height, recipe), height))
    + heights.reversed().map(height => (@offset(right, height, recipe), height))
}

fn check_section(svg: Str, before: Section, layers: Section, recipe: Recipe) {
  first = layers[0][0]
  expect svg.starts_with("{first.station}, at {first.position_mm} mm<")
  expect svg.contains(
    ">gap {first.gap_mm.to_fixed(3)} mm, "
      + "bevels {first.left_bevel_deg.to_fixed(2)}° and {first.right_bevel_deg.to_fixed(2)}°<"
  )

  var matches = Matches {}, changed = 0
  (edges, plates) = ([0.0, recipe.root_face, recipe.thickness], shapes(svg, "plate"))
  matches.add(edges.map(height => (first.left_wall(height, recipe), height)), plates[0][..3])
  matches.add(edges.map(height => (first.right_wall(height, recipe), height)), plates[1][..3])

  limits = shapes(svg, "limit")
  matches.up.push((recipe.thickness + recipe.cap_height, limits[0][0].1))
  matches.up.push((recipe.thickness + recipe.max_reinforcement, limits[1][0].1))

  drawn_layers = groups(svg, "L")
  expect drawn_layers.size == layers.size
  for index, beads in layers {
    (area, top) = (beads[0].area_mm2.to_fixed(2), beads[0].top_mm.to_fixed(3))
    expect drawn_layers[index].starts_with(
      "{index + 1}: {beads.size} × {area} mm², up to {top} mm<"
    )

    outlines = shapes(drawn_layers[index], "bead")
    expect outlines.size == beads.size
    expect [0, 1, 2, 3, 4].any(shade => drawn_layers[index].contains("class='bead size{shade}'"))
    for at, bead in beads { matches.add(bead.outline(recipe), outlines[at]) }

    if before[index].size == beads.size { continue }
    expect svg.contains(">{before[index].size} to {beads.size}<")
    whole_layer = Bead { ..beads[0], beads_in_layer: 1 }
    matches.add(whole_layer.outline(recipe), shapes(svg, "changed")[changed])
    changed += 1
  }

  expect shapes(svg, "changed").size == changed

  // The section is upright, and it's neither mirrored nor stretched.
  (across, up) = (scale_of(matches.across), scale_of(matches.up))
  expect across > 0.0 and (up / across + 1.0).abs() < 0.02
}

// Checks one layer's strip in the plan view, and returns the positions of its breakpoints.
fn check_strip(svg: Str, layer: Int, sections: [Section], recipe: Recipe) -> List<F64> {
  firsts = sections.map(layers => layers[layer][0])
  starts = firsts.chunks_by(bead => bead.beads_in_layer).map(run => run[0].station)
  runs = groups(svg, "L{layer + 1}: ")
  expect runs.size == starts.size

  var matches = Matches {}
  for index, start in starts {
    (count, end) = (firsts[start].beads_in_layer, starts.get(index + 1) else (firsts.size - 1))
    expect runs[index].starts_with(
      "{count.with_noun("bead", "beads")} "
        + "from {firsts[start].position_mm} to {firsts[end].position_mm} mm<"
    )

    lanes = shapes(runs[index].cut_text("</g>").0, "lane")
    expect lanes.size == count
    sides = List.filled_by(count + 1, side => {
      firsts[start..end + 1].map(at => {
        (at.position_mm, at.offset(F64(side) / F64(count), at.top_mm, recipe))
      })
    })

    for bead, lane in lanes { matches.add(sides[bead] + sides[bead + 1].reversed(), lane) }
  }

  expect scale_of(matches.across) > 0.0 and scale_of(matches.up) > 0.0
  starts[1..].map(start => firsts[start].position_mm)
}

fn check_plan_view(svg: Str, sections: [Section], recipe: Recipe) {
  stations = sections.map(layers => layers[0][0])
  var gap = Matches {}, bevels = Matches {}
  gap.add(stations.map(at => (at.position_mm, at.gap_mm)), shapes(svg, "gap")[0])
  bevels.add(stations.map(at => (at.position_mm, at.left_bevel_deg)), shapes(svg, "left")[0])
  bevels.add(stations.map(at => (at.position_mm, at.right_bevel_deg)), shapes(svg, "right")[0])
  expect scale_of(gap.up) <= 0.0 and scale_of(bevels.up) <= 0.0

  // The cap is drawn first, and the marks share the charts' axis.
  var positions = List<F64>(), along = gap.across + bevels.across
  for layer in reverse 0..sections[0].size {
    positions += check_strip(svg, layer, sections, recipe)
  }

  marks = shapes(svg, "breakpoint")
  expect marks.size == positions.size
  for index, position in positions { along.push((position, marks[index][0].0)) }
  expect scale_of(along) > 0.0
}

fn check_heading(svg: Str, recipe: Recipe) {
  (notes, lines) =
    (svg.lines().filter(line => line.contains("class='note'")), audit.heading(recipe))
  expect notes.size == lines.size
  for index, line in lines { expect notes[index].ends_with(">{line}</text>") }
}

// Checks a drawing that has every station's section, of a seam with under 2,000 stations.
pub fn check(svg: Str, sections: [Section], recipe: Recipe) {
  (plan_view, some(section_view)) =
    svg.cut_text(">Cross-sections<") else panic("there are no sections")
  check_heading(plan_view.cut_text("</g>").0, recipe)
  check_plan_view(plan_view, sections, recipe)

  drawn = groups(section_view, "Station ")
  expect drawn.size == sections.size
  for index, layers in sections {
    check_section(drawn[index], sections[max(index - 1, 0)], layers, recipe)
  }
}
