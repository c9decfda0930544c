// Draws the groove's cross-sections, with their beads.
import markup
import ./beads { Fill, lanes }
import ./groove { Groove, Height }
import ./plan { Plan }
import ./process { Process }
import ./svg { Panel, Point, margin, page_width }
import ./units { degrees, mm, short_mm, short_square_mm, square_mm }

const columns = 4
const cell_width = (page_width - 2.0 * margin) / F64(columns)
const reach = cell_width / 2.0 - 8.0  // From the middle of the gap to where a plate is cut off.
const plate_stub = 44.0               // How much plate is shown beside the widest groove.
const tallest_groove = 260.0
const shades = 5  // style.html has this many, from the smallest bead to the largest.

// Returns the stations that show the most: both ends, the smallest groove, the largest, and each
// breakpoint. So every different layout of beads is among them.
pub fn key_stations(plan: Plan) -> List<Size> {
  areas = plan.seam.stations.map(each => each.groove.area_below(each.groove.thickness))
  (some(smallest), some(largest)) = (
    areas.find_min_by(area => area),
    areas.find_max_by(area => area),
  ) else panic("a seam has stations")

  var stations: List<Size> = [0, smallest, largest, areas.size - 1]
  for layer in plan.layers { stations += layer.breakpoints().map(point => point.station) }
  stations.sort()
  stations.dedup()
  stations
}

// Where a section is on the page: the middle of its root gap, and its pixels per micrometer.
data Frame { x: F64, y: F64, scale: F64 }

fn Frame.point(self, offset: Int, height: Int) -> Point {
  (@x + F64(offset) * @scale, @y - F64(height) * @scale)
}

// Returns the outline of each bead in a layer. Its sides bend where the walls do.
fn outlines(frame: Frame, groove: Groove, fill: Fill) -> List<List<Point>> {
  bends: List<Height> = [groove.root_face, groove.thickness]
  heights = [fill.bottom] + bends.filter(bend => fill.bottom < bend < fill.top)
  var rows = heights.map(height => (height, lanes(groove, height, fill.count)))

  // At the surface, a cap runs out sideways onto the plates, and its edges go straight up.
  at_top = lanes(groove, fill.top, fill.count)
  if groove.overlap > 0 and fill.top > groove.thickness { rows.push((groove.thickness, at_top)) }
  rows.push((fill.top, at_top))

  List.filled_by(fill.count, bead => {
    up = rows.map(((height, row)) => frame.point(row[bead].left, height))
    down = rows.map(((height, row)) => frame.point(row[bead].right, height)).reversed()
    up + down
  })
}

fn shade(area: Int, process: Process) -> Int {
  areas = process.all_areas()
  (area - areas.min_area) * shades / (areas.max_area - areas.min_area + 1)
}

fn plates(frame: Frame, groove: Groove) -> List<Html> {
  heights: List<Height> = [0, groove.root_face, groove.thickness]
  left = heights.map(height => frame.point(groove.walls_at(height).left, height))
  right = heights.map(height => frame.point(groove.walls_at(height).right, height))

  surface = frame.point(0, groove.thickness).1
  [
    svg.polygon("plate", left + [(frame.x - reach, surface), (frame.x - reach, frame.y)]),
    svg.polygon("plate", right + [(frame.x + reach, surface), (frame.x + reach, frame.y)]),
  ]
}

fn section(plan: Plan, index: Size, frame: Frame) -> Html {
  (station, process) = (plan.seam.stations[index], plan.process)
  groove = station.groove

  var shapes = plates(frame, groove), marks = List<Html>()
  for above in [process.cap_height, process.max_reinforcement] {
    y = frame.point(0, groove.thickness + above).1
    shapes.push(svg.line("limit", [(frame.x - reach, y), (frame.x + reach, y)]))
  }

  for layer, fill in plan.fills_at(index) {
    area = fill.bead_area(groove)
    shapes.push(
      svg.titled(
        "L{layer + 1}: {fill.count} × {square_mm(area)} mm², up to {mm(fill.top)} mm",
        outlines(frame, groove, fill)
          .map(bead => svg.polygon("bead size{shade(area, process)}", bead)),
      )
    )

    // A layer that has a breakpoint here is outlined, and labeled however thin it is.
    y = frame.point(0, (fill.bottom + fill.top) / 2).1 + 3.5
    before = plan.layers[layer].fills[max(index - 1, 0)].count
    if before != fill.count {
      marks.push(svg.polygon("changed", outlines(frame, groove, Fill { ..fill, count: 1 })[0]))
      marks.push(
        svg.label("small end change halo", frame.x + reach - 4.0, y, "{before} to {fill.count}")
      )
    }

    if F64(fill.top - fill.bottom) * frame.scale >= 9.0 {
      marks.push(svg.label("small note halo", frame.x - reach + 4.0, y, "L{layer + 1}"))
    }
  }

  name = "Station {index}, at {short_mm(station.position)} mm"
  sizes = "gap {mm(groove.gap)} mm, "
    + "bevels {degrees(station.left_bevel)}° and {degrees(station.right_bevel)}°"
  marks.push(svg.label("middle strong", frame.x, frame.y + 18.0, name))
  marks.push(svg.label("middle note", frame.x, frame.y + 34.0, sizes))
  svg.titled(name, shapes + marks)
}

fn heading(process: Process) -> List<Html> {
  note = "All to one scale. The dashes are the cap height and the allowed reinforcement. "
    + "A layer is outlined where its count changes."
  right = page_width - margin - 60.0
  left = right - 24.0 * F64(shades)
  areas = process.all_areas()

  var shapes: List<Html> = [
    svg.label("heading", margin, 24.0, "Cross-sections"),
    svg.label("note", margin, 44.0, note),
    svg.label("note end", left - 6.0, 44.0, "Bead area {short_square_mm(areas.min_area)}"),
    svg.label("note", right + 6.0, 44.0, "{short_square_mm(areas.max_area)} mm²"),
  ]
  for step in 0..shades {
    shapes.push(svg.box("bead size{step}", left + 24.0 * F64(step), 34.0, 24.0, 12.0))
  }

  shapes
}

pub fn draw(plan: Plan, stations: [Size]) -> Panel {
  ceiling = plan.seam.joint.thickness + plan.process.max_reinforcement
  var half_width = 1
  for station in plan.seam.stations {
    mouth = station.groove.walls_at(ceiling)
    half_width = max(half_width, max(-mouth.left, mouth.right))
  }

  scale = min((reach - plate_stub) / F64(half_width), tallest_groove / F64(ceiling))
  (top, caption_height) = (64.0, 60.0)
  row_height = F64(ceiling) * scale + caption_height

  var shapes = heading(plan.process)
  for cell, station in stations {
    x = margin + (F64(cell % columns) + 0.5) * cell_width
    y = top + F64(cell / columns + 1) * row_height - caption_height
    shapes.push(section(plan, station, Frame { x, y, scale }))
  }

  Panel { shapes, height: top + F64(stations.size.ceil_div(columns)) * row_height }
}
