// Draws the seam from above: a strip for each layer, with a lane for each bead and a mark at each
// breakpoint. Charts of the gap and the bevels share its axis, to show why the counts change.
import markup
import ./beads { Count, lanes }
import ./layer { Layer }
import ./plan { Plan }
import ./seam { Seam, Station }
import ./svg { Panel, Point, margin, page_width }
import ./units { short_degrees, short_mm }

const left = margin + 70.0
const right = page_width - margin - 10.0
const chart_height = 56.0
const widest_strip = 64.0
const label_room = 22.0  // The space above each strip, for its breakpoints' positions.
const tints = 4          // style.html has this many, so that neighboring runs differ.

fn x_of(seam: Seam, position: Int) -> F64 {
  left + (right - left) * F64(position) / F64(seam.joint.length)
}

// Returns `first`, `last` and enough stations between them to draw a curve a pixel at a time.
fn curve_stations(seam: Seam, first: Size, last: Size) -> List<Size> {
  stride = max(seam.stations.size / 1_000, 1)
  List.filled_by((last - first).ceil_div(stride) + 1, step => min(first + step * stride, last))
}

// Returns the round distance that divides the seam into at most ten parts.
fn tick_step(length: Int) -> Int {
  var power = 1
  while 50 * power < length { power *= 10 }
  [power, 2 * power].first_where(step => 10 * step >= length) else (5 * power)
}

fn axis(seam: Seam, top: F64, bottom: F64) -> List<Html> {
  var shapes: List<Html> = [svg.label("note", margin, bottom + 16.0, "mm")]
  step = tick_step(seam.joint.length)
  for tick in 0..=seam.joint.length / step {
    x = x_of(seam, tick * step)
    shapes.push(svg.line("grid", [(x, top), (x, bottom)]))
    shapes.push(svg.label("note middle", x, bottom + 16.0, short_mm(tick * step)))
  }

  shapes
}

// A chart's place on the page, and the tolerance that its height stands for.
data Chart { top: F64, nominal: Int, wander: Int }

fn Chart.frame(self, name: Str, show: fn(Int) -> Text) -> List<Html> {
  middle = @top + chart_height / 2.0
  [
    svg.box("frame", left, @top, right - left, chart_height),
    svg.line("limit", [(left, middle), (right, middle)]),
    svg.label("strong", margin, middle + 4.0, name),
    svg.label("small note end", left - 5.0, @top + 8.0, show(@nominal + @wander)),
    svg.label("small note end", left - 5.0, @top + chart_height, show(@nominal - @wander)),
  ]
}

fn Chart.curve(self, class: Str, seam: Seam, value: fn(Station) -> Int) -> Html {
  svg.line(class, curve_stations(seam, 0, seam.stations.size - 1).map(index => {
    station = seam.stations[index]
    share = if @wander == 0 { 0.0 } else { F64(value(station) - @nominal) / F64(@wander) }
    (x_of(seam, station.position), @top + chart_height * (1.0 - share) / 2.0)
  }))
}

fn charts(seam: Seam, top: F64) -> List<Html> {
  joint = seam.joint
  gap = Chart { top, nominal: joint.gap, wander: joint.gap_wander }
  bevel = Chart { top: top + chart_height + 14.0, nominal: joint.bevel, wander: joint.bevel_wander }
  gap.frame("Gap", value => "{short_mm(value)} mm")
    + bevel.frame("Bevels", value => "{short_degrees(value)}°")
    + [
      gap.curve("gap", seam, station => station.groove.gap),
      bevel.curve("left", seam, station => station.left_bevel),
      bevel.curve("right", seam, station => station.right_bevel),
      svg.label("small halo left-key", left + 6.0, bevel.top + 12.0, "left"),
      svg.label("small halo right-key", left + 28.0, bevel.top + 12.0, "right"),
    ]
}

// A stretch of a layer that has one count, from a breakpoint or the seam's start to the next.
data Run { first: Size, last: Size, count: Count }

fn runs_of(layer: Layer) -> List<Run> {
  end = layer.fills.size - 1
  var runs: List<Run> = [Run { first: 0, last: end, count: layer.fills[0].count }]
  for point in layer.breakpoints() {
    runs[runs.size - 1].last = point.station
    runs.push(Run { first: point.station, last: end, count: point.after })
  }

  runs
}

// Returns how far a layer's surface ever reaches from the middle of the gap.
fn half_width(seam: Seam, layer: Layer) -> Int {
  var widest = 1
  for index, fill in layer.fills {
    walls = seam.stations[index].groove.walls_at(fill.top)
    widest = max(widest, max(-walls.left, walls.right))
  }

  widest
}

// Where a layer's strip is on the page: its middle line, and its pixels per micrometer across.
data Strip { y: F64, scale: F64 }

fn Strip.beads(self, seam: Seam, layer: Layer, run: Run) -> List<Html> {
  rows = curve_stations(seam, run.first, run.last).map(index => {
    station = seam.stations[index]
    (x_of(seam, station.position), lanes(station.groove, layer.fills[index].top, run.count))
  })

  List.filled_by(run.count, bead => {
    out: List<Point> = rows.map(((x, row)) => (x, @y + F64(row[bead].left) * @scale))
    back: List<Point> = rows.map(((x, row)) => (x, @y + F64(row[bead].right) * @scale)).reversed()
    svg.polygon("lane tint{run.count % tints}", out + back)
  })
}

fn Strip.draw(self, seam: Seam, name: Str, layer: Layer) -> List<Html> {
  reach = F64(half_width(seam, layer)) * @scale + 3.0
  var shapes: List<Html> = [svg.label("strong", margin, @y + 4.0, name)], marks = List<Html>()

  // Where breakpoints crowd together, some labels are left out. The marks never are.
  var free_from = 0.0
  for run in runs_of(layer) {
    (start, end) = (seam.stations[run.first].position, seam.stations[run.last].position)
    (x, end_x) = (x_of(seam, start), x_of(seam, end))
    title = "{name}: {run.count.with_noun("bead", "beads")} "
      + "from {short_mm(start)} to {short_mm(end)} mm"
    shapes.push(svg.titled(title, @beads(seam, layer, run)))

    if end_x - x >= 16.0 {
      marks.push(svg.label("strong middle halo", (x + end_x) / 2.0, @y + 4.0, "{run.count}"))
    }

    if run.first == 0 { continue }
    marks.push(svg.line("breakpoint", [(x, @y - reach), (x, @y + reach)]))
    half_label = 3.5 * F64(short_mm(start).size)
    if x - half_label >= free_from {
      marks.push(svg.label("small middle change halo", x, @y - reach - 3.0, short_mm(start)))
      free_from = x + half_label
    }
  }

  shapes + marks
}

pub fn draw(plan: Plan) -> Panel {
  seam = plan.seam
  note = "Each layer from above, with its widths exaggerated. "
    + "The numbers are its beads, and each red line is a breakpoint, with its position."
  top = 58.0
  var shapes: List<Html> = [
    svg.label("heading", margin, 24.0, "Plan view"),
    svg.label("note", margin, 44.0, note),
  ]
  shapes += charts(seam, top)

  scale = widest_strip / F64(2 * half_width(seam, plan.layers[plan.layers.size - 1]))
  var y = top + 2.0 * chart_height + 20.0
  for index, layer in reverse plan.layers {
    reach = F64(half_width(seam, layer)) * scale
    strip = Strip { y: y + label_room + reach, scale }
    shapes += strip.draw(seam, "L{index + 1}", layer)
    y = strip.y + reach
  }

  Panel { shapes: axis(seam, top, y + 12.0) + shapes, height: y + 45.0 }
}
