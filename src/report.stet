// The text that the tool prints.
import unicode
import ./plan { NoPlan, Plan }
import ./process { BeadRange, Process }
import ./seam { Joint, Seam }
import ./units { degrees, mm, short_degrees, short_mm, short_square_mm, square_mm }

// The heading leaves out this wavelength, which is the default one.
const usual_wavelength = 600_000

fn describe_joint(seam: Seam) -> Text {
  joint = seam.joint
  "Seam {seam.seed}: {short_mm(joint.length)} mm long in {short_mm(joint.thickness)} mm plate, "
    + "root face {short_mm(joint.root_face)} mm, "
    + "gap {short_mm(joint.gap)} ± {short_mm(joint.gap_wander)} mm, "
    + "bevels {short_degrees(joint.bevel)} ± {short_degrees(joint.bevel_wander)}°"
    + if joint.wavelength == usual_wavelength {
      ""
    } else {
      ", wavelength {short_mm(joint.wavelength)} mm"
    }
}

fn describe_areas(areas: BeadRange) -> Text {
  "{short_square_mm(areas.min_area)} to {short_square_mm(areas.max_area)} mm²"
}

fn describe_process(process: Process) -> Text {
  "Beads {describe_areas(process.areas(:fill))}, "
    + "layers {short_mm(process.min_layer)} to {short_mm(process.max_layer)} mm thick "
    + "({short_mm(process.layer)} preferred), "
    + "cap {short_mm(process.cap_height)} to {short_mm(process.max_reinforcement)} mm high"
}

// Returns the lines that give the recipe, above the tables and the drawing.
pub fn heading(plan: Plan) -> List<Text> {
  (process, overlap) = (plan.process, plan.seam.joint.cap_overlap)
  var lines: List<Text> = [describe_joint(plan.seam), describe_process(process)]
  if process.root is some(pass) {
    lines.push(
      "Root pass {describe_areas(pass.areas)}, "
        + "{short_mm(pass.min_layer)} to {short_mm(pass.max_layer)} mm thick"
    )
  }

  if process.cap_areas is not none or overlap > 0 {
    lines.push("Cap beads {describe_areas(process.areas(:cap))}, overlap {short_mm(overlap)} mm")
  }

  if process.max_width is some(limit) { lines.push("Beads at most {short_mm(limit)} mm wide") }

  lines
}

// Lays out rows of numbers, which all have as many cells as the first.
fn number_table(rows: [List<Text>]) -> Text {
  unicode.format_table(rows, List.filled(rows[0].size, unicode.Align.right))
}

// Has a row for each station. A count is starred where its layer has a breakpoint.
fn station_table(plan: Plan) -> Text {
  var header: List<Text> = ["station", "at mm", "gap mm", "left °", "right °"]
  for index in 0..plan.layers.size { header.push("L{index + 1} ") }
  header += ["beads", "least mm²", "most mm²", "cap mm"]

  starred = plan.layers.map(layer => Set.of(layer.breakpoints().map(point => point.station)))
  var rows: List<List<Text>> = [header]
  for index, station in plan.seam.stations {
    var row: List<Text> = [
      "{index}",
      mm(station.position),
      mm(station.groove.gap),
      degrees(station.left_bevel),
      degrees(station.right_bevel),
    ]

    fills = plan.fills_at(index)
    for layer, fill in fills {
      row.push(if starred[layer].has(index) { "{fill.count}*" } else { "{fill.count} " })
    }

    areas = fills.map(fill => fill.bead_area(station.groove)).sorted()
    row += [
      "{fills.sum(fill => fill.count)}",
      square_mm(areas[0]),
      square_mm(areas[areas.size - 1]),
      mm(fills[fills.size - 1].top - station.groove.thickness),
    ]
    rows.push(row)
  }

  number_table(rows)
}

fn breakpoint_table(plan: Plan) -> Text {
  var rows: List<List<Text>> = [["layer", "station", "at mm", "from", "to", "surface"]]
  for index, layer in plan.layers {
    for point in layer.breakpoints() {
      rows.push([
        "L{index + 1}",
        "{point.station}",
        mm(plan.seam.stations[point.station].position),
        "{point.before}",
        "{point.after}",
        if plan.is_step(index, point) { "step" } else { "flush" },
      ])
    }
  }

  if rows.size == 1 { "None: each layer keeps its count.\n" } else { number_table(rows) }
}

pub fn text(plan: Plan) -> Text {
  """
    {heading(plan).join("\n")}

    Beads per station (L1 is the root layer, and * marks a breakpoint)
    {station_table(plan)}
    Breakpoints
    {breakpoint_table(plan)}
    """
}

// Says why there's no plan, and what to change.
pub fn explain(failure: NoPlan, joint: Joint, process: Process) -> Text {
  advice = reason_and_advice(failure, joint, process)
  if process.max_width is none { return advice }

  match failure {
    :layers_miss_cap => "{advice}, since a larger --max-width alone won't help"
    else => "{advice}, or a larger --max-width"
  }
}

fn reason_and_advice(failure: NoPlan, joint: Joint, process: Process) -> Text {
  widen = if joint.cap_overlap > 0 {
    "Try a wider range of areas, a smaller --cap-overlap or a wider range of layer thickness"
  } else {
    "Try a wider range of areas, smaller beads or a wider range of layer thickness"
  }

  match failure {
    :layers_miss_cap if joint.cap_overlap > 0 =>
      "no whole number of layers ends between --cap-height and --max-reinforcement with only the "
        + "cap above the plate, as --cap-overlap needs, at 0 mm along the seam or anywhere else. "
        + "Widen the range from --min-layer to --max-layer"
    :layers_miss_cap =>
      "no whole number of layers ends between --cap-height and --max-reinforcement. "
        + "Widen the range from --min-layer to --max-layer"
    :no_root_pass(position) =>
      "no bead fits as the root pass at {short_mm(position)} mm along the seam. It has to reach "
        + "the top of the root face. Try a wider range of root areas or of root thickness"
    :unfillable(position) =>
      "no layers of whole beads fill the groove at {short_mm(position)} mm along the seam. {widen}"
    :layer_counts_differ(position) =>
      "no one number of layers fills the groove all the way from 0 to {short_mm(position)} mm "
        + "along the seam. {widen}"
    :areas_too_close if process.cap_areas is not none =>
      "--min-area and --max-area, or --cap-min-area and --cap-max-area, are too close together "
        + "for heights in whole micrometers. Try a wider range of areas"
    :areas_too_close =>
      "--min-area and --max-area are too close together for heights in whole micrometers. "
        + "Try a wider range of areas"
  }
}
