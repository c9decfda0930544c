// Lists every bead at every station as CSV, for other programs to read.
import csv
import ./beads { lanes }
import ./plan { Plan }
import ./units { degrees, mm, square_mm }

const header: List<Text> = [
  "station", "position_mm", "gap_mm", "left_bevel_deg", "right_bevel_deg",
  "layer", "beads_in_layer", "bead", "area_mm2",
  "bottom_mm", "bottom_left_mm", "bottom_right_mm", "top_mm", "top_left_mm", "top_right_mm",
]

// Passes the text to `add` a station at a time, since a long seam has millions of rows.
pub fn write<E>(plan: Plan, add: fn([u8]) fails E) {
  var writer = csv.Writer.for_programs(',', :lf)
  writer.write_row(header)

  for index, station in plan.seam.stations {
    groove = station.groove
    for layer, fill in plan.fills_at(index) {
      below = lanes(groove, fill.bottom, fill.count)
      above = lanes(groove, fill.top, fill.count)
      for bead in 0..fill.count {
        writer.write_row([
          "{index}",
          mm(station.position),
          mm(groove.gap),
          degrees(station.left_bevel),
          degrees(station.right_bevel),
          "{layer + 1}",
          "{fill.count}",
          "{bead + 1}",
          square_mm(fill.bead_area(groove)),
          mm(fill.bottom),
          mm(below[bead].left),
          mm(below[bead].right),
          mm(fill.top),
          mm(above[bead].left),
          mm(above[bead].right),
        ])
      }
    }

    add(writer.take_text())
  }
}
