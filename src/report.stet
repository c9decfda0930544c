// The text that the tool prints.
import unicode
import ./seam { Seam, Station }
import ./units { degrees, mm, short_degrees, short_mm }

pub fn describe_joint(seam: Seam) -> Text {
  joint = seam.joint
  "Seam {seam.seed}: {short_mm(joint.length)} mm long in {short_mm(joint.thickness)} mm plate, "
    + "root face {short_mm(joint.root_face)} mm, "
    + "gap {short_mm(joint.gap)} ± {short_mm(joint.gap_wander)} mm, "
    + "bevels {short_degrees(joint.bevel)} ± {short_degrees(joint.bevel_wander)}°"
}

// Lays out rows of numbers, which all have as many cells as the first.
fn number_table(rows: [List<Text>]) -> Text {
  unicode.format_table(rows, List.filled(rows[0].size, unicode.Align.right))
}

fn station_table(stations: [Station]) -> Text {
  var rows: List<List<Text>> = [["station", "at mm", "gap mm", "left °", "right °"]]
  for index, station in stations {
    rows.push([
      "{index}",
      mm(station.position),
      mm(station.groove.gap),
      degrees(station.left_bevel),
      degrees(station.right_bevel),
    ])
  }

  number_table(rows)
}

pub fn text(seam: Seam) -> Text { "{describe_joint(seam)}\n\n{station_table(seam.stations)}" }
