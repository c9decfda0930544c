// Puts the views of a plan together on one SVG page.
import ./plan { Plan }
import ./plan_view
import ./report
import ./section_view
import ./svg { Panel, margin }

pub fn draw(plan: Plan, all_sections: Bool) -> Text {
  title = "Groove fill bead layout"
  var heading = Panel { shapes: [svg.label("title", margin, 40.0, title)], height: 61.0 }
  for line in report.heading(plan) {
    heading.shapes.push(svg.label("note", margin, heading.height + 1.0, line))
    heading.height += 17.0
  }

  stations: List<Size> = if all_sections {
    List.filled_by(plan.seam.stations.size, index => index)
  } else {
    section_view.key_stations(plan)
  }

  svg.page(title, [heading, plan_view.draw(plan), section_view.draw(plan, stations)])
}
