// Puts the views of a plan together on one SVG page.
import ./plan { Plan }
import ./plan_view
import ./report
import ./section_view
import ./svg { Panel, margin }

pub fn draw(plan: Plan, all_sections: Bool) -> Text {
  title = "Groove fill bead layout"
  heading = Panel {
    shapes: [
      svg.label("title", margin, 40.0, title),
      svg.label("note", margin, 62.0, report.describe_joint(plan.seam)),
      svg.label("note", margin, 79.0, report.describe_process(plan.process)),
    ],
    height: 95.0,
  }

  stations: List<Size> = if all_sections {
    List.filled_by(plan.seam.stations.size, index => index)
  } else {
    section_view.key_stations(plan)
  }

  svg.page(title, [heading, plan_view.draw(plan), section_view.draw(plan, stations)])
}
