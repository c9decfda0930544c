// The few SVG shapes that the drawings are made of. They're styled by their class, in style.html.
import markup

pub const page_width = 1_200.0
pub const margin = 30.0

// A part of the page that's as wide as the page, drawn with its top at 0.
pub data Panel { shapes: List<Html>, height: F64 }

pub type Point = (F64, F64)

pub fn number(value: F64) -> Text { value.to_fixed(2).without_trailing_zeros() }

fn point_list(points: [Point]) -> Text {
  points.map(((x, y)) => "{number(x)},{number(y)}").join(" ")
}

pub fn polygon(class: Str, points: [Point]) -> Html {
  "<polygon class='{class}' points='{point_list(points)}'/>\n"
}

pub fn line(class: Str, points: [Point]) -> Html {
  "<polyline class='{class}' points='{point_list(points)}'/>\n"
}

pub fn box(class: Str, x: F64, y: F64, width: F64, height: F64) -> Html {
  polygon(class, [(x, y), (x + width, y), (x + width, y + height), (x, y + height)])
}

pub fn label(class: Str, x: F64, y: F64, words: Str) -> Html {
  "<text class='{class}' x='{number(x)}' y='{number(y)}'>{words}</text>\n"
}

// Groups shapes under a title, which a viewer shows when the pointer rests on them.
pub fn titled(title: Str, shapes: List<Html>) -> Html {
  "<g><title>{title}</title>\n{shapes}</g>\n"
}

const style: Html = embed "style.html"

// Returns an SVG file with the panels one below another.
pub fn page(title: Str, panels: [Panel]) -> Text {
  var groups = List<Html>(), top = 0.0
  for panel in panels {
    groups.push("<g transform='translate(0 {number(top)})'>\n{panel.shapes}</g>\n")
    top += panel.height
  }

  (width, height) = (number(page_width), number(top))
  document: Html = """
    <svg xmlns="http://www.w3.org/2000/svg" width="{width}" height="{height}" viewBox="0 0 {width} {height}">
    <title>{title}</title>
    {style}{box("paper", 0.0, 0.0, page_width, top)}{groups}</svg>

    """
  document.xml()
}

expect line("edge", [(0.0, 1.5), (2.004, -3.0)]).text().contains("0,1.5 2,-3")
