// Draws pieces of the grid as SVG. An edge is 60 units long, and the hexagon's center is at (0, 0).
import markup
import ./grid { Axis, Edge, Hexagon, Point }

pub const edge_length = 60

// This is 60 * sin(60°) to within 0.1%, so every coordinate can be a whole number.
pub const column_width = 52

pub const ink = "#1d2433"

// The light comes from above. The shades also differ on a black-and-white printer.
table shade(direction: Axis) -> Str {
  :z => "#fdf0c8"
  :x => "#eda55c"
  :y => "#5f8fb8"
}

fn place(point: Point) -> Text {
  "{(point.y - point.x) * column_width},{(point.x + point.y) * edge_length / 2}"
}

fn polygon(corners: [Point]) -> Text { "M{corners.map(place).join(" ")}Z" }

fn lines(edges: [Edge]) -> Text {
  edges.map(edge => "M{place(edge.start)} {place(edge.end())}").join("")
}

// The thin lines that a solver draws over.
pub fn grid_lines(edges: [Edge]) -> Html {
  """
    <path class="grid" d="{lines(edges)}" stroke="#aab1bd" stroke-width="1.3"/>
    """
}

pub fn bold_edges(edges: [Edge]) -> Html {
  """
    <path class="bold" d="{lines(edges)}" stroke="{ink}" stroke-width="8" stroke-linecap="round"/>
    """
}

// The rim is much thinner than a bold edge, so that nobody takes it for one.
pub fn rim(hexagon: Hexagon) -> Html {
  """
    <path class="rim" d="{polygon(hexagon.corners())}" fill="none" stroke="{ink}" stroke-width="2.5"/>
    """
}

// Draws the diamonds that cover these edges, with one path for each direction.
pub fn diamonds(covered: [Edge]) -> Html {
  var paths = List<Html>()
  for direction in Axis.all {
    outlines = covered.filter(edge => edge.axis == direction).map(edge => {
      polygon([edge.start, edge.apex(:left), edge.end(), edge.apex(:right)])
    })

    if outlines.is_empty() { continue }

    paths.push("""
      <path class="diamonds" d="{outlines.join("")}" fill="{shade(direction)}"/>
      """)
  }

  """
    <g stroke="{ink}" stroke-width="1.2" stroke-linejoin="round">{paths}</g>
    """
}
