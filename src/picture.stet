// Draws pieces of the grid as SVG. An edge is 60 units long, and the hexagon's center is at (0, 0).
import markup
import ./grid { Axis, Edge, Hexagon, Point }
import ./shades { Shades, ink }
import ./walkthrough { Step }

pub const edge_length = 60

// This is 60 * sin(60°) to within 0.1%, so every coordinate can be a whole number.
pub const column_width = 52

pub const fonts = "Helvetica, Arial, sans-serif"

// How thick each kind of line is, in tenths of a unit.
pub type Pens { outline: Int, grid: Int, rim: Int, pub readonly bold: Int }
  // A bold edge stands out from every other line, and doesn't hide the triangles beside it.
  claim 3 * max(@outline, max(@grid, @rim)) <= @bold <= 10 * edge_length / 5

pub const usual_pens = Pens { outline: 12, grid: 13, rim: 25, bold: 80 }

// Thickens each pen that's thinner than this. Bold edges grow to 3.5 times as much, so above 34
// they'd be too thick for their length.
pub fn Pens.at_least(self, thinnest: Int) -> Pens {
  proved require 0 <= thinnest <= 34

  Pens {
    outline: max(@outline, thinnest),
    grid: max(@grid, thinnest),
    rim: max(@rim, thinnest),
    bold: max(@bold, thinnest * 7 / 2),
  }
}

fn units(tenths: Int) -> F64 { F64(tenths) / 10.0 }

fn across(point: Point) -> Int { (point.y - point.x) * column_width }

fn down(point: Point) -> Int { (point.x + point.y) * edge_length / 2 }

fn place(point: Point) -> Text { "{across(point)},{down(point)}" }

fn polygon(corners: [Point]) -> Text { "M{corners.map(place).join(" ")}Z" }

fn lines(edges: [Edge]) -> Text {
  edges.map(edge => "M{place(edge.start)} {place(edge.end())}").join("")
}

// The thin lines that a solver draws over.
pub fn grid_lines(edges: [Edge], pens: Pens) -> Html {
  """
    <path class="grid" d="{lines(edges)}" stroke="#aab1bd" stroke-width="{units(pens.grid)}"/>
    """
}

pub fn bold_edges(edges: [Edge], pens: Pens) -> Html {
  """
    <path class="bold" d="{lines(edges)}" stroke="{ink}" stroke-width="{units(pens.bold)}" stroke-linecap="round"/>
    """
}

// The rim is much thinner than a bold edge, so that nobody takes it for one.
pub fn rim(hexagon: Hexagon, pens: Pens) -> Html {
  """
    <path class="rim" d="{polygon(hexagon.corners())}" fill="none" stroke="{ink}" stroke-width="{units(pens.rim)}"/>
    """
}

// Draws the diamonds that cover these edges, with one path for each direction.
pub fn diamonds(covered: [Edge], pens: Pens, shades: Shades) -> Html {
  var paths = List<Html>()
  for direction in Axis.all {
    outlines = covered.filter(edge => edge.axis == direction).map(edge => {
      polygon([edge.start, edge.apex(:left), edge.end(), edge.apex(:right)])
    })

    if outlines.is_empty() { continue }

    paths.push("""
      <path class="diamonds" d="{outlines.join("")}" fill="{shades.for_direction(direction)}"/>
      """)
  }

  """
    <g stroke="{ink}" stroke-width="{units(pens.outline)}" stroke-linejoin="round">{paths}</g>
    """
}

// Numbers the diamonds from 1, in black, or in white on a dark shade.
//
// At size 8, this type is just larger than the foot's. Three digits of it fit in the ring, and that
// fits between bold edges, with little to spare.
pub fn numbers(steps: [Step], shades: Shades) -> Html {
  var marks = List<Html>()
  for at, step in steps {
    if shades.for_direction(step.diamond.axis).needs_white_numbers() {
      marks.push("""
        <g fill="white">{step_marks(at + 1, step, "white")}</g>
        """)
    } else {
      marks.append(step_marks(at + 1, step, "black"))
    }
  }

  """
    <g font-family="{fonts}" font-size="18.3" text-anchor="middle" fill="black">{marks}</g>
    """
}

// A trial's number has a ring, and its triangle has a dot beyond that. The number and the dot
// inherit their fill.
fn step_marks(number: Int, step: Step, ring_color: Str) -> List<Html> {
  half_digit_height = 66  // This is in tenths of a unit, as are the places.
  (start, end) = (step.diamond.start, step.diamond.end())
  (x, y) = (5 * (across(start) + across(end)), 5 * (down(start) + down(end)))
  digits: Html = """
    <text x="{units(x)}" y="{units(y + half_digit_height)}">{number}</text>
    """

  // The dot is three fifths of the way from the center to the triangle's far corner.
  tip = step.diamond.apex(step.tried else return [digits])
  (dot_x, dot_y) = (2 * x / 5 + 6 * across(tip), 2 * y / 5 + 6 * down(tip))
  ring: Html = """
    <circle class="ring" cx="{units(x)}" cy="{units(y)}" r="19.6" fill="none" stroke="{ring_color}" stroke-width="1.4"/>
    """
  dot: Html = """
    <circle class="dot" cx="{units(dot_x)}" cy="{units(dot_y)}" r="4"/>
    """

  [digits, ring, dot]
}
