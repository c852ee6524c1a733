// Lays out the three pages. Each is 180 by 240 mm, which fits both A4 and Letter paper.
import markup
import ./grid { Edge, Hexagon, Point }
import ./picture { Pens, column_width, edge_length, fonts, usual_pens }
import ./puzzle { Puzzle }
import ./shades { BoldWidth, Shades, ink, usual_shades }
import ./walkthrough { Level, Walkthrough, max_solved_size }

part proofs/sheet

// The room around the hexagon, in the drawing's units. It holds half of the thickest bold edge.
const margin = 6

// The hexagon and its margin are this tall on the page, which has four units to a millimeter.
const window_height = 640

// This isn't given the key, so it can't give it away.
pub fn puzzle_sheet(
  hexagon: Hexagon,
  clues: Set<Edge>,
  seed: u64,
  foot_level: Level? = none,
  shades: Shades = usual_shades,
) -> Text {
  pens = pens_for(hexagon)
  grid = picture.grid_lines(hexagon.inner_edges(), pens)
  drawing = [grid, picture.rim(hexagon, pens), bold_edges(hexagon, clues, pens)]
  page("Diamonds That Become Cubes", hexagon, seed, foot_level, drawing, """
    <text x="360" y="88">Tile the hexagon with diamonds, each made of two small triangles.</text>
    <text x="360" y="110">Every bold edge must separate two diamonds of different directions.</text>
    <text x="360" y="132">There is only one way. Try it flat, or imagine cubes stacked in a corner.</text>
    {examples(shades)}
    """)
}

// The file doesn't show in what order the bold edges were chosen. Equal Sets can differ in that.
pub proof fn order_of_clues_is_hidden(
  hexagon: Hexagon,
  one: Set<Edge>,
  other: Set<Edge>,
  seed: u64,
  foot_level: Level?,
  shades: Shades,
) {
  require one == other
  claim if puzzle_sheet(hexagon, one, seed, foot_level, shades) returns first {
    if puzzle_sheet(hexagon, other, seed, foot_level, shades) returns second { first == second }
  }

  same_edges_are_picked(hexagon.inner_edges(), one, other)
}

pub fn key_sheet(
  puzzle: Puzzle,
  seed: u64,
  foot_level: Level? = none,
  shades: Shades = usual_shades,
) -> Text {
  hexagon = puzzle.key.hexagon
  pens = pens_for(hexagon)
  faces = picture.diamonds(puzzle.key.diamonds.keys(), pens, shades)
  drawing = [faces, picture.rim(hexagon, pens), bold_edges(hexagon, puzzle.clues, pens)]
  tops = if shades == usual_shades { "pale" } else { "wide" }
  page("Diamonds That Become Cubes: Key", hexagon, seed, foot_level, drawing, """
    <text x="360" y="88">Shade each direction differently, and a stack of cubes appears.</text>
    <text x="360" y="110">The {tops} diamonds face up. Every bold edge is a fold between two faces.</text>
    """)
}

// This is the key again, with its diamonds numbered in the order of solving.
pub fn steps_sheet(
  puzzle: Puzzle,
  seed: u64,
  foot_level: Level? = none,
  shades: Shades = usual_shades,
) -> Text {
  require puzzle.key.hexagon.size <= max_solved_size  // Any larger, and the numbers are too small.

  hexagon = puzzle.key.hexagon
  walkthrough = Walkthrough.of(puzzle)
  pens = pens_for(hexagon)
  drawing = [
    picture.diamonds(puzzle.key.diamonds.keys(), pens, shades),
    picture.numbers(walkthrough.steps, shades),
    picture.rim(hexagon, pens),
    bold_edges(hexagon, puzzle.clues, pens),
  ]

  ending = if walkthrough.level is :expert {
    "The numbers stop before the end, because neither move is left."
  } else {
    "The two moves below are all that you need."
  }

  page("Diamonds That Become Cubes: Steps", hexagon, seed, foot_level, drawing, """
    <text x="360" y="88">Level: {walkthrough.level}. Start at 1, and place the diamonds in order.</text>
    <text x="360" y="110">Each one follows from the bold edges and the diamonds before it.</text>
    <text x="360" y="132">{ending}</text>
    <g font-size="14">
    <text x="360" y="814">A diamond fits if both of its triangles are empty, it covers no bold edge,</text>
    <text x="360" y="832">and it does not meet a diamond of the same direction across a bold edge.</text>
    <text x="360" y="856">A plain number is a forced move: no other diamond fits on one of its triangles.</text>
    <text x="360" y="880">A ringed number is a trial: try each diamond that fits on the triangle with the dot,</text>
    <text x="360" y="898">and go on with forced moves. All but one lead to an empty triangle where none fits.</text>
    <text x="360" y="916">Rub out your tries, and place just that one diamond.</text>
    </g>
    """)
}

// This is in the drawing's units, and is scaled to `window_height` on the page.
fn drawing_height(hexagon: Hexagon) -> Int { 2 * (hexagon.size * edge_length + margin) }

// Lines shrink with the drawing, but none may come out thinner than 0.15 mm, or it wouldn't print.
fn pens_for(hexagon: Hexagon) -> Pens {
  thinnest_on_page = 6  // This is 0.15 mm, in tenths of the page's unit.
  usual_pens.at_least((thinnest_on_page * drawing_height(hexagon)).ceil_div(window_height))
}

// Says how the hexagon's bold edges come out on the page. Those in the examples are always thick.
pub fn bold_width(hexagon: Hexagon) -> BoldWidth {
  millimeter = 40  // This is in tenths of the page's unit.
  on_page = pens_for(hexagon).bold * window_height / drawing_height(hexagon)
  if on_page < millimeter { :thin } else { :thick }
}

// They're drawn in the grid's order, so that the file doesn't show how they were chosen.
fn bold_edges(hexagon: Hexagon, clues: Set<Edge>, pens: Pens) -> Html {
  picture.bold_edges(hexagon.inner_edges().filter(edge => clues.has(edge)), pens)
}

// The drawing is scaled to fill the middle of the page, whatever the hexagon's size. The foot only
// has a level if one was asked for.
fn page(
  title: Str,
  hexagon: Hexagon,
  seed: u64,
  foot_level: Level?,
  drawing: [Html],
  captions: Html,
) -> Text {
  half_width = hexagon.size * column_width + margin
  half_height = hexagon.size * edge_length + margin
  view = "{-half_width} {-half_height} {2 * half_width} {2 * half_height}"
  level_note = if foot_level is some(asked) { ", {asked}" } else { "" }
  svg: Html = """
    <svg xmlns="http://www.w3.org/2000/svg" width="180mm" height="240mm" viewBox="0 0 720 960">
    <title>{title}</title>
    <rect width="720" height="960" fill="white"/>
    <g font-family="{fonts}" font-size="16" text-anchor="middle" fill="{ink}">
    <text x="360" y="52" font-size="30" font-weight="bold">{title}</text>
    {captions}
    <text x="360" y="946" font-size="12">Size {hexagon.size}, seed {seed}{level_note}</text>
    </g>
    <svg id="hexagon" x="20" y="152" width="680" height="{window_height}" viewBox="{view}">{drawing}</svg>
    </svg>
    """

  svg.xml() + "\n"
}

// Shows one right way and both wrong ways to lay diamonds at an upright bold edge.
fn examples(shades: Shades) -> Html {
  bold = Edge { start: Point { x: 0, y: 0 }, axis: :z }
  on_left = bold.triangle(:left).edge(:x)
  on_right = bold.triangle(:right)
  different = example(140, bold, [on_left, on_right.edge(:y)], "Yes: two directions", shades)
  same = example(360, bold, [on_left, on_right.edge(:x)], "No: one direction", shades)
  covered = example(580, bold, [bold], "No: the edge is covered", shades)
  "{different}{same}{covered}"
}

fn example(center: Int, bold: Edge, diamonds: [Edge], caption: Str, shades: Shades) -> Html {
  drawing = [picture.diamonds(diamonds, usual_pens, shades), picture.bold_edges([bold], usual_pens)]
  """
    <g transform="translate({center} 868) scale(0.6)">{drawing}</g>
    <text x="{center}" y="908" font-size="14">{caption}</text>
    """
}
