// These tests read the shapes back from the SVG, and judge them as a solver with the paper would.
import ./flat_model { Dot, Shape, direction, expect_sound_puzzle, triangles }

type Stroke { shapes: List<Shape>, fill: Text }

fn between(text: Str, opening: Str, closing: Str) -> Str {
  (_, some(rest)) = text.cut_text(opening) else return ""
  rest.cut_text(closing).0
}

fn read_dot(place: Str) -> Dot {
  [x, y] = place.split(',').map(number => number.to_int() else panic("not a number"))
    else panic("not a place")
  expect x % 52 == 0 and y % 30 == 0
  (x / 52, y / 30)
}

// Returns the paths of one class in the hexagon, with each shape's corners in the order drawn.
fn strokes(svg: Str, class: Str) -> List<Stroke> {
  paths = between(svg, `<svg id="hexagon"`, "</svg>").split('<').list()
  paths.filter(path => path.starts_with("path class=\"{class}\"")).map(path => Stroke {
    shapes: between(path, ` d="M`, `"`)
      .split('M')
      .map(shape => { shape.trim_suffix("Z").words().map(read_dot) }),
    fill: between(path, ` fill="`, `"`),
  })
}

fn shapes(svg: Str, class: Str) -> List<Shape> {
  strokes(svg, class).flat_map(stroke => stroke.shapes.map(shape => shape.sorted()))
}

fn sheets(size: Int, seed: u64) -> (Text, Text) {
  puzzle = Puzzle.from_seed(Hexagon { size }, seed)
  (puzzle_sheet(puzzle.key.hexagon, puzzle.clues, seed), key_sheet(puzzle, seed))
}

test "the printed key is the one solution of the printed puzzle" {
  size = each(1..=3)
  (puzzle, key) = sheets(size, u64(each(0..4)))
  expect shapes(key, "bold") == shapes(puzzle, "bold")
  expect_sound_puzzle(size, shapes(puzzle, "bold"), shapes(key, "diamonds"))
  expect shapes(puzzle, "diamonds").is_empty()
}

test "the puzzle draws each line between two triangles once, and a rim around them" {
  (puzzle, _) = sheets(3, 1)
  var sides = Map<Shape, Int>()
  for triangle in triangles(3) {
    for corner in triangle { sides.increment(triangle.filter(dot => dot != corner)) }
  }

  expect shapes(puzzle, "grid").sorted() == sides.filter((_, uses) => uses == 2).keys().sorted()
  expect strokes(puzzle, "rim")[0].shapes == [[(0, -6), (3, -3), (3, 3), (0, 6), (-3, 3), (-3, -3)]]
}

test "the key has one shade for each direction, and the pale one faces up" {
  (_, key) = sheets(4, u64(each(0..3)))
  var shades = Set<(Shape, Text)>()
  for stroke in strokes(key, "diamonds") {
    for corners in stroke.shapes {
      shades.add((direction(corners.sorted()), stroke.fill))

      // The corners go around the diamond, and not across it.
      expect corners[0].0 + corners[2].0 == corners[1].0 + corners[3].0
      expect corners[0].1 + corners[2].1 == corners[1].1 + corners[3].1
    }
  }

  expect shades.size == 3 and Set.of(shades.map(shade => shade.1)).size == 3
  expect shades.has(([(0, 0), (1, -1), (1, 1), (2, 0)], "#fdf0c8"))
}

test "both sheets say how to make them again" {
  (puzzle, key) = sheets(2, 77)
  expect puzzle.contains(">Size 2, seed 77<") and key.contains(">Size 2, seed 77<")
}
