// These tests read the shapes back from the SVG, and judge them as a solver with the paper would.
import ./flat_model { Shape, direction, expect_sound_puzzle, includes, separates, triangles }
import ./move_model { Move, expect_worked_solution }
import ./samples { key_svg, puzzle_svg, steps_svg }
import ./svg_reader { Area, Mark, hexagon_marks, marks, of_class }

fn shapes(svg: Str, class: Str) -> List<Shape> {
  of_class(hexagon_marks(svg), class).flat_map(path => path.shapes())
}

test "the printed key is the one solution of the printed puzzle" {
  (size, seed) = (each(1..=6), u64(each(0..4)))
  (puzzle, key) = (puzzle_svg(size, seed), key_svg(size, seed))
  expect shapes(key, "bold") == shapes(puzzle, "bold")
  expect_sound_puzzle(size, shapes(puzzle, "bold"), shapes(key, "diamonds"))
  expect shapes(puzzle, "diamonds").is_empty()
}

test "the puzzle draws each line between two triangles once, and a rim around them" {
  puzzle = puzzle_svg(3, 1)
  var sides = Map<Shape, Int>()
  for triangle in triangles(3) {
    for corner in triangle { sides.increment(triangle.filter(dot => dot != corner)) }
  }

  expect shapes(puzzle, "grid").sorted() == sides.filter((_, uses) => uses == 2).keys().sorted()
  expect of_class(hexagon_marks(puzzle), "rim")[0].outlines()
    == [[(0, -6), (3, -3), (3, 3), (0, 6), (-3, 3), (-3, -3)]]
}

test "the key has one shade for each direction, and the pale one faces up" {
  key = key_svg(4, u64(each(0..3)))
  var shades = Set<(Shape, Text)>()
  for path in of_class(hexagon_marks(key), "diamonds") {
    for corners in path.outlines() {
      shades.add((direction(corners.sorted()), copy path.get("fill")))

      // The corners go around the diamond, and not across it.
      expect corners[0].0 + corners[2].0 == corners[1].0 + corners[3].0
      expect corners[0].1 + corners[2].1 == corners[1].1 + corners[3].1
    }
  }

  expect shades.size == 3 and Set.of(shades.map(shade => shade.1)).size == 3
  expect shades.has(([(0, 0), (1, -1), (1, 1), (2, 0)], "#fdf0c8"))
}

test "the puzzle and the key say how to make them again" {
  (puzzle, key) = (puzzle_svg(2, 77), key_svg(2, 77))
  expect puzzle.contains(">Size 2, seed 77<") and key.contains(">Size 2, seed 77<")
}

fn lines_of_text(svg: Str) -> List<Text> {
  texts = marks(svg).filter(mark => mark.element == "text")
  texts.sorted_by(text => (text.area().bottom, text.area().left)).map(text => text.words)
}

test "the puzzle states the rules that the solver went by, and the key explains its shades" {
  (puzzle, key) = (puzzle_svg(4, 7), key_svg(4, 7))
  expect lines_of_text(puzzle) == [
    "Diamonds That Become Cubes",
    "Tile the hexagon with diamonds, each made of two small triangles.",
    "Every bold edge must separate two diamonds of different directions.",
    "There is only one way. Try it flat, or imagine cubes stacked in a corner.",
    "Yes: two directions",
    "No: one direction",
    "No: the edge is covered",
    "Size 4, seed 7",
  ]

  expect lines_of_text(key) == [
    "Diamonds That Become Cubes: Key",
    "Shade each direction differently, and a stack of cubes appears.",
    "The pale diamonds face up. Every bold edge is a fold between two faces.",
    "Size 4, seed 7",
  ]
}

// Returns what an example's caption should say, going by the flat rules.
fn verdict(diamonds: [Shape], bold: Shape) -> Text {
  // Each diamond is two triangles, none overlap, and they fill both sides of the bold edge.
  halves = diamonds.flat_map(diamond => triangles(3).filter(half => includes(diamond, half)))
  expect Set.of(halves).size == 2 * diamonds.size and halves.size == 2 * diamonds.size
  expect halves.count(half => includes(half, bold)) == 2

  if separates(diamonds, bold) { return "Yes: two directions" }
  if diamonds.size == 1 { "No: the edge is covered" } else { "No: one direction" }
}

test "each small example shows what the caption under it says" {
  page = marks(puzzle_svg(4, 7))
  drawn = page.filter(mark => mark.element == "path" and not mark.is_in_hexagon())
  captions = page.filter(mark => mark.words.starts_with("Yes") or mark.words.starts_with("No"))
  expect captions.size == 3

  var captioned = 0
  for caption in captions {
    Area { left, top, right, .. } = caption.area()
    above = drawn.filter(path => left < path.area().center_x() < right and path.area().bottom < top)
    captioned += above.size

    // They're all drawn on one grid, with the bold edge on top.
    [.., bold] = above else panic("a caption has no picture")
    place = (bold.setting.x, bold.setting.y, bold.setting.scale)
    expect above.all(path => (path.setting.x, path.setting.y, path.setting.scale) == place)
    expect bold.get("class") == "bold" and bold.shapes().size == 1
    diamonds = above[..above.size - 1].flat_map(path => path.shapes())
    expect caption.words == verdict(diamonds, bold.shapes()[0])
  }

  expect captioned == drawn.size
}

test "a puzzle's file is the blank sheet, but for its bold edges and its seed" (seed: u64) {
  hexagon = Hexagon { size: each(1, 4) }
  svg = puzzle_sheet(hexagon, Puzzle.from_seed(hexagon, seed).clues, seed)
  [grid, rim, bold] = hexagon_marks(svg) else panic("not three paths")
  expect [grid.get("class"), rim.get("class"), bold.get("class")] == ["grid", "rim", "bold"]

  // The examples can have a path with the same corners, so this erases only the last.
  (before, some(drawing)) = svg.cut_text(`<svg id="hexagon"`) else panic("no hexagon")
  erased = before.replace("seed {seed}<", "seed 0<")
    + `<svg id="hexagon"`
    + drawing.replace("d=\"{bold.get("d")}\"", `d=""`)
  expect erased == puzzle_sheet(hexagon, Set(), 0)
}

test "bold edges are written as the grid writes them, and in its order" (seed: u64) {
  (puzzle, key) = (puzzle_svg(4, seed), key_svg(4, seed))
  bold = shapes(puzzle, "bold")
  as_in_grid =
    of_class(hexagon_marks(puzzle), "grid")[0].outlines().filter(line => bold.has(line.sorted()))
  expect of_class(hexagon_marks(puzzle), "bold")[0].outlines() == as_in_grid
  expect of_class(hexagon_marks(key), "bold")[0].outlines() == as_in_grid
}

// Returns the one shape that a mark is in.
fn shape_around(mark: Mark, outlines: [Shape]) -> Shape {
  [around] = outlines.filter(corners => mark.depth_in(corners) > 0.0) else panic("not one shape")
  around.sorted()
}

// Reads the moves from where the numbers, the rings and the dots are.
fn moves_shown(svg: Str, size: Int) -> List<Move> {
  drawing = hexagon_marks(svg)
  diamonds = of_class(drawing, "diamonds").flat_map(path => path.outlines())
  circles = drawing.filter(mark => mark.element == "circle")
  rings =
    circles.filter(mark => mark.get("fill") == "none").map(ring => shape_around(ring, diamonds))
  dots = circles
    .filter(mark => mark.get("fill") != "none")
    .map(dot => shape_around(dot, triangles(size)))

  var moves = List<Move>()
  for at, number in drawing.filter(mark => mark.element == "text") {
    expect number.words == "{at + 1}"
    diamond = shape_around(number, diamonds)
    tried = dots.first_where(triangle => includes(diamond, triangle))
    expect rings.has(diamond) == (tried is not none)
    moves.push(Move { diamond, tried })
  }

  expect circles.size == 2 * moves.count(move => move.tried is not none)
  moves
}

test "each printed number follows from the printed bold edges, by the move that's shown" {
  set_time_limit(120s)
  (size, seed) = each((1, 0), (2, 112), (3, 1), (4, 7), (4, 20), (5, 21), (7, 972), (8, 117))
  svg = steps_svg(size, u64(seed))
  expect_worked_solution(size, shapes(svg, "bold"), moves_shown(svg, size))

  // Without its numbers, the drawing is the key's.
  key = key_svg(size, u64(seed))
  for class in ["diamonds", "rim", "bold"] {
    expect of_class(hexagon_marks(svg), class) == of_class(hexagon_marks(key), class)
  }
}

test "the first ring comes after the forced moves, and an expert puzzle's numbers stop early" {
  (size, seed, last, first_ringed) =
    each((4, 7, 48, none), (4, 20, 48, some(25)), (7, 972, 87, some(74)))
  moves = moves_shown(steps_svg(size, u64(seed)), size)
  expect moves.size == last
  expect moves.find_where(move => move.tried is not none).map(at => at + 1) == first_ringed
}

test "the steps name the level, explain both moves, and say if the numbers stop" {
  enough = "The two moves below are all that you need."
  (size, seed, level, ending) = each(
    (4, 7, "easy", enough),
    (4, 20, "medium", enough),
    (5, 21, "hard", enough),
    (7, 972, "expert", "The numbers stop before the end, because neither move is left."),
  )
  expect lines_of_text(steps_svg(size, u64(seed))).filter(line => line.to_int() is none) == [
    "Diamonds That Become Cubes: Steps",
    "Level: {level}. Start at 1, and place the diamonds in order.",
    "Each one follows from the bold edges and the diamonds before it.",
    ending,
    "A diamond fits if both of its triangles are empty, it covers no bold edge,",
    "and it does not meet a diamond of the same direction across a bold edge.",
    "A plain number is a forced move: no other diamond fits on one of its triangles.",
    "A ringed number is a trial: try each diamond that fits on the triangle with the dot,",
    "and go on with forced moves. All but one lead to an empty triangle where none fits.",
    "Rub out your tries, and place just that one diamond.",
    "Size {size}, seed {seed}",
  ]
}

fn all_sheets(puzzle: Puzzle, shades: Shades) -> List<Text> {
  [
    puzzle_sheet(puzzle.key.hexagon, puzzle.clues, 0, none, shades),
    key_sheet(puzzle, 0, none, shades),
    steps_sheet(puzzle, 0, none, shades),
  ]
}

test "each diamond has the color of its face on the single cube" (shades: Shades) {
  // The cube's near corner is at (0, 0), and y runs down the page.
  colors = Map.of_pairs([
    (direction([(-1, -1), (0, -2), (0, 0), (1, -1)]), "#{shades.top.rgb.hex(6)}"),
    (direction([(-1, -1), (-1, 1), (0, 0), (0, 2)]), "#{shades.left.rgb.hex(6)}"),
    (direction([(0, 0), (0, 2), (1, -1), (1, 1)]), "#{shades.right.rgb.hex(6)}"),
  ])

  size = each(1, 3)
  var counts = List<Int>()
  for svg in all_sheets(Puzzle.from_seed(Hexagon { size }, 1), shades) {
    faces = of_class(marks(svg), "diamonds")
    for path in faces {
      expect path.shapes().all(shape => colors[direction(shape)] == path.get("fill"))
    }

    counts.push(faces.sum(path => path.shapes().size))
  }

  expect counts == [5, 3 * size * size, 3 * size * size]
}

test "the key only calls the tops pale in the usual shades" {
  (colors, word) = each(
    ("#FDF0C8,eda55c,5f8fb8", "pale"),
    ("fdf0c8,eda55c,5f8fb9", "wide"),
    ("fff9c4,8fd694,e06666", "wide"),
    ("f4f4f4,a9c4f5,c070c0", "wide"),
    ("5f8fb8,eda55c,fdf0c8", "wide"),
    ("eda55c,fdf0c8,5f8fb8", "wide"),
    ("ffffff,ff0000,ffff00", "wide"),
    ("ff0000,008000,0000ff", "wide"),
  )
  expect_tops_called(word, Shades.read(colors) else panic("not shades"))
}

fn expect_tops_called(word: Str, shades: Shades) {
  key = key_sheet(Puzzle.from_seed(Hexagon { size: 1 }, 0), 0, none, shades)
  expect lines_of_text(key)[2]
    == "The {word} diamonds face up. Every bold edge is a fold between two faces."

  // The top is the only one that's wider than it's tall.
  wide = of_class(hexagon_marks(key), "diamonds")
    .filter(path => path.area().width() > path.area().height())
  expect wide.map(path => copy path.get("fill")) == ["{shades.top}"]
}

test "whichever faces have chosen shades, the key calls the tops wide" (chosen: Shades) {
  Shades { top, left, right } = usual_shades
  shades = Shades {
    top: each(chosen.top, top, left, right),
    left: each(chosen.left, top, left, right),
    right: each(chosen.right, top, left, right),
  }

  expect_tops_called(if "{shades}" == "#fdf0c8,#eda55c,#5f8fb8" { "pale" } else { "wide" }, shades)
}
