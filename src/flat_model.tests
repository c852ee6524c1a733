// A slow solver that works flat, from the spec's words alone. It knows nothing about cubes, and
// calls none of the program's code.

// A place on the paper: its column to the right of the center, and how many half edges below it.
pub type Dot = (Int, Int)

// A line, a triangle or a diamond, as its corners in sorted order.
pub type Shape = List<Dot>

fn is_in_hexagon(size: Int, dot: Dot) -> Bool {
  (column, row) = dot
  (column + row) % 2 == 0 and column.abs() <= size and column.abs() + row.abs() <= 2 * size
}

pub fn triangles(size: Int) -> List<Shape> {
  var found = List<Shape>()
  for column in -size..=size {
    for row in -2 * size..=2 * size {
      for tip in [column - 1, column + 1] {
        corners = [(column, row), (column, row + 2), (tip, row + 1)].sorted()
        if corners.all(dot => is_in_hexagon(size, dot)) { found.push(corners) }
      }
    }
  }

  found
}

pub fn includes(shape: Shape, part: Shape) -> Bool { part.all(dot => shape.has(dot)) }

// Two diamonds have the same direction if one can slide onto the other.
pub fn direction(diamond: Shape) -> Shape {
  diamond.map(dot => (dot.0 - diamond[0].0, dot.1 - diamond[0].1))
}

// A diamond that covers a bold edge would be the only one to touch both of its ends, so for a whole
// tiling, this also says that no diamond does.
pub fn separates(diamonds: [Shape], bold: Shape) -> Bool {
  diamonds.filter(diamond => includes(diamond, bold)) is [one, other]
    and direction(one) != direction(other)
}

// Returns the tilings that fit the clues, each in sorted order. It stops when it has found `most`.
pub fn solutions(size: Int, clues: [Shape], most: Int) -> List<List<Shape>> {
  var laid = List<Shape>(), found = List<List<Shape>>()
  lay(triangles(size), clues, most, edit laid, edit found)
  found
}

fn lay(
  bare: [Shape],
  clues: [Shape],
  most: Int,
  edit laid: List<Shape>,
  edit found: List<List<Shape>>,
) {
  first = bare.first() else {
    if clues.all(bold => separates(laid, bold)) { found.push(laid.sorted()) }
    return
  }

  for second in bare[1..] {
    if first.count(dot => second.has(dot)) != 2 { continue }
    if found.size == most { return }
    if clues.has(first.filter(dot => second.has(dot))) { continue }

    diamond = (first + second.filter(dot => not first.has(dot))).sorted()
    clashes = clues.any(
      bold => includes(diamond, bold)
        and laid.any(other => includes(other, bold) and direction(other) == direction(diamond))
    )
    if clashes { continue }

    laid.push(diamond)
    lay(bare[1..].filter(triangle => triangle != second), clues, most, edit laid, edit found)
    _ = laid.pop()
  }
}

// Checks that the key is the only tiling that fits the clues, and that none of them is spare.
pub fn expect_sound_puzzle(size: Int, clues: [Shape], key: [Shape]) {
  expect solutions(size, clues, 2) == [key.sorted()]
  for removed in clues {
    expect solutions(size, clues.filter(bold => bold != removed), 2).size == 2
  }
}

test "with no clues, the model finds as many tilings as MacMahon's formula gives" {
  (size, tilings) = each((1, 2), (2, 20), (3, 980))
  expect solutions(size, [], 1000).size == tilings
}

test "the model refuses a bold edge on the rim, or one between diamonds of one direction" {
  expect solutions(1, [[(0, -2), (1, -1)]], 2).is_empty()

  // Of the 20 stacks, this edge of the floor is in view in 14, but it's a fold in only 8.
  expect solutions(2, [[(0, 2), (1, 3)]], 20).size == 8
}
