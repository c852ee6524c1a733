// A plain solver that works flat, from the spec's words alone. It knows nothing about cubes, and
// calls none of the program's code.
import random

// A place on the paper: its column to the right of the center, and how many half edges below it.
pub type Dot = (Int, Int)

// A line, a triangle or a diamond, as its corners in sorted order.
pub type Shape = List<Dot>

fn is_in_hexagon(size: Int, dot: Dot) -> Bool {
  (column, row) = dot
  (column + row) % 2 == 0 and column.abs() <= size and column.abs() + row.abs() <= 2 * size
}

pub fn triangles(size: Int) -> List<Shape> {
  var found = List<Shape>()
  for column in -size..=size {
    for row in -2 * size..=2 * size {
      for tip in [column - 1, column + 1] {
        corners = [(column, row), (column, row + 2), (tip, row + 1)].sorted()
        if corners.all(dot => is_in_hexagon(size, dot)) { found.push(corners) }
      }
    }
  }

  found
}

pub fn includes(shape: Shape, part: Shape) -> Bool { part.all(dot => shape.has(dot)) }

// Two diamonds have the same direction if one can slide onto the other.
pub fn direction(diamond: Shape) -> Shape {
  diamond.map(dot => (dot.0 - diamond[0].0, dot.1 - diamond[0].1))
}

// A diamond that covers a bold edge would be the only one to touch both of its ends, so for a whole
// tiling, this also says that no diamond does.
pub fn separates(diamonds: [Shape], bold: Shape) -> Bool {
  diamonds.filter(diamond => includes(diamond, bold)) is [one, other]
    and direction(one) != direction(other)
}

// A place where a diamond could go. `halves` are the positions of its two triangles in the list of
// them all, and `beside` has those of the bold edges along its sides.
pub data Spot { shape: Shape, direction: Shape, halves: List<Int>, beside: List<Int> }

// Returns each pair of triangles that share a side which isn't bold.
pub fn spots(all: [Shape], clues: [Shape]) -> List<Spot> {
  var first_with = Map<Shape, Int>(), found = List<Spot>()
  for at, triangle in all {
    for tip in triangle {
      side = triangle.filter(dot => dot != tip)
      other = first_with.get_or_insert(side, at)
      if other == at or clues.has(side) { continue }

      shape = (all[other] + [tip]).sorted()
      beside = positions(clues.size).filter(clue => includes(shape, clues[clue]))
      found.push(Spot { shape, direction: direction(shape), halves: [other, at], beside })
    }
  }

  found
}

pub fn positions(count: Int) -> List<Int> { List.filled_by(count, at => at) }

// Two diamonds clash if they overlap, or have the same direction on both sides of a bold edge.
pub fn clash(one: Spot, other: Spot) -> Bool {
  one.halves.any(half => other.halves.has(half))
    or one.beside.any(clue => other.beside.has(clue)) and one.direction == other.direction
}

type Search {
  triangles: Int,
  spots: List<Spot>,
  most: Int,
  laid: List<Int> = [],
  found: List<List<Shape>> = [],
}

// Returns the tilings that fit the clues, each in sorted order. It stops when it has found `most`.
pub fn solutions(size: Int, clues: [Shape], most: Int) -> List<List<Shape>> {
  all = triangles(size)
  var search = Search { triangles: all.size, spots: spots(all, clues), most }
  search.lay(positions(all.size), positions(search.spots.size))
  search.found.filter(tiling => clues.all(bold => separates(tiling, bold)))
}

// Tries each way to cover one bare triangle. Like a person with a pencil, it takes the one that has
// the fewest ways left.
fn Search.lay(edit self, bare: [Int], open: [Int]) {
  var ways = List.filled(@triangles, 0)
  for spot in open {
    for half in @spots[spot].halves { ways[half] += 1 }
  }

  tightest = bare.min_by(triangle => ways[triangle]) else {
    @found.push(@laid.map(spot => @spots[spot].shape).sorted())
    return
  }

  for spot in open.filter(spot => @spots[spot].halves.has(tightest)) {
    if @found.size == @most { return }

    still_bare = bare.filter(triangle => not @spots[spot].halves.has(triangle))
    still_open = open.filter(other => not clash(@spots[spot], @spots[other]))
    @laid.push(spot)
    @lay(still_bare, still_open)
    _ = @laid.pop()
  }
}

// Checks that the key is the only tiling that fits the clues, and that none of them is spare.
pub fn expect_sound_puzzle(size: Int, clues: [Shape], key: [Shape]) {
  expect solutions(size, clues, 2) == [key.sorted()]
  for removed in clues {
    expect solutions(size, clues.filter(bold => bold != removed), 2).size == 2
  }
}

test "with no clues, the model finds as many tilings as MacMahon's formula gives" {
  (size, tilings) = each((1, 2), (2, 20), (3, 980))
  expect solutions(size, [], 1000).size == tilings
}

test "the model refuses a bold edge on the rim, or one between diamonds of one direction" {
  expect solutions(1, [[(0, -2), (1, -1)]], 2).is_empty()

  // Of the 20 stacks, this edge of the floor is in view in 14, but it's a fold in only 8.
  expect solutions(2, [[(0, 2), (1, 3)]], 20).size == 8
}

test "the model finds just those tilings that keep the rule at every bold edge" (seed: u64) {
  sides = triangles(2).flat_map(triangle => triangle.map(tip => triangle.filter(dot => dot != tip)))
  var rng = random.new(seed)
  clues = rng.sample(sides, each(1..=3))
  fitting = solutions(2, [], 20).filter(tiling => clues.all(bold => separates(tiling, bold)))
  expect solutions(2, clues, 20).sorted() == fitting.sorted()
}
