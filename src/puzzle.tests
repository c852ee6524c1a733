import ./flat_model { Shape, expect_sound_puzzle }
import ./grid { Point }

fn on_paper(points: [Point]) -> Shape { points.map(p => (p.y - p.x, p.x + p.y)).sorted() }

fn expect_sound(puzzle: Puzzle) {
  clues = puzzle.clues.map(edge => on_paper([edge.start, edge.end()]))
  key = puzzle.key.diamonds.map(edge => {
    on_paper([edge.start, edge.end(), edge.apex(:left), edge.apex(:right)])
  })

  expect_sound_puzzle(puzzle.key.hexagon.size, clues, key)
}

test "a puzzle has one solution and no spare clue" {
  expect_sound(Puzzle.from_seed(Hexagon { size: each(1..=3) }, u64(each(0..12))))
}

test "so does a puzzle of the usual size" {
  set_time_limit(120s)
  expect_sound(Puzzle.from_seed(Hexagon { size: 4 }, u64(each(0..2))))
}

test "so does a puzzle for any stack, from an empty room to a full one" {
  cubes = each(0..=8)
  var rng = random.new(each(0..4)), key = Tiling.empty_room(Hexagon { size: 2 }), placed = 0
  while placed < cubes {
    if key.add_cube(Point { x: rng.between(-1, 1), y: rng.between(-1, 1) }) { placed += 1 }
  }

  expect_sound(Puzzle.for_key(key, edit rng))
}

test "different seeds make different puzzles" {
  puzzles = List.filled_by(10, seed => Puzzle.from_seed(Hexagon { size: 4 }, u64(seed)))
  for at, puzzle in puzzles {
    expect puzzles[..at].all(earlier => earlier.clues != puzzle.clues)
  }
}

// People keep printed sheets. If this fails, their seeds no longer make their keys.
test "a seed makes the same puzzle as it always has" {
  puzzle = Puzzle.from_seed(Hexagon { size: 3 }, 7)
  expect_sound(puzzle)
  expect puzzle.clues.map(edge => "{edge.start.x},{edge.start.y},{edge.axis}").sorted().join(" ")
    == "-1,-2,x -1,1,z -2,-2,y 0,0,z 0,1,y 1,-1,y 3,3,z"
}
