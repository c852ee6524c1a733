import codec
import sha256
import ./flat_model { expect_sound_puzzle }
import ./grid { Point }
import ./shapes { diamond_shape, line_shape }

fn expect_sound(puzzle: Puzzle) {
  clues = puzzle.clues.map(line_shape)
  key = puzzle.key.diamonds.map(diamond_shape)
  expect_sound_puzzle(puzzle.key.hexagon.size, clues, key)
}

test "a puzzle of size 1 to 3 has one solution and no spare clue" {
  expect_sound(Puzzle.from_seed(Hexagon { size: each(1..=3) }, u64(each(0..12))))
}

test "a puzzle of the usual size has one solution and no spare clue" {
  set_time_limit(120s)
  expect_sound(Puzzle.from_seed(Hexagon { size: 4 }, u64(each(0..100))))
}

test "a puzzle of size 5 to 8 has one solution and no spare clue" {
  set_time_limit(120s)
  (size, seeds) = each((5, 50), (6, 30), (7, 5), (8, 2))
  expect_sound(Puzzle.from_seed(Hexagon { size }, u64(each(0..seeds))))
}

test "a puzzle from any seed has one solution and no spare clue" (seed: u64) {
  set_time_limit(120s)
  expect_sound(Puzzle.from_seed(Hexagon { size: 4 }, seed))
}

test "any stack, from an empty room to a full one, gives one solution and no spare clue" {
  cubes = each(0..=8)
  var rng = random.new(each(0..4)), key = Tiling.empty_room(Hexagon { size: 2 }), placed = 0
  while placed < cubes {
    if key.add_cube(Point { x: rng.between(-1, 1), y: rng.between(-1, 1) }) { placed += 1 }
  }

  expect_sound(Puzzle.for_key(key, edit rng))
}

test "different seeds make different puzzles" {
  puzzles = List.filled_by(10, seed => Puzzle.from_seed(Hexagon { size: 4 }, u64(seed)))
  for at, puzzle in puzzles {
    expect puzzles[..at].all(earlier => earlier.clues != puzzle.clues)
  }
}

// The bold edges are all that a pin needs, since they decide the key.
fn bold_edges_of(size: Int, seed: u64) -> Text {
  clues = Puzzle.from_seed(Hexagon { size }, seed).clues
  clues.map(edge => "{edge.start.x},{edge.start.y},{edge.axis}").sorted().join(" ")
}

// People keep printed sheets. If one of these pins fails, their seeds no longer make their keys, so
// mend the code and leave the pin alone.
test "a seed makes the same puzzle as it always has" {
  expect_sound(Puzzle.from_seed(Hexagon { size: 3 }, 7))
  expect bold_edges_of(3, 7) == "-1,-2,x -1,1,z -2,-2,y 0,0,z 0,1,y 1,-1,y 3,3,z"
  expect bold_edges_of(4, 7)
    == "-1,2,x -2,-4,y -2,1,y -4,-3,x 0,-1,x 0,-3,y 0,1,x 0,1,z 1,1,x 2,4,z"
  expect bold_edges_of(5, 7)
    == "-1,-4,x -2,-3,z -2,1,z -4,-2,x -4,0,y -5,-1,x 0,-1,y 0,-3,y 0,-4,x 0,3,x 1,3,z 2,-1,x "
      + "2,2,y 3,2,y 3,5,z"
  expect bold_edges_of(6, 7)
    == "-1,-4,z -1,-5,y -1,0,z -2,0,z -2,3,y -3,-2,z -4,-1,y -4,-4,x -4,-5,x -5,-1,x 0,-4,y 0,1,z "
      + "0,2,y 1,0,y 1,3,y 2,-3,y 2,-4,y 2,4,z 2,5,x 3,5,x 4,3,z 4,5,x 5,3,z"
}

test "a large seed makes the same puzzle as it always has, with none of its bits lost" {
  expect bold_edges_of(4, 999_999)
    == "-1,-3,z -1,2,z -2,1,z 0,-2,x 0,0,y 0,1,y 0,3,z 1,4,z 2,-2,y 2,2,y 3,2,x"
  expect bold_edges_of(4, 0x1_0000_0007)
    == "-1,1,y -2,-2,z -2,-4,y -2,0,x -2,1,y 0,0,y 0,2,x 1,-2,z 2,0,z 2,2,y 2,3,z 3,0,z 3,1,y"
  expect bold_edges_of(4, 0x8000_0000_0000_0007)
    == "-1,-1,y -1,-3,x -1,2,z -2,-1,y -3,-2,z -3,-3,x 0,-1,y 0,1,x 0,3,z 1,-3,y 3,3,x 3,3,z"
  expect bold_edges_of(4, u64.max_value())
    == "-1,-1,z -2,-2,z -2,0,y -3,-2,y 0,-4,y 0,0,z 3,0,y 3,2,y 3,3,y"
}

// A change can move some puzzles and not others, so this pins 25 of each size by their digest.
test "seeds from all over the fresh range make the same puzzles as they always have" {
  (size, pinned) = each(
    (2, "850383fddbf5532e"),
    (3, "e4ea08c095625fbf"),
    (4, "dcd61730b111c974"),
    (5, "c4a2c717aa21f51f"),
    (6, "b0079bf018508cf1"),
  )
  puzzles = List.filled_by(25, at => bold_edges_of(size, u64(at * 41_000)))
  expect codec.hex(sha256.sha256(puzzles.join("\n"))[..8]) == pinned
}
