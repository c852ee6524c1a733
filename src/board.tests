import random
import ./move_model { Paper }
import ./puzzle { Puzzle }
import ./shapes { diamond_shape, line_shape, triangle_shape }

fn expect_same_moves(board: Board, paper: Paper) {
  expect board.is_finished() == paper.is_finished()
  expect Set.of(board.open.map(diamond_shape)) == paper.open_diamonds()
  forced = board.open.filter(diamond => board.is_forced(diamond))
  expect Set.of(forced.map(diamond_shape)) == paper.forced_moves()

  trials = paper.trials()
  for diamond in board.open {
    tried =
      Side.all.filter(side => trials.has((triangle_shape(diamond, side), diamond_shape(diamond))))
    expect board.trial_for(diamond) == tried.first()
  }
}

test "a board has the model's moves, as a key is laid in any order" (seed: u64) {
  hexagon = Hexagon { size: each(1..=3) }
  puzzle = Puzzle.from_seed(hexagon, seed)
  var board = Board.new(hexagon, puzzle.clues)
  var paper = Paper.new(hexagon.size, puzzle.clues.map(line_shape))
  var rng = random.new(seed), diamonds = puzzle.key.diamonds.keys()
  rng.shuffle(edit diamonds)
  for diamond in diamonds {
    expect_same_moves(board, paper)
    board.place(diamond)
    paper.place(diamond_shape(diamond))
  }

  expect_same_moves(board, paper)
  expect board.is_finished()
}

test "a board has the model's moves, with any bold edges and wrong diamonds placed" (seed: u64) {
  hexagon = Hexagon { size: 3 }
  var rng = random.new(seed)
  clues = Set.of(rng.sample(hexagon.inner_edges(), rng.below(20)))
  var board = Board.new(hexagon, clues), paper = Paper.new(3, clues.map(line_shape))
  loop {
    expect_same_moves(board, paper)
    diamond = rng.choice(board.open.keys()) else break
    board.place(diamond)
    paper.place(diamond_shape(diamond))
  }
}
