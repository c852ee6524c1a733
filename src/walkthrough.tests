import ./grid { Hexagon }
import ./move_model { Move, expect_worked_solution, grade }
import ./shapes { diamond_shape, line_shape, triangle_shape }

fn solve(size: Int, seed: u64) -> Walkthrough {
  Walkthrough.of(Puzzle.from_seed(Hexagon { size }, seed))
}

fn expect_as_the_model_says(size: Int, seed: u64) {
  puzzle = Puzzle.from_seed(Hexagon { size }, seed)
  Walkthrough { steps, forced, level } = Walkthrough.of(puzzle)
  clues = puzzle.clues.map(line_shape)
  expect grade(size, clues, seed) == ("{level}", forced, steps.size)
  expect steps.all(step => puzzle.key.covers(step.diamond))
  expect_worked_solution(size, clues, steps.map(step => Move {
    diamond: diamond_shape(step.diamond),
    tried: step.tried.map(side => triangle_shape(step.diamond, side)),
  }))
}

test "the steps follow the rules, and the model finds the same level in an order of its own" {
  set_time_limit(120s)
  (size, seeds) = each((1, 1), (2, 30), (3, 60), (4, 40), (5, 15), (6, 6), (7, 2), (8, 2))
  expect_as_the_model_says(size, u64(each(0..seeds)))
}

test "for any seed, the steps and the level are as the model says" (seed: u64) {
  expect_as_the_model_says(4, seed)
}

test "for an expert puzzle, the steps and the level are as the model says" {
  set_time_limit(120s)
  expect_as_the_model_says(7, 972)
}

test "a puzzle is medium if forced moves place just half of it, and hard if they fall short" {
  (size, seed, level, forced, steps) = each(
    (4, 7, Level.easy, 48, 48),
    (4, 20, Level.medium, 24, 48),
    (5, 21, Level.hard, 37, 75),
    (7, 972, Level.expert, 73, 87),
  )
  walkthrough = solve(size, u64(seed))
  expect (walkthrough.level, walkthrough.forced, walkthrough.steps.size) == (level, forced, steps)
}

test level_of {
  48, 48, true  => :easy
  47, 48, true  => :medium
  38, 75, true  => :medium
  0, 27, true   => :hard
  47, 47, false => :expert
  0, 0, false   => :expert
}

test "of two diamonds that are as near, the higher is taken, and then the one on the left" {
  // At size 1, the cube's three faces are as near to the middle, and to each other.
  expect solve(1, 0).steps.map(step => center(step.diamond)) == [(0, -2), (-1, 1), (1, 1)]
}

test "no seed of the level is passed over" (start: u64) {
  level = each(Level.easy, Level.medium, Level.hard)
  levels = List.filled_by(8, passed => solve(3, start +% u64(passed)).level)
  expect first_seed_of(level, Hexagon { size: 3 }, start, 8)
    == levels.find(level).map(passed => start +% u64(passed))
}
