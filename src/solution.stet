// Solves a puzzle one diamond at a time, as a child could, and so finds its level.
import ./board { Board }
import ./grid { Edge, Hexagon, Point, Side }
import ./puzzle { Puzzle }

// The command solves no puzzle that's larger.
pub const max_solved_size = 8

pub type Level = easy | medium | hard | expert

// For a trial, `tried` says which of the diamond's triangles was tried. A forced move has none.
pub data Step { diamond: Edge, tried: Side? }

// `forced` counts the steps before any trial. An expert puzzle's steps stop when no move is left.
pub type Solution {
  pub readonly steps: List<Step>,
  pub readonly forced: Int,
  pub readonly level: Level,
}

pub fn Solution.of(puzzle: Puzzle) -> Solution {
  var board = Board.new(puzzle.key.hexagon, puzzle.clues), steps = List<Step>()
  while next_step(board, steps) is some(step) {
    board.place(step.diamond)
    steps.push(step)
  }

  forced = steps.find_where(step => step.tried is not none) else steps.size
  Solution { level: level_of(forced, steps.size, puzzle.key.diamonds.size), steps, forced }
}

// Returns the first seed that makes a puzzle of this level. 0 follows the largest seed.
pub fn first_seed_of(level: Level, hexagon: Hexagon, start: u64, tries: Size) -> u64? {
  claim if result is some(seed) { seed -% start < tries }

  for passed in 0..tries {
    seed = start +% u64(passed)
    if Solution.of(Puzzle.from_seed(hexagon, seed)).level == level { return seed }
  }

  none
}

fn level_of(forced: Int, placed: Int, diamonds: Int) -> Level {
  if forced == diamonds { return :easy }
  if placed < diamonds { return :expert }
  if 2 * forced >= diamonds { :medium } else { :hard }
}

// Takes the nearest forced move, or if there's none, the nearest trial. The first step is the one
// nearest to the middle of the hexagon.
fn next_step(board: Board, earlier: [Step]) -> Step? {
  from = earlier.last().map(step => center(step.diamond)) else (0, 0)
  forced = board.open.keys().filter(diamond => board.is_forced(diamond))
  if forced.min_by(diamond => nearness(diamond, from)) is some(diamond) {
    return Step { diamond, tried: none }
  }

  for diamond in board.open.keys().sorted_by(diamond => nearness(diamond, from)) {
    if board.trial_for(diamond) is some(side) { return Step { diamond, tried: side } }
  }

  none
}

// Returns how far across and down a diamond's center is. A unit across is √3 units down.
fn center(diamond: Edge) -> (Int, Int) {
  Point { x, y } = diamond.end()
  (y - x + diamond.start.y - diamond.start.x, x + y + diamond.start.x + diamond.start.y)
}

// Orders diamonds by their distance from a place, then from the top, and then from the left.
fn nearness(diamond: Edge, from: (Int, Int)) -> (Int, Int, Int) {
  (across, down) = center(diamond)
  (3 * (across - from.0).pow(2) + (down - from.1).pow(2), down, across)
}
