// Solves a puzzle one diamond at a time, as a child could, and so finds its level.
import ./board { Board }
import ./grid { Edge, Hexagon, Point, Side }
import ./moves { Position }
import ./proofs/runs { same_end, steps_are_in_key }
import ./puzzle { Puzzle }
import ./rules { as_spec }

part proofs/walkthrough

// The command solves no puzzle that's larger.
pub const max_solved_size = 8

pub type Level = easy | medium | hard | expert

// For a trial, `tried` says which of the diamond's triangles was tried. A forced move has none.
pub data Step { diamond: Edge, tried: Side? }

// The steps that lead to the key, which README.md calls a worked solution. In the code, a
// *solution* is always a tiling.
//
// `forced` counts the steps before any trial. An expert puzzle's steps stop when no move is left.
pub type Walkthrough {
  pub readonly steps: List<Step>,
  pub readonly forced: Int,
  pub readonly level: Level,
}

pub spec fn blank(puzzle: Puzzle) -> Position {
  Position.blank(puzzle.key.hexagon, as_spec(puzzle.clues))
}

pub fn Walkthrough.of(puzzle: Puzzle) -> Walkthrough {
  // Each step follows from those before it, and they go on until no move is left.
  claim blank(puzzle).is_all_moves(result.steps)
  claim are_trials_needed(blank(puzzle), result.steps)
  claim 0 <= result.forced <= result.steps.size
    and blank(puzzle).is_all_forced_moves(result.steps[..result.forced])
  claim result.level == blank(puzzle).level_by(result.steps[..result.forced], result.steps)
  claim (result.level is :expert) == not blank(puzzle).after_all(result.steps).is_finished()

  var board = Board.new(puzzle.key.hexagon, puzzle.clues), steps = List<Step>()
  loop {
    invariant identical(board.position, blank(puzzle).after_all(steps))
    invariant blank(puzzle).allows_all(steps) and are_trials_needed(blank(puzzle), steps)

    step = next_step(board, steps) else break
    board.place(step.diamond)
    steps.push(step)
  }

  forced = steps.find_where(step => step.tried is not none) else steps.size
  proof first_trial_ends_forced_moves(blank(puzzle), steps, forced)
  Walkthrough { level: level_of(forced, steps.size, board.is_finished()), steps, forced }
}

// A step is only a trial if no move is forced.
spec fn are_trials_needed(start: Position, steps: [Step]) -> Bool {
  every at in 0..steps.size {
    steps[at].tried is none or not start.after_all(steps[..at]).has_forced_move()
  }
}

// The level and the count are those that any solver would find, whatever order its moves are in.
pub proof fn order_of_moves_is_ignored(puzzle: Puzzle, forced: [Step], both: [Step]) {
  require blank(puzzle).is_all_forced_moves(forced), blank(puzzle).is_all_moves(both)
  claim if Walkthrough.of(puzzle) returns walkthrough {
    walkthrough.level == blank(puzzle).level_by(forced, both)
      and walkthrough.forced == forced.size
      and walkthrough.steps.size == both.size
  }

  if Walkthrough.of(puzzle) returns walkthrough {
    same_end(
      blank(puzzle),
      as_spec(puzzle.key.diamonds),
      forced,
      walkthrough.steps[..walkthrough.forced],
    )
    same_end(blank(puzzle), as_spec(puzzle.key.diamonds), both, walkthrough.steps)
  }
}

// A child who follows the numbers never places a wrong diamond, or the same one twice. Unless the
// puzzle is expert, they lead to the whole key.
pub proof fn steps_lead_to_the_key(puzzle: Puzzle) {
  claim if Walkthrough.of(puzzle) returns walkthrough {
    placed = blank(puzzle).after_all(walkthrough.steps).placed
    as_spec(puzzle.key.diamonds).has_all(placed)
      and placed.size() == walkthrough.steps.size
      and (placed == as_spec(puzzle.key.diamonds)) == (walkthrough.level is not :expert)
  }

  if Walkthrough.of(puzzle) returns walkthrough {
    steps_are_in_key(blank(puzzle), as_spec(puzzle.key.diamonds), walkthrough.steps)
  }
}

// Returns the first seed that makes a puzzle of this level. 0 follows the largest seed.
pub fn first_seed_of(level: Level, hexagon: Hexagon, start: u64, tries: Size) -> u64? {
  claim if result is some(seed) {
    seed -% start < tries and if level_at(hexagon, seed) returns found { found == level }
  }

  claim every passed in 0..(if result is some(seed) { Int(seed -% start) } else { tries }) {
    if level_at(hexagon, start +% u64(passed)) returns found { found != level }
  }

  for passed in 0..tries {
    seed = start +% u64(passed)
    if level_at(hexagon, seed) == level { return seed }
  }

  none
}

pub fn level_at(hexagon: Hexagon, seed: u64) -> Level {
  Walkthrough.of(Puzzle.from_seed(hexagon, seed)).level
}

fn level_of(forced: Int, steps: Int, is_finished: Bool) -> Level {
  if not is_finished { return :expert }
  if forced == steps { return :easy }
  if 2 * forced >= steps { :medium } else { :hard }
}

// Takes the nearest forced move, or if there's none, the nearest trial. The first step is the one
// nearest to the middle of the hexagon.
fn next_step(board: Board, earlier: [Step]) -> Step? {
  claim if result is some(step) {
    board.position.allows(step)
      and board.open.has(step.diamond)
      and (step.tried is none) == board.position.has_forced_move()
  }

  claim if result is none { not board.position.has_move() }

  from = earlier.last().map(step => center(step.diamond)) else (0, 0)
  forced = board.open.keys().filter(diamond => board.is_forced(diamond))
  if forced.min_by(diamond => nearness(diamond, from)) is some(diamond) {
    return Step { diamond, tried: none }
  }

  prove every diamond: Edge { not board.position.is_forced(diamond) }

  nearest_trial(board, from)
}

fn nearest_trial(board: Board, from: (Int, Int)) -> Step? {
  claim if result is some(step) {
    step.tried is not none and board.position.allows(step) and board.open.has(step.diamond)
  }

  claim if result is none {
    every diamond: Edge { not board.position.has_trial_for(diamond) }
  }

  diamonds = board.open.keys().sorted_by(diamond => nearness(diamond, from))
  for diamond in diamonds {
    if board.trial_for(diamond) is some(side) { return Step { diamond, tried: side } }
  }

  none
}

// Returns how far across and down a diamond's center is. A unit across is √3 units down.
fn center(diamond: Edge) -> (Int, Int) {
  Point { x, y } = diamond.end()
  (y - x + diamond.start.y - diamond.start.x, x + y + diamond.start.x + diamond.start.y)
}

// Orders diamonds by their distance from a place, then from the top, and then from the left.
fn nearness(diamond: Edge, from: (Int, Int)) -> (Int, Int, Int) {
  (across, down) = center(diamond)
  (3 * (across - from.0).pow(2) + (down - from.1).pow(2), down, across)
}
