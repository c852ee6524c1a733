// Makes a puzzle: a stack of cubes, and just enough of its folds to tell it from every other.
import random { Rng }
import ./grid { Edge, Hexagon }
import ./solver
import ./stack
import ./tiling { Tiling }

pub type Puzzle { pub readonly key: Tiling, pub readonly clues: Set<Edge> }

pub fn Puzzle.from_seed(hexagon: Hexagon, seed: u64) -> Puzzle {
  var rng = random.new(seed)
  key = stack.random_stack(hexagon, edit rng)
  Puzzle.for_key(key, edit rng)
}

// Starts with every fold as a clue, and drops each that the rest imply. One pass is enough, since
// dropping more clues can't make a needed one spare.
fn Puzzle.for_key(take key: Tiling, edit rng: Rng) -> Puzzle {
  var folds = key.hexagon.inner_edges().filter(edge => key.is_fold(edge))
  rng.shuffle(edit folds)

  var clues = Set.of(folds)
  for fold in folds {
    clues.swap_remove(fold)
    if solver.is_needed(key, clues, fold) { clues.add(fold) }
  }

  Puzzle { key, clues }
}
