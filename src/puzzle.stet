// Makes a puzzle: a stack of cubes, and just enough of its folds to tell it from every other.
import random { Rng }
import ./grid { Edge, Hexagon }
import ./proofs/folds { folds_decide_the_tiling }
import ./rules { as_spec, is_implied, is_solution, is_only_solution, separates }
import ./solver
import ./stack
import ./tiling { Tiling }

part proofs/puzzle

pub type Puzzle { pub readonly key: Tiling, pub readonly clues: Set<Edge> }
  claim is_only_solution(@key.hexagon, as_spec(@clues), as_spec(@key.diamonds))

pub fn Puzzle.from_seed(hexagon: Hexagon, seed: u64) -> Puzzle {
  var rng = random.new(seed)
  key = stack.random_stack(hexagon, edit rng)
  Puzzle.for_key(key, edit rng)
}

// Starts with every fold as a clue, and drops each that the rest imply. One pass is enough, since
// dropping more clues can't make a needed one spare.
fn Puzzle.for_key(take key: Tiling, edit rng: Rng) -> Puzzle {
  var folds = key.hexagon.inner_edges().filter(edge => key.is_fold(edge))
  rng.shuffle(edit folds)

  var clues = Set.of(folds)
  proof folds_decide_the_tiling(key.hexagon, as_spec(clues), as_spec(key.diamonds))
  for fold in folds {
    invariant is_only_solution(key.hexagon, as_spec(clues), as_spec(key.diamonds))

    drop_if_spare(key, edit clues, fold)
  }

  Puzzle { key, clues }
}

fn drop_if_spare(key: Tiling, edit clues: Set<Edge>, fold: Edge) {
  proved require is_only_solution(key.hexagon, as_spec(clues), as_spec(key.diamonds))
  proved require separates(key.hexagon, as_spec(key.diamonds), fold)
  claim is_only_solution(key.hexagon, as_spec(clues), as_spec(key.diamonds))

  spec before = as_spec(clues)
  clues.swap_remove(fold)
  spec others = as_spec(clues)
  prove every edge: Edge { others.has(edge) == (before.has(edge) and edge != fold) }
  proof fewer_clues_fit(key.hexagon, as_spec(key.diamonds), before, others)
  if solver.is_needed(key, clues, fold) { clues.add(fold) }
  prove every edge: Edge { edge == fold or as_spec(clues).has(edge) == before.has(edge) }
  proof still_decided(key.hexagon, as_spec(key.diamonds), before, as_spec(clues), fold)
}
