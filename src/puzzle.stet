// Makes a puzzle: a stack of cubes, and just enough of its folds to tell it from every other.
import random { Rng }
import ./grid { Edge, Hexagon }
import ./needed_clues { is_needed }
import ./paper
import ./proofs/folds { folds_decide_the_tiling }
import ./proofs/geometry { same_solutions }
import ./rules { as_spec, is_essential, is_implied, is_solution, is_only_solution, separates }
import ./stack
import ./tiling { Tiling }

part proofs/puzzle

pub type Puzzle { pub readonly key: Tiling, pub readonly clues: Set<Edge> }
  // The key fits the clues, and no other tiling does.
  claim decides(@clues, @key)
  // Removing any clue would allow a second tiling.
  claim every clue in @clues { needs(@clues, @key, clue) }

spec fn decides(clues: Set<Edge>, key: Tiling) -> Bool {
  is_only_solution(key.hexagon, as_spec(clues), as_spec(key.diamonds))
}

spec fn needs(clues: Set<Edge>, key: Tiling, clue: Edge) -> Bool {
  is_essential(key.hexagon, as_spec(clues), as_spec(key.diamonds), clue)
}

// The claims above use the grid's code to say what a triangle is. These say the same without it.
pub proof fn keeps_the_rules_on_paper(puzzle: Puzzle) {
  spec size = puzzle.key.hexagon.size
  spec clues = as_spec(puzzle.clues)
  spec key = as_spec(puzzle.key.diamonds)

  // The key fits the clues, and no other tiling does.
  claim every tiling: SpecSet<Edge> { paper.is_solution(size, clues, tiling) == (tiling == key) }

  // Removing any clue would allow a second tiling.
  claim every clue in puzzle.clues {
    any other: SpecSet<Edge> {
      other != key and paper.is_solution(size, clues.without(clue), other)
    }
  }

  prove every kept: SpecSet<Edge> {
    every tiling: SpecSet<Edge> {
      is_solution(puzzle.key.hexagon, kept, tiling) == paper.is_solution(size, kept, tiling)
    }
  } by {
    same_solutions(puzzle.key.hexagon, kept, tiling)
  }
}

pub fn Puzzle.from_seed(hexagon: Hexagon, seed: u64) -> Puzzle {
  claim result.key.hexagon == hexagon
  claim never panics

  var rng = random.new(seed)
  key = stack.random_stack(hexagon, edit rng)
  Puzzle.for_key(key, edit rng)
}

// Starts with every fold as a clue, and drops each that the rest imply. One pass is enough, since
// dropping more clues can't make a needed one spare.
fn Puzzle.for_key(take key: Tiling, edit rng: Rng) -> Puzzle {
  claim identical(result.key, key)
  claim terminates

  var folds = key.hexagon.inner_edges().filter(edge => key.is_fold(edge))
  rng.shuffle(edit folds)

  var clues = Set.of(folds)
  proof folds_decide_the_tiling(key.hexagon, as_spec(clues), as_spec(key.diamonds))
  for done, fold in folds {
    invariant decides(clues, key)
    invariant every clue: Edge {
      if clues.has(clue) { folds[done..].has(clue) or needs(clues, key, clue) }
    }

    drop_if_spare(key, edit clues, fold)
  }

  Puzzle { key, clues }
}

fn drop_if_spare(key: Tiling, edit clues: Set<Edge>, fold: Edge) {
  proved require decides(clues, key)
  proved require separates(key.hexagon, as_spec(key.diamonds), fold)
  claim decides(clues, key)
  claim every clue: Edge {
    if clues.has(clue) { (old clues).has(clue) }
  }

  claim every clue: Edge {
    if clues.has(clue) and (clue == fold or needs(old clues, key, clue)) { needs(clues, key, clue) }
  }

  spec solution = as_spec(key.diamonds)
  spec before = as_spec(clues)
  clues.swap_remove(fold)
  spec others = as_spec(clues)
  prove every edge: Edge { others.has(edge) == (before.has(edge) and edge != fold) }
  proof fewer_clues_fit(key.hexagon, solution, before, others)

  if is_needed(key, clues, fold) { clues.add(fold) }
  prove every edge: Edge { edge == fold or as_spec(clues).has(edge) == before.has(edge) }
  proof still_decided(key.hexagon, solution, before, as_spec(clues), fold)
  proof kept_clues_are_essential(key.hexagon, solution, before, others, as_spec(clues), fold)
}
