// Why each turn of the loop that drops clues keeps the puzzle's claims.
part of puzzle

proof fn fewer_clues_fit(
  hexagon: Hexagon,
  diamonds: SpecSet<Edge>,
  more: SpecSet<Edge>,
  fewer: SpecSet<Edge>,
) {
  require is_solution(hexagon, more, diamonds),
    every edge: Edge {
      if fewer.has(edge) { more.has(edge) }
    }

  claim is_solution(hexagon, fewer, diamonds)
}

proof fn still_decided(
  hexagon: Hexagon,
  key: SpecSet<Edge>,
  before: SpecSet<Edge>,
  after: SpecSet<Edge>,
  tried: Edge,
) {
  require is_only_solution(hexagon, before, key), separates(hexagon, key, tried)
  require every edge: Edge { edge == tried or after.has(edge) == before.has(edge) }
  require after.has(tried) or is_implied(hexagon, after, tried)
  claim is_only_solution(hexagon, after, key)
}

// A second tiling that fits some clues still fits when more of them are dropped.
proof fn kept_clues_are_essential(
  hexagon: Hexagon,
  key: SpecSet<Edge>,
  before: SpecSet<Edge>,
  others: SpecSet<Edge>,
  after: SpecSet<Edge>,
  tried: Edge,
) {
  require is_only_solution(hexagon, before, key), separates(hexagon, key, tried)
  require every edge: Edge { others.has(edge) == (before.has(edge) and edge != tried) }
  require every edge: Edge { edge == tried or after.has(edge) == before.has(edge) }
  require after.has(tried) == not is_implied(hexagon, others, tried)
  claim every clue: Edge {
    if after.has(clue) {
      before.has(clue)
        and if clue == tried or is_essential(hexagon, before, key, clue) {
          is_essential(hexagon, after, key, clue)
        }
    }
  }

  if after.has(tried) {
    unimplied_clue_is_essential(hexagon, key, before, others, after, tried)
  }
}

proof fn unimplied_clue_is_essential(
  hexagon: Hexagon,
  key: SpecSet<Edge>,
  before: SpecSet<Edge>,
  others: SpecSet<Edge>,
  after: SpecSet<Edge>,
  tried: Edge,
) {
  require is_only_solution(hexagon, before, key), separates(hexagon, key, tried)
  require every edge: Edge { others.has(edge) == (before.has(edge) and edge != tried) }
  require every edge: Edge { edge == tried or after.has(edge) == before.has(edge) }
  require not is_implied(hexagon, others, tried)
  claim before.has(tried), is_essential(hexagon, after, key, tried)

  prove every other: SpecSet<Edge> {
    if is_solution(hexagon, others, other) and not separates(hexagon, other, tried) {
      before.has(tried) and is_essential(hexagon, after, key, tried)
    }
  } by {
    prove other != key
  }
}
