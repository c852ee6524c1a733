// Why each turn of the loop that drops clues keeps the puzzle's claims.
part of puzzle

proof fn fewer_clues_fit(
  hexagon: Hexagon,
  diamonds: SpecSet<Edge>,
  more: SpecSet<Edge>,
  fewer: SpecSet<Edge>,
) {
  require is_solution(hexagon, more, diamonds),
    every edge: Edge {
      if fewer.has(edge) { more.has(edge) }
    }

  claim is_solution(hexagon, fewer, diamonds)
}

proof fn still_decided(
  hexagon: Hexagon,
  key: SpecSet<Edge>,
  before: SpecSet<Edge>,
  after: SpecSet<Edge>,
  tried: Edge,
) {
  require is_only_solution(hexagon, before, key), separates(hexagon, key, tried)
  require every edge: Edge { edge == tried or after.has(edge) == before.has(edge) }
  require after.has(tried) or is_implied(hexagon, after, tried)
  claim is_only_solution(hexagon, after, key)

  prove every other: SpecSet<Edge> {
    if is_solution(hexagon, after, other) { other == key }
  } by {
    prove separates(hexagon, other, tried)
    prove is_solution(hexagon, before, other)
  }
}

proof fn kept_clues_are_essential(
  hexagon: Hexagon,
  key: SpecSet<Edge>,
  before: SpecSet<Edge>,
  others: SpecSet<Edge>,
  after: SpecSet<Edge>,
  tried: Edge,
) {
  require is_only_solution(hexagon, before, key), separates(hexagon, key, tried)
  require every edge: Edge { others.has(edge) == (before.has(edge) and edge != tried) }
  require every edge: Edge { edge == tried or after.has(edge) == before.has(edge) }
  require after.has(tried) == not is_implied(hexagon, others, tried)
  claim every clue: Edge {
    if after.has(clue) {
      before.has(clue)
        and if clue == tried or is_essential(hexagon, before, key, clue) {
          is_essential(hexagon, after, key, clue)
        }
    }
  }

  if after.has(tried) {
    unimplied_clue_is_essential(hexagon, key, before, others, after, tried)
  }

  prove every clue: Edge {
    if is_essential(hexagon, before, key, clue) { is_essential(hexagon, after, key, clue) }
  } by {
    stays_essential(hexagon, key, before, after, clue)
  }
}

proof fn unimplied_clue_is_essential(
  hexagon: Hexagon,
  key: SpecSet<Edge>,
  before: SpecSet<Edge>,
  others: SpecSet<Edge>,
  after: SpecSet<Edge>,
  tried: Edge,
) {
  require is_only_solution(hexagon, before, key), separates(hexagon, key, tried)
  require every edge: Edge { others.has(edge) == (before.has(edge) and edge != tried) }
  require every edge: Edge { edge == tried or after.has(edge) == before.has(edge) }
  require not is_implied(hexagon, others, tried)
  claim before.has(tried), is_essential(hexagon, after, key, tried)

  prove every other: SpecSet<Edge> {
    if is_solution(hexagon, others, other) and not separates(hexagon, other, tried) {
      before.has(tried) and is_essential(hexagon, after, key, tried)
    }
  } by {
    prove other != key
    prove not is_solution(hexagon, before, other)
    fewer_clues_fit(hexagon, other, others, after.without(tried))
    unfold is_essential(hexagon, after, key, tried)
  }
}

proof fn stays_essential(
  hexagon: Hexagon,
  key: SpecSet<Edge>,
  more: SpecSet<Edge>,
  fewer: SpecSet<Edge>,
  clue: Edge,
) {
  require is_essential(hexagon, more, key, clue),
    every edge: Edge {
      if fewer.has(edge) { more.has(edge) }
    }

  claim is_essential(hexagon, fewer, key, clue)

  unfold is_essential(hexagon, more, key, clue)
  unfold is_essential(hexagon, fewer, key, clue)
  prove every other: SpecSet<Edge> {
    if is_solution(hexagon, more.without(clue), other) {
      is_solution(hexagon, fewer.without(clue), other)
    }
  } by {
    fewer_clues_fit(hexagon, other, more.without(clue), fewer.without(clue))
  }
}
