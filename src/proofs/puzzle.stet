// Why each turn of the loop that drops clues keeps the puzzle's claims.
part of puzzle

proof fn fewer_clues_fit(
  hexagon: Hexagon,
  diamonds: SpecSet<Edge>,
  more: SpecSet<Edge>,
  fewer: SpecSet<Edge>,
) {
  require is_solution(hexagon, more, diamonds),
    every edge: Edge {
      if fewer.has(edge) { more.has(edge) }
    }

  claim is_solution(hexagon, fewer, diamonds)
}

proof fn still_decided(
  hexagon: Hexagon,
  key: SpecSet<Edge>,
  before: SpecSet<Edge>,
  after: SpecSet<Edge>,
  tried: Edge,
) {
  require is_only_solution(hexagon, before, key), separates(hexagon, key, tried)
  require every edge: Edge { edge == tried or after.has(edge) == before.has(edge) }
  require after.has(tried) or is_implied(hexagon, after, tried)
  claim is_only_solution(hexagon, after, key)

  prove every other: SpecSet<Edge> {
    if is_solution(hexagon, after, other) { other == key }
  } by {
    prove separates(hexagon, other, tried)
    prove is_solution(hexagon, before, other)
  }
}
