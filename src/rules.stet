// The puzzle's rules, as the sheet states them: flat, with no mention of cubes. Only claims use
// them.
//
// A set of diamonds is given as the edges that they cover, and a diamond's direction is the axis of
// that edge.
import ./grid { Axis, Edge, Hexagon, Triangle }

pub spec fn as_spec(edges: Set<Edge>) -> SpecSet<Edge> { SpecSet.of(edges.keys()) }

// Every diamond lies in the hexagon, and every small triangle belongs to exactly one.
pub spec fn is_tiling(hexagon: Hexagon, diamonds: SpecSet<Edge>) -> Bool {
  opaque

  (every edge: Edge {
    if diamonds.has(edge) { hexagon.is_inner(edge) }
  })
    and every triangle: Triangle {
      if hexagon.has_triangle(triangle) { diamonds_on(diamonds, triangle) == 1 }
    }
}

pub spec fn diamonds_on(diamonds: SpecSet<Edge>, triangle: Triangle) -> Int {
  Int(diamonds.has(triangle.edge(:x)))
    + Int(diamonds.has(triangle.edge(:y)))
    + Int(diamonds.has(triangle.edge(:z)))
}

pub spec fn direction_on(diamonds: SpecSet<Edge>, triangle: Triangle) -> Axis {
  if diamonds.has(triangle.edge(:z)) {
    :z
  } else if diamonds.has(triangle.edge(:y)) {
    :y
  } else {
    :x
  }
}

// No diamond covers the edge, and the two beside it have different directions.
pub spec fn separates(hexagon: Hexagon, diamonds: SpecSet<Edge>, edge: Edge) -> Bool {
  opaque

  hexagon.is_inner(edge)
    and not diamonds.has(edge)
    and direction_on(diamonds, edge.triangle(:left))
      != direction_on(diamonds, edge.triangle(:right))
}

pub spec fn is_solution(hexagon: Hexagon, clues: SpecSet<Edge>, diamonds: SpecSet<Edge>) -> Bool {
  is_tiling(hexagon, diamonds) and every clue: Edge {
    if clues.has(clue) { separates(hexagon, diamonds, clue) }
  }
}

pub spec fn is_only_solution(hexagon: Hexagon, clues: SpecSet<Edge>, key: SpecSet<Edge>) -> Bool {
  is_solution(hexagon, clues, key) and every other: SpecSet<Edge> {
    if is_solution(hexagon, clues, other) { other == key }
  }
}

// Every tiling that keeps the other clues keeps this one too.
pub spec fn is_implied(hexagon: Hexagon, others: SpecSet<Edge>, clue: Edge) -> Bool {
  every diamonds: SpecSet<Edge> {
    if is_solution(hexagon, others, diamonds) { separates(hexagon, diamonds, clue) }
  }
}

// Removing this clue would allow a second tiling.
pub spec fn is_essential(
  hexagon: Hexagon,
  clues: SpecSet<Edge>,
  key: SpecSet<Edge>,
  clue: Edge,
) -> Bool {
  opaque

  any other: SpecSet<Edge> {
    other != key and is_solution(hexagon, clues.without(clue), other)
  }
}
