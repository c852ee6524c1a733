// The puzzle's rules, as the sheet states them: flat, with no mention of cubes. Only claims use
// them.
//
// A set of diamonds is given as the edges that they cover, and a diamond's direction is the axis of
// that edge.
import ./grid { Axis, Edge, Hexagon, Triangle }

pub spec fn as_spec(edges: Set<Edge>) -> SpecSet<Edge> { SpecSet.of(edges.keys()) }

// Every diamond lies in the hexagon, and every small triangle belongs to exactly one.
pub spec fn is_tiling(hexagon: Hexagon, diamonds: SpecSet<Edge>) -> Bool {
  (every edge: Edge {
    if diamonds.has(edge) { hexagon.is_inner(edge) }
  })
    and every triangle: Triangle {
      if hexagon.has_triangle(triangle) { diamonds_on(diamonds, triangle) == 1 }
    }
}

pub spec fn diamonds_on(diamonds: SpecSet<Edge>, triangle: Triangle) -> Int {
  Int(diamonds.has(triangle.edge(:x)))
    + Int(diamonds.has(triangle.edge(:y)))
    + Int(diamonds.has(triangle.edge(:z)))
}
