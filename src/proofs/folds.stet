// Why a tiling is the only one that has all of its folds.
//
// Say that another tiling lacks one of the key's diamonds. Then it pairs that diamond's leading
// triangle across a side which is no fold, with half of the next diamond of the same direction. So
// it lacks that one too, and so on in a line, which is impossible once the line reaches the rim.
import ../grid { Axis, Edge, Hexagon, Side }
import ../rules { diamonds_on, direction_on, is_only_solution, is_solution, is_tiling, separates }

pub proof fn folds_decide_the_tiling(hexagon: Hexagon, folds: SpecSet<Edge>, key: SpecSet<Edge>) {
  require is_tiling(hexagon, key)
  require every edge: Edge { folds.has(edge) == separates(hexagon, key, edge) }
  claim is_only_solution(hexagon, folds, key)

  prove every other: SpecSet<Edge> {
    if is_solution(hexagon, folds, other) { other == key }
  } by {
    same_diamonds(hexagon, key, other)
  }
}

spec fn keeps_folds(hexagon: Hexagon, key: SpecSet<Edge>, other: SpecSet<Edge>) -> Bool {
  every edge: Edge {
    if separates(hexagon, key, edge) { not other.has(edge) }
  }
}

proof fn same_diamonds(hexagon: Hexagon, key: SpecSet<Edge>, other: SpecSet<Edge>) {
  require is_tiling(hexagon, key), is_tiling(hexagon, other), keeps_folds(hexagon, key, other)
  claim other == key

  prove every edge: Edge {
    if key.has(edge) { other.has(edge) }
  } by {
    has_diamond(hexagon, key, other, edge)
  }

  prove every edge: Edge {
    if other.has(edge) { key.has(edge) }
  } by {
    one_diamond_beside(hexagon, key, edge, :left)
  }
}

// Grows by one from a diamond to either of the next ones that touch its left triangle.
spec fn progress(diamond: Edge) -> Int {
  match diamond.axis {
    :x => diamond.start.y
    :y => -diamond.start.x
    :z => diamond.start.x - diamond.start.y
  }
}

proof fn has_diamond(hexagon: Hexagon, key: SpecSet<Edge>, other: SpecSet<Edge>, diamond: Edge) {
  require is_tiling(hexagon, key), is_tiling(hexagon, other), keeps_folds(hexagon, key, other)
  require key.has(diamond), hexagon.is_inner(diamond)
  decreases hexagon.size - progress(diamond)
  claim other.has(diamond)

  if not other.has(diamond) {
    one_diamond_beside(hexagon, other, diamond, :left)
    crossed = diamond.triangle(:left).edge(direction_on(other, diamond.triangle(:left)))
    prove other.has(crossed), hexagon.is_inner(crossed), crossed.axis != diamond.axis
    one_diamond_beside(hexagon, key, crossed, :right)

    // The other tiling covers this edge, so it's no fold, and the key's next diamond is parallel.
    prove not separates(hexagon, key, crossed)
    next = crossed.triangle(:right).edge(diamond.axis)
    prove key.has(next), not other.has(next)
    prove hexagon.is_inner(next)

    // The line never turns back, so it has to reach the rim.
    prove progress(next) == progress(diamond) + 1
    has_diamond(hexagon, key, other, next)
  }
}

pub proof fn one_diamond_beside(hexagon: Hexagon, diamonds: SpecSet<Edge>, edge: Edge, side: Side) {
  require is_tiling(hexagon, diamonds), hexagon.is_inner(edge)
  claim hexagon.has_triangle(edge.triangle(side)), edge.triangle(side).edge(edge.axis) == edge
  claim diamonds_on(diamonds, edge.triangle(side)) == 1
}
