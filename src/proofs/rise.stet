// Why any two tilings differ by cubes: each point has a *rise* from the key to the other tiling,
// and whether an edge is covered changes by the difference between the rises of its ends.
import ../grid { Axis, Edge, Hexagon, Point, Side, Triangle }
import ../rules { diamonds_on, is_tiling, separates }
import ./folds { one_diamond_beside }

// This is 1 for a diamond that only the other tiling has, and -1 for one that only the key has.
pub spec fn change(key: SpecSet<Edge>, other: SpecSet<Edge>, edge: Edge) -> Int {
  Int(other.has(edge)) - Int(key.has(edge))
}

// Adds up the changes on the way to a point along the x axis, from outside the hexagon.
pub spec fn rise(hexagon: Hexagon, key: SpecSet<Edge>, other: SpecSet<Edge>, point: Point) -> Int {
  decreases point.x + hexagon.size

  if point.x <= -hexagon.size { return 0 }
  before = Point { x: point.x - 1, y: point.y }
  rise(hexagon, key, other, before) - change(key, other, Edge { start: before, axis: :x })
}

pub proof fn rise_along(hexagon: Hexagon, key: SpecSet<Edge>, other: SpecSet<Edge>, edge: Edge) {
  require is_tiling(hexagon, key), is_tiling(hexagon, other), hexagon.has_edge(edge)
  claim rise(hexagon, key, other, edge.start) - rise(hexagon, key, other, edge.end())
    == change(key, other, edge)

  if edge.axis is :y { rise_along_y(hexagon, key, other, edge.start) }
  if edge.axis is :z {
    top = edge.end()
    rise_along_y(hexagon, key, other, top.forward(:x))
    same_count(hexagon, key, other, Triangle { top, side: :left })
  }
}

proof fn rise_along_y(hexagon: Hexagon, key: SpecSet<Edge>, other: SpecSet<Edge>, start: Point) {
  require is_tiling(hexagon, key), is_tiling(hexagon, other)
  require -hexagon.size <= start.x <= hexagon.size, -hexagon.size <= start.y <= hexagon.size
  decreases start.x + hexagon.size
  claim rise(hexagon, key, other, start) - rise(hexagon, key, other, start.forward(:y))
    == change(key, other, Edge { start, axis: :y })

  if start.x == -hexagon.size {
    prove not hexagon.is_inner(Edge { start, axis: :y })
  } else {
    top = start.back(:x)
    rise_along_y(hexagon, key, other, top)
    same_count(hexagon, key, other, Triangle { top, side: :left })
    same_count(hexagon, key, other, Triangle { top, side: :right })
  }
}

// Both tilings put one diamond on a triangle in the hexagon, and none on one outside it.
proof fn same_count(
  hexagon: Hexagon,
  key: SpecSet<Edge>,
  other: SpecSet<Edge>,
  triangle: Triangle,
) {
  require is_tiling(hexagon, key), is_tiling(hexagon, other)
  require -hexagon.size <= triangle.top.x <= hexagon.size
  require -hexagon.size <= triangle.top.y <= hexagon.size
  claim diamonds_on(key, triangle) == diamonds_on(other, triangle)
}

// The edge that leads on from this one to its apex.
pub spec fn to_apex(hexagon: Hexagon, edge: Edge, side: Side) -> Edge {
  require hexagon.is_inner(edge)

  Edge { start: edge.end(), axis: edge.axis.next(side) }
}

// A fold is an uncovered edge whose two apexes are equally near to the viewer.
pub proof fn fold_has_level_apexes(hexagon: Hexagon, diamonds: SpecSet<Edge>, edge: Edge) {
  require is_tiling(hexagon, diamonds), hexagon.is_inner(edge)
  claim separates(hexagon, diamonds, edge)
    == (not diamonds.has(edge)
      and diamonds.has(to_apex(hexagon, edge, :left))
        == diamonds.has(to_apex(hexagon, edge, :right)))
}

// Another tiling keeps one of the key's folds just when both pairs of points rise together.
pub proof fn fold_ties_points(
  hexagon: Hexagon,
  key: SpecSet<Edge>,
  other: SpecSet<Edge>,
  fold: Edge,
) {
  require is_tiling(hexagon, key), is_tiling(hexagon, other), separates(hexagon, key, fold)
  claim rise(hexagon, key, other, fold.start) >= rise(hexagon, key, other, fold.end())
  claim separates(hexagon, other, fold)
    == (rise(hexagon, key, other, fold.start) == rise(hexagon, key, other, fold.end())
      and rise(hexagon, key, other, fold.apex(:left))
        == rise(hexagon, key, other, fold.apex(:right)))

  fold_has_level_apexes(hexagon, key, fold)
  fold_has_level_apexes(hexagon, other, fold)
  rise_along(hexagon, key, other, fold)
  rise_along(hexagon, key, other, to_apex(hexagon, fold, :left))
  rise_along(hexagon, key, other, to_apex(hexagon, fold, :right))
}
