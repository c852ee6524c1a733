// Why a search that fails shows a second tiling: the points that it reached pull no others, so they
// can all rise by one cube.
part of needed_clues

spec fn holds_pull(
  key: Tiling,
  clues: Set<Edge>,
  points: SpecSet<Point>,
  point: Point,
  link: Link,
) -> Bool {
  key.hexagon.has_point(point)
    and if pulled(key, clues, point, link) is some(next) { points.has(next) }
}

spec fn is_closed(key: Tiling, clues: Set<Edge>, points: SpecSet<Point>) -> Bool {
  opaque

  every point: Point {
    if points.has(point) {
      every link: Link { holds_pull(key, clues, points, point, link) }
    }
  }
}

spec fn can_rise_without(key: Tiling, clues: Set<Edge>, from: Point, to: Point) -> Bool {
  any points: SpecSet<Point> {
    is_closed(key, clues, points) and points.has(from) and not points.has(to)
  }
}

spec fn edges_from(points: [Point]) -> SpecSet<Edge> {
  claim every edge: Edge { result.has(edge) == points.has(edge.start) }

  start = points.last() else return SpecSet<Edge>()
  edges_from(points[..points.size - 1])
    .with_key(Edge { start, axis: :x })
    .with_key(Edge { start, axis: :y })
    .with_key(Edge { start, axis: :z })
}

spec fn is_covered_after(key: Tiling, points: SpecSet<Point>, edge: Edge) -> Bool {
  key.hexagon.is_inner(edge)
    and Int(as_spec(key.diamonds).has(edge))
        + Int(points.has(edge.start))
        - Int(points.has(edge.end()))
      == 1
}

// The key's diamonds after the points have risen.
spec fn raised(key: Tiling, points: SpecSet<Point>) -> SpecSet<Edge> {
  opaque

  claim every edge: Edge { result.has(edge) == is_covered_after(key, points, edge) }

  as_spec(key.diamonds)
    .union(edges_from(points.keys()))
    .filter(edge => is_covered_after(key, points, edge))
}

proof fn raised_edge(key: Tiling, clues: Set<Edge>, points: SpecSet<Point>, edge: Edge) {
  require is_closed(key, clues, points), key.hexagon.has_edge(edge)
  claim change(as_spec(key.diamonds), raised(key, points), edge)
    == Int(points.has(edge.start)) - Int(points.has(edge.end()))

  unfold is_closed(key, clues, points)
  prove edge.end().edge_in(edge.axis) == edge
  prove if points.has(edge.start) {
    holds_pull(key, clues, points, edge.start, Link { axis: edge.axis, way: :forward })
  }

  prove if points.has(edge.end()) {
    holds_pull(key, clues, points, edge.end(), Link { axis: edge.axis, way: :back })
  }

  prove if as_spec(key.diamonds).has(edge) { key.hexagon.is_inner(edge) }
  prove raised(key, points).has(edge) == is_covered_after(key, points, edge)
}

proof fn raised_is_tiling(key: Tiling, clues: Set<Edge>, points: SpecSet<Point>) {
  require is_closed(key, clues, points)
  claim is_tiling(key.hexagon, raised(key, points))

  prove every triangle: Triangle {
    if key.hexagon.has_triangle(triangle) { diamonds_on(raised(key, points), triangle) == 1 }
  } by {
    raised_edge(key, clues, points, triangle.edge(:x))
    raised_edge(key, clues, points, triangle.edge(:y))
    raised_edge(key, clues, points, triangle.edge(:z))
  }
}

proof fn raised_fold(key: Tiling, clues: Set<Edge>, points: SpecSet<Point>, fold: Edge) {
  require is_closed(key, clues, points), separates(key.hexagon, as_spec(key.diamonds), fold)
  claim separates(key.hexagon, raised(key, points), fold)
    == (points.has(fold.start) == points.has(fold.end())
      and points.has(fold.apex(:left)) == points.has(fold.apex(:right)))

  raised_is_tiling(key, clues, points)
  fold_has_level_apexes(key.hexagon, as_spec(key.diamonds), fold)
  fold_has_level_apexes(key.hexagon, raised(key, points), fold)
  raised_edge(key, clues, points, fold)
  raised_edge(key, clues, points, to_apex(key.hexagon, fold, :left))
  raised_edge(key, clues, points, to_apex(key.hexagon, fold, :right))
}

proof fn raised_keeps_clue(key: Tiling, clues: Set<Edge>, points: SpecSet<Point>, clue: Edge) {
  require is_closed(key, clues, points), clues.has(clue)
  require key.hexagon.is_inner(clue), separates(key.hexagon, as_spec(key.diamonds), clue)
  claim separates(key.hexagon, raised(key, points), clue)

  raised_fold(key, clues, points, clue)
  (left, right) = (clue.apex(:left), clue.apex(:right))
  prove left.forward(clue.axis.next(:right)) == clue.start
  prove right.forward(clue.axis.next(:left)) == clue.start
  prove clue.end().edge_in(clue.axis) == clue
  prove if points.has(clue.start) {
    holds_pull(key, clues, points, clue.start, Link { axis: clue.axis, way: :forward })
  }

  prove if points.has(clue.end()) {
    holds_pull(key, clues, points, clue.end(), Link { axis: clue.axis, way: :back })
  }

  prove if points.has(left) {
    holds_pull(key, clues, points, left, Link { axis: clue.axis, way: :across_right })
  }

  prove if points.has(right) {
    holds_pull(key, clues, points, right, Link { axis: clue.axis, way: :across_left })
  }
}

proof fn raised_is_solution(key: Tiling, clues: Set<Edge>, points: SpecSet<Point>) {
  require fits(key, clues), is_closed(key, clues, points)
  claim is_solution(key.hexagon, as_spec(clues), raised(key, points))

  raised_is_tiling(key, clues, points)
  prove every clue: Edge {
    if as_spec(clues).has(clue) { separates(key.hexagon, raised(key, points), clue) }
  } by {
    raised_keeps_clue(key, clues, points, clue)
  }
}

proof fn loose_pair_needs_clue(key: Tiling, others: Set<Edge>, clue: Edge) {
  require fits(key, others),
    key.hexagon.is_inner(clue),
    separates(key.hexagon, as_spec(key.diamonds), clue)
  require can_rise_without(key, others, clue.start, clue.end())
    or can_rise_without(key, others, clue.apex(:left), clue.apex(:right))
    or can_rise_without(key, others, clue.apex(:right), clue.apex(:left))
  claim not is_implied(key.hexagon, as_spec(others), clue)

  prove every points: SpecSet<Point> {
    if is_closed(key, others, points) and is_implied(key.hexagon, as_spec(others), clue) {
      points.has(clue.start) == points.has(clue.end())
        and points.has(clue.apex(:left)) == points.has(clue.apex(:right))
    }
  } by {
    raised_is_solution(key, others, points)
    raised_fold(key, others, points, clue)
  }
}
