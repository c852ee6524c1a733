// Why a chain of pulls holds in every solution.
part of needed_clues

// In every solution, `to` rises at least as far as `from`.
spec fn follows(key: Tiling, clues: Set<Edge>, from: Point, to: Point) -> Bool {
  opaque

  every other: SpecSet<Edge> {
    if is_solution(key.hexagon, as_spec(clues), other) {
      rise(key.hexagon, as_spec(key.diamonds), other, from)
        <= rise(key.hexagon, as_spec(key.diamonds), other, to)
    }
  }
}

proof fn pull_extends_chain(
  key: Tiling,
  clues: Set<Edge>,
  from: Point,
  point: Point,
  link: Link,
  next: Point,
) {
  require fits(key, clues), key.hexagon.has_point(point), follows(key, clues, from, point)
  require pulled(key, clues, point, link) == some(next)
  claim key.hexagon.has_point(next), follows(key, clues, from, next)

  prove every other: SpecSet<Edge> {
    if is_solution(key.hexagon, as_spec(clues), other) {
      rise(key.hexagon, as_spec(key.diamonds), other, point)
        <= rise(key.hexagon, as_spec(key.diamonds), other, next)
    }
  } by {
    pull_holds(key, clues, other, point, link, next)
  }
}

proof fn pull_holds(
  key: Tiling,
  clues: Set<Edge>,
  other: SpecSet<Edge>,
  point: Point,
  link: Link,
  next: Point,
) {
  require fits(key, clues),
    key.hexagon.has_point(point),
    is_solution(key.hexagon, as_spec(clues), other)
  require pulled(key, clues, point, link) == some(next)
  claim rise(key.hexagon, as_spec(key.diamonds), other, point)
    <= rise(key.hexagon, as_spec(key.diamonds), other, next)

  axis = link.axis
  if link.way is :forward {
    rise_along(key.hexagon, as_spec(key.diamonds), other, Edge { start: point, axis })
  } else if link.way is :back {
    prove point.edge_in(axis).end() == point
    rise_along(key.hexagon, as_spec(key.diamonds), other, point.edge_in(axis))
  } else {
    toward: Side = if link.way is :across_left { :left } else { :right }
    clue = Edge { start: point.forward(axis.next(toward)), axis }
    prove as_spec(clues).has(clue)
    prove point == clue.apex(:left) or point == clue.apex(:right) by { cases axis, toward }
    fold_ties_points(key.hexagon, as_spec(key.diamonds), other, clue)
  }
}

proof fn ties_imply_clue(key: Tiling, others: Set<Edge>, clue: Edge) {
  require separates(key.hexagon, as_spec(key.diamonds), clue)
  require follows(key, others, clue.start, clue.end())
  require follows(key, others, clue.apex(:left), clue.apex(:right))
  require follows(key, others, clue.apex(:right), clue.apex(:left))
  claim is_implied(key.hexagon, as_spec(others), clue)

  prove every other: SpecSet<Edge> {
    if is_solution(key.hexagon, as_spec(others), other) { separates(key.hexagon, other, clue) }
  } by {
    fold_ties_points(key.hexagon, as_spec(key.diamonds), other, clue)
  }
}
