// Why the search reaches just the points that a chain of pulls leads to.
part of needed_clues

spec fn is_pulled(key: Tiling, clues: Set<Edge>, point: Point, next: Point) -> Bool {
  opaque

  key.hexagon.has_point(point) and any link: Link { pulled(key, clues, point, link) == some(next) }
}

// Every point that was reached follows `from`. The first `done` aren't `to`, and all that they pull
// has been reached.
spec fn is_search(
  key: Tiling,
  clues: Set<Edge>,
  from: Point,
  to: Point,
  reached: Set<Point>,
  done: Int,
) -> Bool {
  opaque

  0 <= done <= reached.size
    and reached.has(from)
    and (every point: Point {
      if reached.has(point) {
        key.hexagon.has_point(point) and follows(key, clues, from, point)
      }
    })
    and every i in 0..done {
      reached.keys()[i] != to and holds_all_pulled(key, clues, reached, reached.keys()[i])
    }
}

spec fn holds_all_pulled(key: Tiling, clues: Set<Edge>, reached: Set<Point>, point: Point) -> Bool {
  every next: Point {
    if is_pulled(key, clues, point, next) { reached.has(next) }
  }
}

proof fn search_goes_on(
  key: Tiling,
  clues: Set<Edge>,
  from: Point,
  to: Point,
  before: Set<Point>,
  after: Set<Point>,
  done: Int,
) {
  require fits(key, clues), is_search(key, clues, from, to, before, done), 0 <= done < before.size
  require before.keys()[done] != to, before.keys().is_prefix_of(after.keys())
  require every next: Point {
    after.has(next) == (before.has(next) or is_pulled(key, clues, before.keys()[done], next))
  }

  claim is_search(key, clues, from, to, after, done + 1)

  point = before.keys()[done]
  prove every next: Point {
    if is_pulled(key, clues, point, next) {
      key.hexagon.has_point(next) and follows(key, clues, from, next)
    }
  } by {
    pulled_point_follows(key, clues, from, point, next)
  }
}

proof fn pulled_point_follows(
  key: Tiling,
  clues: Set<Edge>,
  from: Point,
  point: Point,
  next: Point,
) {
  require fits(key, clues),
    key.hexagon.has_point(point),
    follows(key, clues, from, point),
    is_pulled(key, clues, point, next)
  claim key.hexagon.has_point(next), follows(key, clues, from, next)

  prove every link: Link {
    if pulled(key, clues, point, link) == some(next) {
      key.hexagon.has_point(next) and follows(key, clues, from, next)
    }
  } by {
    pull_extends_chain(key, clues, from, point, link, next)
  }
}

proof fn finished_search_is_closed(
  key: Tiling,
  clues: Set<Edge>,
  from: Point,
  to: Point,
  reached: Set<Point>,
) {
  require is_search(key, clues, from, to, reached, reached.size)
  claim can_rise_without(key, clues, from, to)

  points = SpecSet.of(reached.keys())
  prove every point: Point { points.has(point) == reached.has(point) }
}

// The hexagon lies in a square of this many points.
spec fn most_points(hexagon: Hexagon) -> Int { (2 * hexagon.size + 1) * (2 * hexagon.size + 1) }

// Numbers the points of that square, row by row.
spec fn number_of(hexagon: Hexagon, point: Point) -> Int {
  (point.x + hexagon.size) * (2 * hexagon.size + 1) + point.y + hexagon.size
}

proof fn search_stays_small(
  key: Tiling,
  clues: Set<Edge>,
  from: Point,
  to: Point,
  reached: Set<Point>,
  done: Int,
) {
  require is_search(key, clues, from, to, reached, done)
  claim reached.size <= most_points(key.hexagon)

  pigeonhole_in_range(
    reached.keys(),
    point => number_of(key.hexagon, point),
    0,
    most_points(key.hexagon),
  )
}
