// Why the rules on the grid and the rules on paper have the same solutions.
import ../grid { Axis, Edge, Hexagon, Point, Side, Triangle }
import ../paper {
  Dot, are_neighbors, belongs_to, belongs_to_just_one, first_dot, have_same_direction, is_beside,
  is_between_triangles, is_in_hexagon, is_tip, is_triangle, second_dot,
}
import ../rules { diamonds_on, direction_on }
import ./folds { one_diamond_beside }

pub proof fn same_solutions(hexagon: Hexagon, clues: SpecSet<Edge>, diamonds: SpecSet<Edge>) {
  claim rules.is_solution(hexagon, clues, diamonds)
    == paper.is_solution(hexagon.size, clues, diamonds)

  if rules.is_tiling(hexagon, diamonds) { tiling_on_paper(hexagon, diamonds) }
  if paper.is_tiling(hexagon.size, diamonds) {
    tiling_on_grid(hexagon, diamonds)
    prove every bold: Edge {
      rules.separates(hexagon, diamonds, bold) == paper.separates(hexagon.size, diamonds, bold)
    } by {
      same_folds(hexagon, diamonds, bold)
    }
  }
}

spec fn dot_of(point: Point) -> Dot { Dot { column: point.y - point.x, row: point.x + point.y } }

proof fn tips_are_apexes(hexagon: Hexagon, line: Edge, tip: Dot) {
  claim is_tip(hexagon.size, line, tip)
    == (hexagon.has_edge(line)
      and (tip == dot_of(line.apex(:left)) and hexagon.has_point(line.apex(:left))
        or tip == dot_of(line.apex(:right)) and hexagon.has_point(line.apex(:right))))
}

proof fn same_inner_edges(hexagon: Hexagon, line: Edge) {
  claim hexagon.is_inner(line) == is_between_triangles(hexagon.size, line)

  prove every tip: Dot {
    if is_tip(hexagon.size, line, tip) {
      hexagon.has_edge(line)
        and (tip == dot_of(line.apex(:left)) and hexagon.has_point(line.apex(:left))
          or tip == dot_of(line.apex(:right)) and hexagon.has_point(line.apex(:right)))
    }
  } by {
    tips_are_apexes(hexagon, line, tip)
  }
}

// The three dots are the triangle's corners, as the diamonds that could have it show.
spec fn is_drawn_at(hexagon: Hexagon, triangle: Triangle, a: Dot, b: Dot, c: Dot) -> Bool {
  hexagon.has_triangle(triangle) and every diamond: Edge {
    belongs_to(diamond, a, b, c) == (diamond == triangle.edge(diamond.axis))
  }
}

proof fn same_count(
  hexagon: Hexagon,
  diamonds: SpecSet<Edge>,
  triangle: Triangle,
  a: Dot,
  b: Dot,
  c: Dot,
) {
  require is_drawn_at(hexagon, triangle, a, b, c)
  claim (diamonds_on(diamonds, triangle) == 1) == belongs_to_just_one(diamonds, a, b, c)
}

proof fn triangle_beside(hexagon: Hexagon, line: Edge, side: Side) {
  require hexagon.has_edge(line), hexagon.has_point(line.apex(side))
  claim is_drawn_at(
    hexagon,
    line.triangle(side),
    first_dot(line),
    second_dot(line),
    dot_of(line.apex(side)),
  )
}

proof fn tiling_on_grid(hexagon: Hexagon, diamonds: SpecSet<Edge>) {
  require paper.is_tiling(hexagon.size, diamonds)
  claim rules.is_tiling(hexagon, diamonds)

  prove every edge: Edge {
    if diamonds.has(edge) { hexagon.is_inner(edge) }
  } by {
    same_inner_edges(hexagon, edge)
  }

  prove every triangle: Triangle {
    if hexagon.has_triangle(triangle) { diamonds_on(diamonds, triangle) == 1 }
  } by {
    upright = triangle.edge(:z)
    prove upright.triangle(triangle.side) == triangle
    triangle_beside(hexagon, upright, triangle.side)

    // On paper, the triangle is its upright side and a tip, and the same diamonds have it there.
    tip = dot_of(upright.apex(triangle.side))
    same_count(hexagon, diamonds, triangle, first_dot(upright), second_dot(upright), tip)
  }
}

proof fn tiling_on_paper(hexagon: Hexagon, diamonds: SpecSet<Edge>) {
  require rules.is_tiling(hexagon, diamonds)
  claim paper.is_tiling(hexagon.size, diamonds)

  prove every edge: Edge {
    if diamonds.has(edge) { is_between_triangles(hexagon.size, edge) }
  } by {
    same_inner_edges(hexagon, edge)
  }

  prove every a: Dot {
    every b: Dot {
      every c: Dot {
        if is_triangle(hexagon.size, a, b, c) { belongs_to_just_one(diamonds, a, b, c) }
      }
    }
  } by {
    if is_triangle(hexagon.size, a, b, c) { triangle_has_one_diamond(hexagon, diamonds, a, b, c) }
  }
}

// One of a triangle's sides is upright, whatever order its corners are given in.
proof fn triangle_has_one_diamond(
  hexagon: Hexagon,
  diamonds: SpecSet<Edge>,
  a: Dot,
  b: Dot,
  c: Dot,
) {
  require rules.is_tiling(hexagon, diamonds), is_triangle(hexagon.size, a, b, c)
  claim belongs_to_just_one(diamonds, a, b, c)

  (one, other, tip) = if a.column == b.column {
    (a, b, c)
  } else if b.column == c.column {
    (b, c, a)
  } else {
    (c, a, b)
  }

  (low, high) = if one.row > other.row { (one, other) } else { (other, one) }
  prove is_triangle(hexagon.size, low, high, tip),
    high == Dot { column: low.column, row: low.row - 2 }
  upright = Edge {
    start: Point { x: (low.row - low.column) / 2, y: (low.row + low.column) / 2 },
    axis: :z,
  }

  prove first_dot(upright) == low, second_dot(upright) == high
  side: Side = if tip.column < low.column { :left } else { :right }
  tips_are_apexes(hexagon, upright, tip)

  same_count(hexagon, diamonds, upright.triangle(side), a, b, c)
}

proof fn same_neighbors(hexagon: Hexagon, diamond: Edge, line: Edge) {
  require hexagon.is_inner(line)
  claim is_beside(hexagon.size, diamond, line)
    == (diamond == line.triangle(:left).edge(diamond.axis)
      or diamond == line.triangle(:right).edge(diamond.axis))

  (left, right) = (dot_of(line.apex(:left)), dot_of(line.apex(:right)))
  prove every tip: Dot {
    is_tip(hexagon.size, line, tip) == (tip == left or tip == right)
  }
}

proof fn same_folds(hexagon: Hexagon, diamonds: SpecSet<Edge>, bold: Edge) {
  require rules.is_tiling(hexagon, diamonds)
  claim rules.separates(hexagon, diamonds, bold) == paper.separates(hexagon.size, diamonds, bold)

  same_inner_edges(hexagon, bold)
  if hexagon.is_inner(bold) {
    one_diamond_beside(hexagon, diamonds, bold, :left)
    one_diamond_beside(hexagon, diamonds, bold, :right)
    left = bold.triangle(:left).edge(direction_on(diamonds, bold.triangle(:left)))
    right = bold.triangle(:right).edge(direction_on(diamonds, bold.triangle(:right)))
    prove every diamond: Edge {
      (diamonds.has(diamond) and is_beside(hexagon.size, diamond, bold))
        == (diamond == left or diamond == right)
    } by {
      same_neighbors(hexagon, diamond, bold)
    }

    prove have_same_direction(left, right) == (left.axis == right.axis)
  }
}
