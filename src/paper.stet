// The rules once more, in terms of dots on paper and the distances between them. This calls none of
// the grid's code, so a slip there can't change what these say. Only claims use them.
//
// As in rules.stet, a diamond is named by the line that it covers, which its two triangles share.
import ./grid { Edge }

// A place to the right of the center and below it. If a line is 2 long, then columns are √3 apart,
// and rows are 1 apart.
pub spec data Dot { column: Int, row: Int }

// These two say where an Edge is on the paper, which is all that the rules know about one.
pub spec fn first_dot(line: Edge) -> Dot {
  Dot { column: line.start.y - line.start.x, row: line.start.x + line.start.y }
}

pub spec fn second_dot(line: Edge) -> Dot {
  Dot { column, row } = first_dot(line)
  match line.axis {
    :x => Dot { column: column - 1, row: row + 1 }
    :y => Dot { column: column + 1, row: row + 1 }
    :z => Dot { column, row: row - 2 }
  }
}

// The grid has a dot in every other row of each column. The hexagon's corners are `size` lines from
// its center, with one straight above it.
pub spec fn is_in_hexagon(size: Int, dot: Dot) -> Bool {
  (dot.column + dot.row) % 2 == 0
    and dot.column.abs() <= size
    and dot.column.abs() + dot.row.abs() <= 2 * size
}

// The dots are one line apart, as 3 * across² + down² is 2².
pub spec fn are_neighbors(a: Dot, b: Dot) -> Bool {
  (across, down) = ((a.column - b.column).abs(), (a.row - b.row).abs())
  across == 1 and down == 1 or across == 0 and down == 2
}

pub spec fn is_triangle(size: Int, a: Dot, b: Dot, c: Dot) -> Bool {
  is_in_hexagon(size, a)
    and is_in_hexagon(size, b)
    and is_in_hexagon(size, c)
    and are_neighbors(a, b)
    and are_neighbors(b, c)
    and are_neighbors(c, a)
}

// True if the dot makes one of the hexagon's triangles with this line.
pub spec fn is_tip(size: Int, line: Edge, tip: Dot) -> Bool {
  is_triangle(size, first_dot(line), second_dot(line), tip)
}

pub spec fn is_between_triangles(size: Int, line: Edge) -> Bool {
  any one: Dot {
    any other: Dot {
      one != other and is_tip(size, line, one) and is_tip(size, line, other)
    }
  }
}

// A triangle belongs to a diamond if the covered line is one of its sides.
pub spec fn belongs_to(diamond: Edge, a: Dot, b: Dot, c: Dot) -> Bool {
  (first, second) = (first_dot(diamond), second_dot(diamond))
  (first == a or first == b or first == c) and (second == a or second == b or second == c)
}

pub spec fn belongs_to_just_one(diamonds: SpecSet<Edge>, a: Dot, b: Dot, c: Dot) -> Bool {
  any diamond: Edge {
    diamonds.has(diamond) and belongs_to(diamond, a, b, c) and every other: Edge {
      if diamonds.has(other) and belongs_to(other, a, b, c) { other == diamond }
    }
  }
}

// Every diamond lies in the hexagon, and every small triangle belongs to exactly one.
pub spec fn is_tiling(size: Int, diamonds: SpecSet<Edge>) -> Bool {
  opaque

  (every diamond: Edge {
    if diamonds.has(diamond) { is_between_triangles(size, diamond) }
  })
    and every a: Dot {
      every b: Dot {
        every c: Dot {
          if is_triangle(size, a, b, c) { belongs_to_just_one(diamonds, a, b, c) }
        }
      }
    }
}

// Two diamonds have the same direction if the lines that they cover are parallel.
pub spec fn have_same_direction(one: Edge, other: Edge) -> Bool {
  second_dot(one).column - first_dot(one).column
    == second_dot(other).column - first_dot(other).column
}

// True if the diamond has one of the two triangles that are beside the line.
pub spec fn is_beside(size: Int, diamond: Edge, line: Edge) -> Bool {
  any tip: Dot {
    is_tip(size, line, tip) and belongs_to(diamond, first_dot(line), second_dot(line), tip)
  }
}

// No diamond covers the bold line, and the two beside it have different directions.
pub spec fn separates(size: Int, diamonds: SpecSet<Edge>, bold: Edge) -> Bool {
  opaque

  is_between_triangles(size, bold) and not diamonds.has(bold) and any one: Edge {
    any other: Edge {
      diamonds.has(one)
        and is_beside(size, one, bold)
        and diamonds.has(other)
        and is_beside(size, other, bold)
        and not have_same_direction(one, other)
    }
  }
}

pub spec fn is_solution(size: Int, clues: SpecSet<Edge>, diamonds: SpecSet<Edge>) -> Bool {
  is_tiling(size, diamonds) and every bold: Edge {
    if clues.has(bold) { separates(size, diamonds, bold) }
  }
}
