// Why the few edges that a board looks at are all that matter.
part of board

proof fn has_an_inner_edge(hexagon: Hexagon, triangle: Triangle) {
  claim hexagon.has_triangle(triangle) == any edge: Edge {
    hexagon.is_inner(edge) and edge.triangle(triangle.side) == triangle
  }
}

proof fn three_diamonds_on(hexagon: Hexagon, triangle: Triangle) {
  require hexagon.has_triangle(triangle)
  claim every diamond: Edge {
    is_on(hexagon, diamond, triangle)
      == (hexagon.is_inner(diamond) and diamond == triangle.edge(diamond.axis))
  }
}

proof fn open_diamond_has_free_halves(position: Position, diamond: Edge) {
  require position.is_open(diamond)
  claim position.is_free(diamond.triangle(:left)), position.is_free(diamond.triangle(:right))
  claim every triangle: Triangle {
    is_on(position.hexagon, diamond, triangle)
      == (triangle == diamond.triangle(:left) or triangle == diamond.triangle(:right))
  }
}

// The other diamond covers this edge of one of the diamond's triangles, or meets it there.
spec fn is_rival(clues: SpecSet<Edge>, diamond: Edge, side: Side, axis: Axis, other: Edge) -> Bool {
  require diamond.start.has_room(9)

  edge = diamond.triangle(side).edge(axis)
  other == edge or clues.has(edge) and other == edge.triangle(side.opposite()).edge(diamond.axis)
}

proof fn halves_and_rivals(hexagon: Hexagon, clues: SpecSet<Edge>, diamond: Edge) {
  require hexagon.is_inner(diamond)
  claim every triangle: Triangle {
    is_on(hexagon, diamond, triangle)
      == (triangle == diamond.triangle(:left) or triangle == diamond.triangle(:right))
  }

  claim every other: Edge {
    if hexagon.is_inner(other) {
      clash(hexagon, clues, other, diamond) == any axis: Axis {
        is_rival(clues, diamond, :left, axis, other)
          or is_rival(clues, diamond, :right, axis, other)
      }
    }
  }
}
