test "an edge is a side of both triangles beside it" (x: i16, y: i16, axis: Axis, side: Side) {
  edge = Edge { start: Point { x, y }, axis }
  triangle = edge.triangle(side)
  expect triangle.edge(axis) == edge

  corners = Set.of([edge.start, edge.end(), edge.apex(side)])
  expect Set.of(Axis.all.map(along => triangle.edge(along).start)) == corners
  expect Set.of(Axis.all.map(along => triangle.edge(along).end())) == corners
  expect edge.apex(:left) != edge.apex(:right)
}

test "a step back undoes a step forward" (x: i16, y: i16, axis: Axis) {
  expect Point { x, y }.forward(axis).back(axis) == Point { x, y }
}

test "a hexagon has the right numbers of triangles and inner edges" {
  size = each(1..=6)
  hexagon = Hexagon { size }
  var triangles = 0
  for x in -9..=9 {
    for y in -9..=9 {
      triangles += Side.all.count(side => hexagon.has_triangle(Triangle {
        top: Point { x, y },
        side,
      }))
    }
  }

  expect triangles == 6 * size * size
  expect hexagon.inner_edges().size == 9 * size * size - 3 * size
}
