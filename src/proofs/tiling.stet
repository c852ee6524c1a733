// Why the empty room is a tiling, and adding a cube keeps it one.
part of tiling

proof fn empty_room_is_tiled(hexagon: Hexagon, diamonds: SpecSet<Edge>) {
  require every edge: Edge {
    diamonds.has(edge) == (hexagon.is_inner(edge) and is_in_empty_room(edge))
  }

  claim is_tiling(hexagon, diamonds)
}

proof fn cube_keeps_tiling(
  hexagon: Hexagon,
  before: SpecSet<Edge>,
  after: SpecSet<Edge>,
  point: Point,
) {
  require is_tiling(hexagon, before), hexagon.has_point(point)
  require before.has(point.edge_in(:x)),
    before.has(point.edge_in(:y)),
    before.has(point.edge_in(:z))
  require every edge: Edge {
    after.has(edge) == is_after_cube(hexagon, before, point, edge)
  }

  claim is_tiling(hexagon, after)
}
