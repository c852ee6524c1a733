// Tilings of the hexagon, which are also pictures of stacks of cubes.
//
// A diamond is two triangles that share an edge, and it's named by that edge, which it covers. The
// edge's axis is the diamond's direction: in the room, it's a cube's face that looks along that
// axis.
import ./grid { Axis, Edge, Hexagon, Point, Triangle }
import ./rules { as_spec, diamonds_on, is_tiling, separates }
import ./proofs/folds

part proofs/tiling

pub type Tiling { pub readonly hexagon: Hexagon, pub readonly diamonds: Set<Edge> }
  claim is_tiling(@hexagon, as_spec(@diamonds))

// The room with no cubes in it: a floor and two walls.
pub fn Tiling.empty_room(hexagon: Hexagon) -> Tiling {
  claim result.hexagon == hexagon

  diamonds = Set.of(hexagon.inner_edges().filter(edge => is_in_empty_room(edge)))
  proof empty_room_is_tiled(hexagon, as_spec(diamonds))
  Tiling { hexagon, diamonds }
}

fn is_in_empty_room(diamond: Edge) -> Bool {
  Point { x, y } = diamond.start
  match diamond.axis {
    :x => x < 0 and x < y
    :y => y < 0 and y < x
    :z => x > 0 and y > 0
  }
}

pub fn Tiling.covers(self, edge: Edge) -> Bool { @diamonds.has(edge) }

// Returns the direction of the diamond that one of the hexagon's triangles belongs to.
pub fn Tiling.direction(self, triangle: Triangle) -> Axis {
  if @covers(triangle.edge(:x)) { :x } else if @covers(triangle.edge(:y)) { :y } else { :z }
}

// A fold is an inner edge that separates diamonds of different directions.
pub fn Tiling.is_fold(self, edge: Edge) -> Bool {
  claim result == separates(@hexagon, as_spec(@diamonds), edge) by {
    if @hexagon.is_inner(edge) {
      folds.one_diamond_beside(@hexagon, as_spec(@diamonds), edge, :left)
      folds.one_diamond_beside(@hexagon, as_spec(@diamonds), edge, :right)
    }
  }

  @hexagon.is_inner(edge) and @direction(edge.triangle(:left)) != @direction(edge.triangle(:right))
}

// A cube can only go into a nook, where it has something below it and behind it on both sides. In
// the picture, a nook is a point where three diamonds meet, and the cube turns them around. Returns
// false if there's no nook at the point.
pub fn Tiling.add_cube(edit self, point: Point) -> Bool {
  claim @hexagon == old @hexagon
  claim result
    == (@hexagon.has_point(point) and every axis: Axis { (old @diamonds).has(point.edge_in(axis)) })
  claim every edge: Edge {
    @diamonds.has(edge)
      == if result {
        is_after_cube(@hexagon, as_spec(old @diamonds), point, edge)
      } else {
        (old @diamonds).has(edge)
      }
  }

  if not @hexagon.has_point(point) { return false }
  if not Axis.all.all(axis => @covers(point.edge_in(axis))) { return false }

  spec before = as_spec(@diamonds)
  for at, axis in Axis.all {
    invariant every edge: Edge {
      @diamonds.has(edge)
        == if Int(edge.axis) < at {
          is_after_cube(@hexagon, before, point, edge)
        } else {
          before.has(edge)
        }
    }

    @diamonds.swap_remove(point.edge_in(axis))
    @diamonds.add(Edge { start: point, axis })
  }

  proof cube_keeps_tiling(@hexagon, before, as_spec(@diamonds), point)
  true
}

// The three diamonds that covered edges into the point now cover those out of it, and no other
// moves.
spec fn is_after_cube(hexagon: Hexagon, before: SpecSet<Edge>, point: Point, edge: Edge) -> Bool {
  require hexagon.has_point(point)

  edge.start == point or (before.has(edge) and edge != point.edge_in(edge.axis))
}
