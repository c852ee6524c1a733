import random

// The model is a real room, with a height for each column of cubes.
type Room { size: Int, heights: Map<(Int, Int), Int> = Map() }

// The floor and the two back walls count as solid.
fn Room.is_solid(self, x: Int, y: Int, z: Int) -> Bool {
  x < 0 or y < 0 or z < (@heights.get((x, y)) else 0)
}

// Returns a diamond for each face that has solid behind it and air in front of it.
fn Room.faces(self) -> Set<Edge> {
  steps = List.filled_by(@size, at => at)
  var faces = Set<Edge>()
  for u in 0..@size {
    for v in 0..@size {
      x = steps.count(at => @is_solid(at, u, v))
      y = steps.count(at => @is_solid(u, at, v))
      z = steps.count(at => @is_solid(u, v, at))

      // Each is named by the corner that's nearest to the viewer.
      faces.add(Edge { start: seen_at(x, u + 1, v + 1), axis: :x })
      faces.add(Edge { start: seen_at(u + 1, y, v + 1), axis: :y })
      faces.add(Edge { start: seen_at(u + 1, v + 1, z), axis: :z })
    }
  }

  faces
}

fn seen_at(x: Int, y: Int, z: Int) -> Point { Point { x: x - z, y: y - z } }

// Adds a cube that's seen at the point, if there's a place where it would be held up.
fn Room.add_cube(edit self, point: Point) -> Bool {
  for z in 0..@size {
    (x, y) = (point.x + z, point.y + z)
    if x >= @size or y >= @size or @is_solid(x, y, z) { continue }
    if @is_solid(x - 1, y, z) and @is_solid(x, y - 1, z) and @is_solid(x, y, z - 1) {
      @heights[(x, y)] = z + 1
      return true
    }
  }

  false
}

test "a tiling is the picture of the cubes that were added" {
  size = each(1..=4)
  var rng = random.new(each(0..5))
  var tiling = Tiling.empty_room(Hexagon { size }), room = Room { size }
  expect tiling.diamonds == room.faces()

  while room.heights.values().sum() < size * size * size {
    point = Point { x: rng.between(-5, 5), y: rng.between(-5, 5) }
    was_added = tiling.add_cube(point)
    expect was_added == room.add_cube(point)
    if was_added { expect tiling.diamonds == room.faces() }
  }
}

test "the empty room's folds are where its floor and walls meet" {
  room = Tiling.empty_room(Hexagon { size: 2 })
  center = Point { x: 0, y: 0 }
  creases = Axis.all.flat_map(axis => [
    Edge { start: center, axis },
    Edge { start: center.forward(axis), axis },
  ])

  expect Set.of(room.hexagon.inner_edges().filter(edge => room.is_fold(edge))) == Set.of(creases)
}

test "no cube goes far outside the room" {
  var room = Tiling.empty_room(Hexagon { size: 2 })
  expect not room.add_cube(Point { x: Int.min_value(), y: Int.max_value() })
}
