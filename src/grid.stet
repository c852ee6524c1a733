// The triangular grid, and the hexagon that's cut from it.
//
// The grid is what you see when you look into the corner of a room along its diagonal. The room's
// x axis points to the lower left, its y axis to the lower right and its z axis straight up, so the
// place (x, y, z) is seen at the grid point (x - z, y - z).

// The hexagon has to be read from one printed page. At this size, an edge is under 3 mm long.
pub const max_size = 30

pub type SideLength = Int where 1 <= it <= max_size

pub type Axis = x | y | z

pub data Point { x: Int, y: Int }

// A line of length one. It runs forward along its axis, so each edge has just one name.
pub data Edge { start: Point, axis: Axis }

pub type Side = left | right

// Every small triangle has one upright edge, and lies to the left or the right of it. `top` is the
// upper end of that edge.
pub data Triangle { top: Point, side: Side }

// A regular hexagon around the point (0, 0), with `size` edges along each of its sides.
pub data Hexagon { size: SideLength }

// True if this many steps from here can't overflow, as is so anywhere near a hexagon.
pub fn Point.has_room(self, steps: u8) -> Bool {
  (low, high) = (Int.min_value() + steps, Int.max_value() - steps)
  low <= @x <= high and low <= @y <= high
}

pub fn Point.forward(self, axis: Axis) -> Point {
  match axis {
    :x => Point { x: @x + 1, y: @y }
    :y => Point { x: @x, y: @y + 1 }
    :z => Point { x: @x - 1, y: @y - 1 }
  }
}

pub fn Point.back(self, axis: Axis) -> Point {
  match axis {
    :x => Point { x: @x - 1, y: @y }
    :y => Point { x: @x, y: @y - 1 }
    :z => Point { x: @x + 1, y: @y + 1 }
  }
}

// Returns the edge that ends at this point.
pub fn Point.edge_in(self, axis: Axis) -> Edge {
  require @has_room(1)
  claim never panics

  Edge { start: @back(axis), axis }
}

pub fn Side.opposite(self) -> Side {
  if self is :left { :right } else { :left }
}

// Returns the axis that follows this one, going forward around a triangle on the given side.
pub fn Axis.next(self, side: Side) -> Axis {
  match (self, side) {
    (:x, :left) | (:z, :right) => :y
    (:y, :left) | (:x, :right) => :z
    (:z, :left) | (:y, :right) => :x
  }
}

pub fn Edge.end(self) -> Point {
  require @start.has_room(1)
  claim never panics

  @start.forward(@axis)
}

// Returns the corner that faces this edge, in the triangle beside it.
pub fn Edge.apex(self, side: Side) -> Point { @end().forward(@axis.next(side)) }

// Every edge lies between a left triangle and a right one.
pub fn Edge.triangle(self, side: Side) -> Triangle {
  require @start.has_room(2)
  claim never panics

  top = match (@axis, side) {
    (:z, _) => @end()
    (:x, :left) | (:y, :right) => @start
    (:y, :left) | (:x, :right) => @apex(side)
  }

  Triangle { top, side }
}

// Every triangle has one edge along each axis.
pub fn Triangle.edge(self, axis: Axis) -> Edge {
  require @top.has_room(1)
  claim never panics

  start = match (axis, @side) {
    (:z, _) => @top.back(:z)
    (:x, :left) | (:y, :right) => @top
    (:y, :left) => @top.forward(:x)
    (:x, :right) => @top.forward(:y)
  }

  Edge { start, axis }
}

pub fn Hexagon.has_point(self, point: Point) -> Bool {
  -@size <= point.x <= @size and -@size <= point.y <= @size and -@size <= point.x - point.y <= @size
}

pub fn Hexagon.has_edge(self, edge: Edge) -> Bool {
  @has_point(edge.start) and @has_point(edge.end())
}

pub fn Hexagon.has_triangle(self, triangle: Triangle) -> Bool {
  @has_point(triangle.top) and @has_edge(triangle.edge(:x)) and @has_edge(triangle.edge(:y))
}

// An inner edge has one of the hexagon's triangles on each side, so it isn't part of the rim.
pub fn Hexagon.is_inner(self, edge: Edge) -> Bool {
  @has_edge(edge) and @has_point(edge.apex(:left)) and @has_point(edge.apex(:right))
}

pub fn Hexagon.inner_edges(self) -> List<Edge> {
  claim every edge: Edge { result.has(edge) == @is_inner(edge) }

  var edges = List<Edge>()
  for x in -@size..@size + 1 {
    for y in -@size..@size + 1 {
      invariant every edge: Edge {
        edges.has(edge)
          == (@is_inner(edge) and (edge.start.x < x or edge.start.x == x and edge.start.y < y))
      }

      edges.append(@inner_edges_from(Point { x, y }))
    }
  }

  edges
}

fn Hexagon.inner_edges_from(self, start: Point) -> List<Edge> {
  claim every edge: Edge {
    result.has(edge) == (@is_inner(edge) and edge.start == start)
  }

  edges = [Edge { start, axis: :x }, Edge { start, axis: :y }, Edge { start, axis: :z }]
  edges.filter(edge => @is_inner(edge))
}

// Returns the six corners, clockwise from the top.
pub fn Hexagon.corners(self) -> [Point; 6] {
  [
    Point { x: -@size, y: -@size },
    Point { x: -@size, y: 0 },
    Point { x: 0, y: @size },
    Point { x: @size, y: @size },
    Point { x: @size, y: 0 },
    Point { x: 0, y: -@size },
  ]
}
