// A puzzle as a child with a pencil has it, and the moves that can be made on it. A board isn't
// given the key, so its moves come from the bold edges and the placed diamonds alone.
import ./grid { Axis, Edge, Hexagon, Side, Triangle }

// A diamond is open if both its triangles are free, it covers no bold edge, and it wouldn't meet a
// placed diamond of its own direction across a bold edge.
pub type Board { clues: Set<Edge>, free: Set<Triangle>, pub readonly open: Set<Edge> }

pub fn Board.new(hexagon: Hexagon, clues: Set<Edge>) -> Board {
  edges = hexagon.inner_edges()
  free = Set.of(edges.flat_map(edge => [edge.triangle(:left), edge.triangle(:right)]))
  Board { clues, free, open: Set.of(edges.filter(edge => not clues.has(edge))) }
}

pub fn Board.is_finished(self) -> Bool { @free.is_empty() }

pub fn Board.place(edit self, diamond: Edge) {
  for side in Side.all {
    half = diamond.triangle(side)
    @free.swap_remove(half)
    for axis in Axis.all {
      edge = half.edge(axis)
      @open.swap_remove(edge)
      if @clues.has(edge) {
        @open.swap_remove(edge.triangle(side.opposite()).edge(diamond.axis))
      }
    }
  }
}

// Returns how many open diamonds the triangle has.
fn Board.ways(self, triangle: Triangle) -> Int {
  Axis.all.count(axis => @open.has(triangle.edge(axis)))
}

// True if this open diamond is the only one on either of its triangles.
pub fn Board.is_forced(self, diamond: Edge) -> Bool {
  @ways(diamond.triangle(:left)) == 1 or @ways(diamond.triangle(:right)) == 1
}

// If a trial places this open diamond, returns which of its triangles is tried.
pub fn Board.trial_for(self, diamond: Edge) -> Side? {
  side: Side = if @others_fail(diamond, :left) {
    :left
  } else if @others_fail(diamond, :right) {
    :right
  } else {
    return none
  }

  if @leads_to_dead_end(diamond) { none } else { side }
}

// True if every other open diamond on one of this diamond's triangles leads to a dead end.
fn Board.others_fail(self, diamond: Edge, side: Side) -> Bool {
  Axis.all.all(axis => {
    other = diamond.triangle(side).edge(axis)
    other == diamond or not @open.has(other) or @leads_to_dead_end(other)
  })
}

// True if placing this open diamond, and then forced moves alone, leaves a free triangle with no
// open diamond.
fn Board.leads_to_dead_end(self, diamond: Edge) -> Bool {
  var board = copy self
  board.place(diamond)
  loop {
    tight = board.free.keys().first_where(triangle => board.ways(triangle) <= 1) else return false
    axis = Axis.all.first_where(axis => board.open.has(tight.edge(axis))) else return true
    board.place(tight.edge(axis))
  }
}
