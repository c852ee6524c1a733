// A puzzle as a child with a pencil has it, and the moves that can be made on it. A board isn't
// given the key, so its moves come from the bold edges and the placed diamonds alone.
import ./grid { Axis, Edge, Hexagon, Side, Triangle }
import ./moves { Position, clash, is_on }
import ./proofs/order { fate_at_the_end, forced_move_keeps_fate, is_legal, open_diamond_is_legal }
import ./rules { as_spec }

part proofs/board

// A diamond is open if both its triangles are free, it covers no bold edge, and it wouldn't meet a
// placed diamond of its own direction across a bold edge.
pub type Board {
  clues: Set<Edge>,
  free: Set<Triangle>,
  pub readonly open: Set<Edge>,
  pub readonly position: ProofOnly<Position>,
}
  claim as_spec(@clues) == @position.clues and is_legal(@position)
  claim every triangle: Triangle { @free.has(triangle) == @position.is_free(triangle) }
  claim every diamond: Edge { @open.has(diamond) == @position.is_open(diamond) }

pub fn Board.new(hexagon: Hexagon, clues: Set<Edge>) -> Board {
  claim identical(result.position, Position.blank(hexagon, as_spec(clues)))

  edges = hexagon.inner_edges()
  free = Set.of(edges.map(edge => edge.triangle(:left)) + edges.map(edge => edge.triangle(:right)))
  open = Set.of(edges.filter(edge => not clues.has(edge)))
  prove every triangle: Triangle { free.has(triangle) == hexagon.has_triangle(triangle) } by {
    has_an_inner_edge(hexagon, triangle)
  }

  Board { clues, free, open, position: proof_only(Position.blank(hexagon, as_spec(clues))) }
}

pub fn Board.is_finished(self) -> Bool {
  claim result == @position.is_finished()

  @free.is_empty()
}

pub fn Board.place(edit self, diamond: Edge) {
  proved require @open.has(diamond)
  claim identical(@position, (old @position).after(diamond))

  proof open_diamond_is_legal(@position, diamond)
  proof halves_and_rivals(@position.hexagon, @position.clues, diamond)
  @free.swap_remove(diamond.triangle(:left))
  @free.swap_remove(diamond.triangle(:right))
  close_rivals(edit @open, @clues, diamond, :left)
  close_rivals(edit @open, @clues, diamond, :right)
  @position = proof_only(@position.after(diamond))
}

// Closes the diamonds that share one of this one's triangles, or would meet it across a bold edge.
fn close_rivals(edit open: Set<Edge>, clues: Set<Edge>, diamond: Edge, side: Side) {
  require diamond.start.has_room(9)
  claim every other: Edge {
    open.has(other)
      == ((old open).has(other)
        and not any axis: Axis { is_rival(as_spec(clues), diamond, side, axis, other) })
  }

  for at, axis in Axis.all {
    invariant every other: Edge {
      open.has(other)
        == ((old open).has(other) and not any done: Axis {
          Int(done) < at and is_rival(as_spec(clues), diamond, side, done, other)
        })
    }

    edge = diamond.triangle(side).edge(axis)
    open.swap_remove(edge)
    if clues.has(edge) {
      open.swap_remove(edge.triangle(side.opposite()).edge(diamond.axis))
    }
  }
}

// Returns how many open diamonds the triangle has.
fn Board.ways(self, triangle: Triangle) -> Int {
  proved require @free.has(triangle)
  claim (result == 0) == @position.is_stranded(triangle), result >= 0
  claim every diamond: Edge {
    @position.is_only_on(diamond, triangle)
      == (result == 1 and @position.is_open_on(diamond, triangle))
  }

  proof three_diamonds_on(@position.hexagon, triangle)
  Axis.all.count(axis => @open.has(triangle.edge(axis)))
}

// True if this diamond is the only open one on either of its triangles.
pub fn Board.is_forced(self, diamond: Edge) -> Bool {
  claim result == @position.is_forced(diamond)

  if not @open.has(diamond) { return false }

  proof open_diamond_has_free_halves(@position, diamond)
  @ways(diamond.triangle(:left)) == 1 or @ways(diamond.triangle(:right)) == 1
}

// If a trial places this open diamond, returns which of its triangles is tried.
pub fn Board.trial_for(self, diamond: Edge) -> Side? {
  proved require @open.has(diamond)
  claim if result is some(tried) { @position.is_trial(diamond, diamond.triangle(tried)) }
  claim (result is not none) == @position.has_trial_for(diamond)

  proof open_diamond_has_free_halves(@position, diamond)
  side: Side = if @others_fail(diamond, :left) {
    :left
  } else if @others_fail(diamond, :right) {
    :right
  } else {
    return none
  }

  if @leads_to_dead_end(diamond) { none } else { side }
}

// True if every other open diamond on one of this diamond's triangles leads to a dead end.
fn Board.others_fail(self, diamond: Edge, side: Side) -> Bool {
  proved require @open.has(diamond)
  claim result == every other: Edge {
    if @position.is_open_on(other, diamond.triangle(side)) and other != diamond {
      @position.after(other).is_doomed()
    }
  }

  proof open_diamond_has_free_halves(@position, diamond)
  proof three_diamonds_on(@position.hexagon, diamond.triangle(side))
  Axis.all.all(axis => {
    other = diamond.triangle(side).edge(axis)
    other == diamond or not @open.has(other) or @leads_to_dead_end(other)
  })
}

// True if placing this open diamond, and then forced moves alone, leaves a free triangle with no
// open diamond.
fn Board.leads_to_dead_end(self, diamond: Edge) -> Bool {
  proved require @open.has(diamond)
  claim result == @position.after(diamond).is_doomed()

  var board = copy self
  board.place(diamond)
  loop {
    invariant board.position.is_doomed() == @position.after(diamond).is_doomed()

    proof fate_at_the_end(board.position)
    tight = board.tight_triangle() else return false
    proof three_diamonds_on(board.position.hexagon, tight)
    axis = Axis.all.first_where(axis => board.open.has(tight.edge(axis))) else return true
    proof forced_move_keeps_fate(board.position, tight.edge(axis))
    board.place(tight.edge(axis))
  }
}

// Returns a free triangle that has one open diamond or none.
fn Board.tight_triangle(self) -> Triangle? {
  claim if result is some(tight) { @free.has(tight) and @ways(tight) <= 1 }
  claim if result is none {
    not @position.is_dead_end() and not @position.has_forced_move()
  }

  for triangle in @free {
    if @ways(triangle) <= 1 { return triangle }
  }

  none
}
