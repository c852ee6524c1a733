// The two moves and the levels, as NOTES.md states them. Only claims use them.
import ./grid { Axis, Edge, Hexagon, Triangle }
import ./walkthrough { Level, Step }

// A puzzle with some diamonds placed. As in rules.stet, each is named by the edge that it covers.
pub spec data Position { hexagon: Hexagon, clues: SpecSet<Edge>, placed: SpecSet<Edge> }

pub spec fn Position.blank(hexagon: Hexagon, clues: SpecSet<Edge>) -> Position {
  Position { hexagon, clues, placed: SpecSet<Edge>() }
}

pub spec fn Position.after(self, diamond: Edge) -> Position {
  Position { hexagon: @hexagon, clues: @clues, placed: @placed.with_key(diamond) }
}

// The diamond is inside the hexagon, and the triangle is one of its two.
pub spec fn is_on(hexagon: Hexagon, diamond: Edge, triangle: Triangle) -> Bool {
  opaque

  hexagon.is_inner(diamond) and diamond.triangle(triangle.side) == triangle
}

// Two diamonds clash if they share a triangle, or have one direction and meet across a bold edge.
pub spec fn clash(hexagon: Hexagon, clues: SpecSet<Edge>, one: Edge, other: Edge) -> Bool {
  opaque

  hexagon.is_inner(one)
    and hexagon.is_inner(other)
    and (one.triangle(:left) == other.triangle(:left)
      or one.triangle(:right) == other.triangle(:right)
      or one.axis == other.axis
        and (share_bold_edge(clues, one.triangle(:left), other.triangle(:right))
          or share_bold_edge(clues, other.triangle(:left), one.triangle(:right))))
}

spec fn share_bold_edge(clues: SpecSet<Edge>, one: Triangle, other: Triangle) -> Bool {
  require one.top.has_room(1), other.top.has_room(1)

  any axis: Axis {
    one.edge(axis) == other.edge(axis) and clues.has(one.edge(axis))
  }
}

pub spec fn Position.is_free(self, triangle: Triangle) -> Bool {
  @hexagon.has_triangle(triangle) and every diamond: Edge {
    if @placed.has(diamond) { not is_on(@hexagon, diamond, triangle) }
  }
}

pub spec fn Position.is_open(self, diamond: Edge) -> Bool {
  @hexagon.is_inner(diamond) and not @clues.has(diamond) and every other: Edge {
    if @placed.has(other) { not clash(@hexagon, @clues, diamond, other) }
  }
}

pub spec fn Position.is_open_on(self, diamond: Edge, triangle: Triangle) -> Bool {
  @is_open(diamond) and is_on(@hexagon, diamond, triangle)
}

pub spec fn Position.is_finished(self) -> Bool {
  every triangle: Triangle { not @is_free(triangle) }
}

// A forced move places the only open diamond on some free triangle.
pub spec fn Position.is_forced(self, diamond: Edge) -> Bool {
  opaque

  any triangle: Triangle { @is_only_on(diamond, triangle) }
}

pub spec fn Position.is_only_on(self, diamond: Edge, triangle: Triangle) -> Bool {
  @is_free(triangle) and @is_open_on(diamond, triangle) and every other: Edge {
    if @is_open_on(other, triangle) { other == diamond }
  }
}

// Some free triangle has no open diamond.
pub spec fn Position.is_dead_end(self) -> Bool {
  opaque

  any triangle: Triangle { @is_stranded(triangle) }
}

pub spec fn Position.is_stranded(self, triangle: Triangle) -> Bool {
  @is_free(triangle) and every diamond: Edge { not @is_open_on(diamond, triangle) }
}

// Unlike `any n: Int`, `any n: Count` has no upper limit.
pub spec data Count { value: Int }

// Forced moves alone, in some order, lead to a dead end.
pub spec fn Position.is_doomed(self) -> Bool {
  opaque

  any moves: Count { @is_doomed_within(moves.value) }
}

pub spec fn Position.is_doomed_within(self, moves: Int) -> Bool {
  decreases moves

  @is_dead_end()
    or moves > 0 and any diamond: Edge {
      @is_forced(diamond) and @after(diamond).is_doomed_within(moves - 1)
    }
}

// A trial of this triangle places this diamond, since all of its other open ones lead to dead ends.
pub spec fn Position.is_trial(self, diamond: Edge, triangle: Triangle) -> Bool {
  opaque

  @is_free(triangle) and @is_open_on(diamond, triangle) and every tried: Edge {
    if @is_open_on(tried, triangle) { @after(tried).is_doomed() == (tried != diamond) }
  }
}

pub spec fn Position.has_forced_move(self) -> Bool {
  any diamond: Edge { @is_forced(diamond) }
}

pub spec fn Position.has_trial_for(self, diamond: Edge) -> Bool {
  any triangle: Triangle { @is_trial(diamond, triangle) }
}

pub spec fn Position.has_move(self) -> Bool {
  @has_forced_move() or any diamond: Edge { @has_trial_for(diamond) }
}

// The step can be made here, by the move that it names.
pub spec fn Position.allows(self, step: Step) -> Bool {
  side = step.tried else return @is_forced(step.diamond)
  @hexagon.is_inner(step.diamond) and @is_trial(step.diamond, step.diamond.triangle(side))
}

pub spec fn Position.after_all(self, steps: [Step]) -> Position {
  claim result.hexagon == @hexagon and result.clues == @clues

  last = steps.last() else return self
  @after_all(steps[..steps.size - 1]).after(last.diamond)
}

// Each step follows from the bold edges and the steps before it.
pub spec fn Position.allows_all(self, steps: [Step]) -> Bool {
  every at in 0..steps.size { @after_all(steps[..at]).allows(steps[at]) }
}

// A solver made forced moves alone, in any order, until none was left.
pub spec fn Position.is_all_forced_moves(self, steps: [Step]) -> Bool {
  @allows_all(steps)
    and (every step in steps { step.tried is none })
    and not @after_all(steps).has_forced_move()
}

// A solver made forced moves and trials, in any order, until none was left.
pub spec fn Position.is_all_moves(self, steps: [Step]) -> Bool {
  @allows_all(steps) and not @after_all(steps).has_move()
}

// The level that two such solvers would find, if the first kept to forced moves.
pub spec fn Position.level_by(self, forced: [Step], both: [Step]) -> Level {
  if @after_all(forced).is_finished() { return :easy }
  if not @after_all(both).is_finished() { return :expert }
  if 2 * forced.size >= both.size { :medium } else { :hard }
}
