// Why any two solvers stop with the same diamonds placed, all of which are the key's.
import ../grid { Edge, Triangle }
import ../moves { Position, clash, is_on }
import ../rules { is_solution }
import ../walkthrough { Step }
import ./folds { one_diamond_beside }
import ./order {
  doom_stays, fate_at_the_end, forced_move_stays, grows_to, is_legal, open_diamond_is_legal,
}

spec fn is_blank_for(start: Position, key: SpecSet<Edge>) -> Bool {
  start.placed == SpecSet<Edge>() and is_solution(start.hexagon, start.clues, key)
}

spec fn solved(start: Position, key: SpecSet<Edge>) -> Position {
  Position { hexagon: start.hexagon, clues: start.clues, placed: key }
}

// The position is legal, and can still be finished as this one is.
spec fn leads_to(position: Position, end: Position) -> Bool {
  is_legal(position) and grows_to(position, end) and end.is_finished()
}

proof fn key_is_an_end(start: Position, key: SpecSet<Edge>) {
  require is_blank_for(start, key)
  claim leads_to(start, solved(start, key))

  hexagon = start.hexagon
  prove every triangle: Triangle { not solved(start, key).is_free(triangle) }

  prove every one: Edge {
    every other: Edge {
      if key.has(one) and key.has(other) and other != one {
        not clash(hexagon, start.clues, one, other)
      }
    }
  } by {
    if key.has(one) and key.has(other) and other != one {
      one_diamond_beside(hexagon, key, one, :left)
      one_diamond_beside(hexagon, key, one, :right)
      one_diamond_beside(hexagon, key, other, :left)
      one_diamond_beside(hexagon, key, other, :right)
    }
  }
}

proof fn is_not_doomed(position: Position, end: Position) {
  require leads_to(position, end)
  claim not position.is_doomed(), not position.is_dead_end()

  fate_at_the_end(position)
  doom_stays(position, end)
}

// The end's diamond on the tried triangle isn't doomed, so it's the one that's placed.
proof fn trial_is_right(position: Position, end: Position, diamond: Edge, triangle: Triangle) {
  require leads_to(position, end), position.is_trial(diamond, triangle)
  claim end.placed.has(diamond)

  prove every right: Edge {
    if end.placed.has(right) and is_on(end.hexagon, right, triangle) { right == diamond }
  } by {
    prove position.is_open_on(right, triangle)
    open_diamond_is_legal(position, right)
    is_not_doomed(position.after(right), end)
  }
}

proof fn step_is_right(position: Position, end: Position, step: Step) {
  require leads_to(position, end), position.allows(step)
  claim leads_to(position.after(step.diamond), end), not position.placed.has(step.diamond)

  open_diamond_is_legal(position, step.diamond)
  if step.tried is some(side) {
    trial_is_right(position, end, step.diamond, step.diamond.triangle(side))
  } else {
    forced_move_stays(position, end, step.diamond)
  }
}

proof fn trial_stays(
  early: Position,
  late: Position,
  end: Position,
  diamond: Edge,
  triangle: Triangle,
) {
  require leads_to(early, end), leads_to(late, end), grows_to(early, late)
  require early.is_trial(diamond, triangle), not late.placed.has(diamond)
  claim late.is_trial(diamond, triangle)

  trial_is_right(early, end, diamond, triangle)
  prove late.is_open_on(diamond, triangle), late.is_free(triangle)
  prove every tried: Edge {
    if late.is_open_on(tried, triangle) { late.after(tried).is_doomed() == (tried != diamond) }
  } by {
    prove early.is_open_on(tried, triangle)
    open_diamond_is_legal(late, tried)
    if tried == diamond {
      is_not_doomed(late.after(tried), end)
    } else {
      doom_stays(early.after(tried), late.after(tried))
    }
  }
}

proof fn steps_are_right(start: Position, end: Position, steps: [Step]) {
  require leads_to(start, end), start.allows_all(steps)
  decreases steps.size
  claim leads_to(start.after_all(steps), end)
  claim start.after_all(steps).placed.size() == start.placed.size() + steps.size

  if steps.last() is some(last) {
    earlier = steps[..steps.size - 1]
    steps_are_right(start, end, earlier)
    step_is_right(start.after_all(earlier), end, last)
  }
}

// A solver who has no move left has placed every diamond that another solver can.
proof fn nothing_is_missed(start: Position, stop: Position, end: Position, steps: [Step]) {
  require leads_to(start, end), leads_to(stop, end), grows_to(start, stop), start.allows_all(steps)
  require not stop.has_forced_move(),
    not stop.has_move() or every step in steps { step.tried is none }
  decreases steps.size
  claim grows_to(start.after_all(steps), stop)

  if steps.last() is some(last) {
    earlier = steps[..steps.size - 1]
    nothing_is_missed(start, stop, end, earlier)
    steps_are_right(start, end, earlier)
    step_is_not_missed(start.after_all(earlier), stop, end, last)
  }
}

proof fn step_is_not_missed(position: Position, stop: Position, end: Position, step: Step) {
  require leads_to(position, end),
    leads_to(stop, end),
    grows_to(position, stop),
    position.allows(step)
  require not stop.has_forced_move(), not stop.has_move() or step.tried is none
  claim stop.placed.has(step.diamond)

  if step.tried is some(side) {
    if not stop.placed.has(step.diamond) {
      trial_stays(position, stop, end, step.diamond, step.diamond.triangle(side))
    }
  } else {
    is_not_doomed(stop, end)
    forced_move_stays(position, stop, step.diamond)
  }
}

pub proof fn same_end(start: Position, key: SpecSet<Edge>, one: [Step], other: [Step]) {
  require is_blank_for(start, key)
  require start.is_all_moves(one) and start.is_all_moves(other)
    or start.is_all_forced_moves(one) and start.is_all_forced_moves(other)
  claim start.after_all(one) == start.after_all(other), one.size == other.size

  end = solved(start, key)
  key_is_an_end(start, key)
  steps_are_right(start, end, one)
  steps_are_right(start, end, other)
  nothing_is_missed(start, start.after_all(one), end, other)
  nothing_is_missed(start, start.after_all(other), end, one)
  prove start.after_all(one).placed == start.after_all(other).placed
}

pub proof fn steps_are_in_key(start: Position, key: SpecSet<Edge>, steps: [Step]) {
  require is_blank_for(start, key), start.allows_all(steps)

  spec stop = start.after_all(steps)
  claim key.has_all(stop.placed), stop.placed.size() == steps.size
  claim stop.is_finished() == (stop.placed == key)

  key_is_an_end(start, key)
  steps_are_right(start, solved(start, key), steps)
  if stop.is_finished() {
    prove every diamond: Edge {
      if key.has(diamond) { stop.placed.has(diamond) }
    } by {
      one_diamond_beside(start.hexagon, key, diamond, :left)
      prove not stop.is_free(diamond.triangle(:left))
    }
  }
}
