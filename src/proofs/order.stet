// Why the order of the moves doesn't matter.
//
// Placing more diamonds only closes others. So a dead end stays in reach, and a move stays possible
// until its diamond is placed.
import ../grid { Edge, Triangle }
import ../moves { Count, Position, clash }

// No placed diamond breaks a rule.
pub spec fn is_legal(position: Position) -> Bool {
  every one: Edge {
    if position.placed.has(one) {
      position.hexagon.is_inner(one) and not position.clues.has(one) and every other: Edge {
        if position.placed.has(other) and other != one {
          not clash(position.hexagon, position.clues, one, other)
        }
      }
    }
  }
}

// The second position is the first with any more diamonds, and it's legal.
pub spec fn grows_to(early: Position, late: Position) -> Bool {
  early.hexagon == late.hexagon
    and early.clues == late.clues
    and is_legal(late)
    and every diamond: Edge {
      if early.placed.has(diamond) { late.placed.has(diamond) }
    }
}

pub proof fn open_diamond_is_legal(position: Position, diamond: Edge) {
  require is_legal(position), position.is_open(diamond)
  claim is_legal(position.after(diamond)), not position.placed.has(diamond)
}

proof fn dead_end_stays(early: Position, late: Position) {
  require grows_to(early, late), early.is_dead_end()
  claim late.is_dead_end()

  prove every triangle: Triangle {
    if early.is_stranded(triangle) { late.is_stranded(triangle) }
  }
}

pub proof fn forced_move_stays(early: Position, late: Position, diamond: Edge) {
  require grows_to(early, late), early.is_forced(diamond)
  claim late.placed.has(diamond) or late.is_forced(diamond) or late.is_dead_end()

  prove every triangle: Triangle {
    if early.is_only_on(diamond, triangle) {
      late.placed.has(diamond) or late.is_only_on(diamond, triangle) or late.is_stranded(triangle)
    }
  }
}

proof fn doom_stays_within(early: Position, late: Position, moves: Int) {
  require grows_to(early, late), early.is_doomed_within(moves)
  decreases moves
  claim late.is_doomed_within(moves)

  if early.is_dead_end() {
    dead_end_stays(early, late)
  } else if not late.is_dead_end() {
    prove every diamond: Edge {
      if early.is_forced(diamond) and early.after(diamond).is_doomed_within(moves - 1) {
        late.is_doomed_within(moves)
      }
    } by {
      forced_move_stays(early, late, diamond)
      if late.placed.has(diamond) {
        doom_stays_within(early.after(diamond), late, moves - 1)
        spare_move(late, moves - 1)
      } else {
        open_diamond_is_legal(late, diamond)
        doom_stays_within(early.after(diamond), late.after(diamond), moves - 1)
      }
    }
  }
}

proof fn spare_move(position: Position, moves: Int) {
  require position.is_doomed_within(moves), moves >= 0
  decreases moves
  claim position.is_doomed_within(moves + 1)

  prove every diamond: Edge {
    if moves > 0 and position.after(diamond).is_doomed_within(moves - 1) {
      position.after(diamond).is_doomed_within(moves)
    }
  } by {
    spare_move(position.after(diamond), moves - 1)
  }
}

pub proof fn doom_stays(early: Position, late: Position) {
  require grows_to(early, late)
  claim if early.is_doomed() { late.is_doomed() }

  prove every moves: Count {
    if early.is_doomed_within(moves.value) { late.is_doomed_within(moves.value) }
  } by {
    doom_stays_within(early, late, moves.value)
  }
}

// So any forced move is as good as another, in looking for a dead end.
pub proof fn forced_move_keeps_fate(position: Position, diamond: Edge) {
  require is_legal(position), position.is_forced(diamond)
  claim position.after(diamond).is_doomed() == position.is_doomed()

  doom_stays(position, position.after(diamond))
  prove every moves: Count {
    if position.after(diamond).is_doomed_within(moves.value) {
      position.is_doomed_within(Count { value: max(moves.value, 0) + 1 }.value)
    }
  }
}

pub proof fn fate_at_the_end(position: Position) {
  claim if position.is_dead_end() { position.is_doomed() }
  claim if every diamond: Edge { not position.is_forced(diamond) } {
    position.is_doomed() == position.is_dead_end()
  }
}
