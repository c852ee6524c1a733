// The moves, slowly and in the words of NOTES.md. Like the flat solver that it's built on, this
// calls none of the program's code.
import random
import ./flat_model { Shape, Spot, clash, positions, spots, triangles }

// Triangles and spots are named by their positions in these lists. `on` has each triangle's spots,
// and `rivals` has those that each spot clashes with, which include itself.
pub type Paper {
  triangles: List<Shape>,
  spots: List<Spot>,
  on: List<List<Int>>,
  rivals: List<List<Int>>,
  is_placed: List<Bool>,
}

pub fn Paper.new(size: Int, clues: [Shape]) -> Paper {
  all = triangles(size)
  found = spots(all, clues)
  every_spot = positions(found.size)
  Paper {
    on: positions(all.size).map(half => every_spot.filter(at => found[at].halves.has(half))),
    rivals: found.map(spot => every_spot.filter(at => clash(spot, found[at]))),
    is_placed: List.filled(found.size, false),
    triangles: all,
    spots: found,
  }
}

pub fn Paper.place(edit self, diamond: Shape) {
  at = @spots.find_where(spot => spot.shape == diamond) else panic("no diamond can go there")
  expect @is_open(at, @is_placed)
  @is_placed[at] = true
}

fn Paper.is_open(self, spot: Int, is_placed: [Bool]) -> Bool {
  not @rivals[spot].any(rival => is_placed[rival])
}

// Returns a triangle's open diamonds, or none if it isn't free.
fn Paper.ways(self, triangle: Int, is_placed: [Bool]) -> List<Int>? {
  if @on[triangle].any(spot => is_placed[spot]) { return none }
  @on[triangle].filter(spot => @is_open(spot, is_placed))
}

pub fn Paper.is_finished(self) -> Bool { 2 * @is_placed.count(it => it) == @triangles.size }

pub fn Paper.open_diamonds(self) -> Set<Shape> {
  open = positions(@spots.size).filter(spot => @is_open(spot, @is_placed))
  Set.of(open.map(spot => @spots[spot].shape))
}

pub fn Paper.forced_moves(self) -> Set<Shape> {
  var moves = Set<Shape>()
  for triangle in 0..@triangles.size {
    if @ways(triangle, @is_placed) is some([only]) { moves.add(@spots[only].shape) }
  }

  moves
}

// Returns each triangle on which a trial succeeds, with the diamond that it places.
pub fn Paper.trials(self) -> Set<(Shape, Shape)> {
  survives = positions(@spots.size).map(at => @is_open(at, @is_placed) and not @is_dead_end(at))
  var found = Set<(Shape, Shape)>()
  for at, triangle in @triangles {
    if @on[at].filter(spot => survives[spot]) is [only] {
      found.add((triangle, @spots[only].shape))
    }
  }

  found
}

fn Paper.is_dead_end(self, tried: Int) -> Bool {
  var is_placed = copy @is_placed, has_moved = true
  is_placed[tried] = true
  while has_moved {
    has_moved = false
    for triangle in 0..@triangles.size {
      match @ways(triangle, is_placed) {
        some([]) => return true
        some([only]) => {
          is_placed[only] = true
          has_moved = true
        }
        else => {}
      }
    }
  }

  false
}

// Returns a puzzle's level, how many diamonds forced moves place, and how many both moves do. The
// seed chooses the order of the moves. Once trials begin, one may come before a forced move.
pub fn grade(size: Int, clues: [Shape], seed: u64) -> (Text, Int, Int) {
  var paper = Paper.new(size, clues), rng = random.new(seed), forced = 0
  while rng.choice(paper.forced_moves().keys()) is some(diamond) {
    paper.place(diamond)
    forced += 1
  }

  if paper.is_finished() { return ("easy", forced, forced) }

  var placed = forced
  loop {
    var moves = paper.forced_moves().keys()
    if moves.is_empty() or rng.below(8) == 0 { moves.append(paper.trials().map(trial => trial.1)) }
    paper.place(rng.choice(moves) else break)
    placed += 1
  }

  if not paper.is_finished() { return ("expert", forced, placed) }
  (if 2 * forced >= 3 * size * size { "medium" } else { "hard" }, forced, placed)
}

// A trial has the triangle that was tried.
pub data Move { diamond: Shape, tried: Shape? }

// Returns a number that grows with the distance between two diamonds' centers.
fn distance(one: Shape, other: Shape) -> Int {
  across = one.sum(dot => dot.0) - other.sum(dot => dot.0)
  down = one.sum(dot => dot.1) - other.sum(dot => dot.1)
  3 * across * across + down * down
}

// Checks that each move follows from those before it, is a trial only if no move is forced, and is
// as near to the last as any other. No move may be left at the end.
pub fn expect_worked_solution(size: Int, clues: [Shape], moves: [Move]) {
  var paper = Paper.new(size, clues), last: Shape = [(0, 0)]
  for move in moves {
    var choices = paper.forced_moves().keys()
    expect choices.is_empty() == (move.tried is not none)
    if move.tried is some(triangle) {
      trials = paper.trials()
      expect trials.has((triangle, move.diamond))
      choices = trials.map(trial => trial.1)
    }

    expect choices.has(move.diamond)
    expect choices.all(other => distance(move.diamond, last) <= distance(other, last))
    paper.place(move.diamond)
    last = move.diamond
  }

  expect paper.forced_moves().is_empty() and paper.trials().is_empty()
}
