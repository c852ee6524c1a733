// The moves, slowly and in the words of NOTES.md. Like the flat solver that it's built on, this
// calls none of the program's code.
import ./flat_model { Shape, Spot, clash, positions, spots, triangles }

// Triangles and spots are named by their positions in these lists. `on` has each triangle's spots,
// and `rivals` has those that each spot clashes with, which include itself.
pub type Paper {
  triangles: List<Shape>,
  spots: List<Spot>,
  on: List<List<Int>>,
  rivals: List<List<Int>>,
  is_placed: List<Bool>,
}

pub fn Paper.new(size: Int, clues: [Shape]) -> Paper {
  all = triangles(size)
  found = spots(all, clues)
  every_spot = positions(found.size)
  Paper {
    on: positions(all.size).map(half => every_spot.filter(at => found[at].halves.has(half))),
    rivals: found.map(spot => every_spot.filter(at => clash(spot, found[at]))),
    is_placed: List.filled(found.size, false),
    triangles: all,
    spots: found,
  }
}

pub fn Paper.place(edit self, diamond: Shape) {
  at = @spots.find_where(spot => spot.shape == diamond) else panic("no diamond can go there")
  expect @is_open(at, @is_placed)
  @is_placed[at] = true
}

fn Paper.is_open(self, spot: Int, is_placed: [Bool]) -> Bool {
  not @rivals[spot].any(rival => is_placed[rival])
}

// Returns a triangle's open diamonds, or none if it isn't free.
fn Paper.ways(self, triangle: Int, is_placed: [Bool]) -> List<Int>? {
  if @on[triangle].any(spot => is_placed[spot]) { return none }
  @on[triangle].filter(spot => @is_open(spot, is_placed))
}

pub fn Paper.is_finished(self) -> Bool { 2 * @is_placed.count(it => it) == @triangles.size }

pub fn Paper.open_diamonds(self) -> Set<Shape> {
  open = positions(@spots.size).filter(spot => @is_open(spot, @is_placed))
  Set.of(open.map(spot => @spots[spot].shape))
}

pub fn Paper.forced_moves(self) -> Set<Shape> {
  var moves = Set<Shape>()
  for triangle in 0..@triangles.size {
    if @ways(triangle, @is_placed) is some([only]) { moves.add(@spots[only].shape) }
  }

  moves
}

// Returns each triangle on which a trial succeeds, with the diamond that it places.
pub fn Paper.trials(self) -> Set<(Shape, Shape)> {
  survives = positions(@spots.size).map(at => @is_open(at, @is_placed) and not @is_dead_end(at))
  var found = Set<(Shape, Shape)>()
  for at, triangle in @triangles {
    if @on[at].filter(spot => survives[spot]) is [only] {
      found.add((triangle, @spots[only].shape))
    }
  }

  found
}

fn Paper.is_dead_end(self, tried: Int) -> Bool {
  var is_placed = copy @is_placed, has_moved = true
  is_placed[tried] = true
  while has_moved {
    has_moved = false
    for triangle in 0..@triangles.size {
      match @ways(triangle, is_placed) {
        some([]) => return true
        some([only]) => {
          is_placed[only] = true
          has_moved = true
        }
        else => {}
      }
    }
  }

  false
}
