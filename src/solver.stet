// Decides whether a clue is needed, without trying tilings one by one.
//
// Any other tiling is the key with cubes added or taken away, so that each grid point rises toward
// the viewer, or sinks, by some number of cubes. Every rule then says that one point *pulls*
// another: the second has to rise at least as far as the first. A clue ties two pairs of points
// together. If the other rules already tie them, through chains of pulls, then the clue adds
// nothing.
import ./grid { Axis, Edge, Point, Side }
import ./proofs/rise { fold_ties_points, rise, rise_along }
import ./rules { as_spec, is_implied, is_solution, separates }
import ./tiling { Tiling }

part proofs/solver

// The ways that a point can pull another, along or across an edge with a given axis.
type Link = forward | back | across_left | across_right

pub spec fn fits(key: Tiling, clues: Set<Edge>) -> Bool {
  is_solution(key.hexagon, as_spec(clues), as_spec(key.diamonds))
}

// Returns true if some tiling keeps all of `others`, but not `clue`. All of them are folds of the
// key.
pub fn is_needed(key: Tiling, others: Set<Edge>, clue: Edge) -> Bool {
  proved require fits(key, others), separates(key.hexagon, as_spec(key.diamonds), clue)
  claim result or is_implied(key.hexagon, as_spec(others), clue)

  // The clue's end always pulls its start, as it does on any edge that isn't covered.
  is_tied = pulls(key, others, clue.start, clue.end())
    and pulls(key, others, clue.apex(:left), clue.apex(:right))
    and pulls(key, others, clue.apex(:right), clue.apex(:left))
  proof if is_tied { ties_imply_clue(key, others, clue) }
  not is_tied
}

// Searches, nearest first, for a chain of pulls from one point to another.
fn pulls(key: Tiling, clues: Set<Edge>, from: Point, to: Point) -> Bool {
  proved require fits(key, clues), key.hexagon.has_point(from)
  claim if result { follows(key, clues, from, to) }

  proof follows_itself(key, clues, from)
  var reached = Set.of([from]), done = 0
  while done < reached.size {
    invariant all_follow(key, clues, from, reached)

    point = reached.key_at(done)
    prove reached.has(point)
    if point == to { return true }

    for axis in Axis.all {
      invariant all_follow(key, clues, from, reached)

      for link in Link.all {
        invariant all_follow(key, clues, from, reached)

        next = pulled(key, clues, point, axis, link) else continue
        proof pull_extends_chain(key, clues, from, point, axis, link, next)
        reached.add(next)
      }
    }

    done += 1
  }

  false
}

// Returns the point that `point` pulls by one link, if it does.
fn pulled(key: Tiling, clues: Set<Edge>, point: Point, axis: Axis, link: Link) -> Point? {
  match link {
    // A covered edge is a face's diagonal. Its near end can't rise alone, or it would overhang.
    // Edges on the rim and bold edges have to stay in view, so their two ends rise together.
    :forward => {
      edge = Edge { start: point, axis }
      is_held = key.covers(edge) or clues.has(edge) or not key.hexagon.is_inner(edge)
      if key.hexagon.has_edge(edge) and is_held { edge.end() } else { none }
    }

    // An edge that's in view has its end nearer to the viewer, and resting on its start.
    :back => {
      edge = point.edge_in(axis)
      if key.hexagon.has_edge(edge) and not key.covers(edge) { edge.start } else { none }
    }

    :across_left => across_clue(clues, point, axis, :left)
    :across_right => across_clue(clues, point, axis, :right)
  }
}

// An edge is a fold just when the two corners that face it are equally near to the viewer. So if
// it's bold, they rise together.
fn across_clue(clues: Set<Edge>, point: Point, axis: Axis, toward: Side) -> Point? {
  edge = Edge { start: point.forward(axis.next(toward)), axis }
  if clues.has(edge) { edge.apex(toward) } else { none }
}
