// Decides whether a clue is needed, without trying tilings one by one.
//
// Any other tiling is the key with cubes added or taken away, so that each grid point rises toward
// the viewer, or sinks, by some number of cubes. Every rule then says that one point *pulls*
// another: the second has to rise at least as far as the first. A clue ties two pairs of points
// together. If the other rules already tie them, through chains of pulls, then the clue adds
// nothing.
import ./grid { Axis, Edge, Hexagon, Point, Side, Triangle }
import ./proofs/rise { change, fold_has_level_apexes, fold_ties_points, rise, rise_along, to_apex }
import ./rules { as_spec, diamonds_on, is_implied, is_solution, is_tiling, separates }
import ./tiling { Tiling }

part proofs/pulls, proofs/search, proofs/second_tiling

// A point can pull twelve others, along or across the edges near it.
type Way = forward | back | across_left | across_right
data Link { axis: Axis, way: Way }

const links: List<Link> = Axis.all.flat_map(axis => Way.all.map(way => Link { axis, way }))

pub spec fn fits(key: Tiling, clues: Set<Edge>) -> Bool {
  is_solution(key.hexagon, as_spec(clues), as_spec(key.diamonds))
}

// Returns true if some tiling keeps all of `others`, but not `clue`. All of them are folds of the
// key.
pub fn is_needed(key: Tiling, others: Set<Edge>, clue: Edge) -> Bool {
  proved require fits(key, others), separates(key.hexagon, as_spec(key.diamonds), clue)
  claim result == not is_implied(key.hexagon, as_spec(others), clue)
  claim never panics

  // The clue's end always pulls its start, as it does on any edge that isn't covered.
  is_tied = pulls(key, others, clue.start, clue.end())
    and pulls(key, others, clue.apex(:left), clue.apex(:right))
    and pulls(key, others, clue.apex(:right), clue.apex(:left))
  proof if is_tied {
    ties_imply_clue(key, others, clue)
  } else {
    loose_pair_needs_clue(key, others, clue)
  }

  not is_tied
}

// Searches, nearest first, for a chain of pulls from one point to another.
fn pulls(key: Tiling, clues: Set<Edge>, from: Point, to: Point) -> Bool {
  proved require fits(key, clues), key.hexagon.has_point(from)
  claim if result { follows(key, clues, from, to) } else { can_rise_without(key, clues, from, to) }
  claim never panics

  var reached = Set.of([from]), done = 0
  while done < reached.size {
    invariant is_search(key, clues, from, to, reached, done)
    decreases most_points(key.hexagon) - done

    proof search_stays_small(key, clues, from, to, reached, done)
    point = reached.key_at(done)
    if point == to { return true }

    spec before = reached
    reached.extend(all_pulled(key, clues, point))
    proof search_goes_on(key, clues, from, to, before, reached, done)
    done += 1
  }

  proof finished_search_is_closed(key, clues, from, to, reached)
  false
}

fn all_pulled(key: Tiling, clues: Set<Edge>, point: Point) -> List<Point> {
  proved require key.hexagon.has_point(point)
  claim every next: Point { result.has(next) == is_pulled(key, clues, point, next) }
  claim never panics

  prove every link: Link { links.has(link) }
  links.filter_map(link => pulled(key, clues, point, link))
}

// Returns the point that `point` pulls by one link, if it does.
fn pulled(key: Tiling, clues: Set<Edge>, point: Point, link: Link) -> Point? {
  axis = link.axis
  match link.way {
    // A covered edge is a face's diagonal. Its near end can't rise alone, or it would overhang.
    // Edges on the rim and bold edges have to stay in view, so their two ends rise together.
    :forward => {
      edge = Edge { start: point, axis }
      is_held = key.covers(edge) or clues.has(edge) or not key.hexagon.is_inner(edge)
      if key.hexagon.has_edge(edge) and is_held { edge.end() } else { none }
    }

    // An edge that's in view has its end nearer to the viewer, and resting on its start.
    :back => {
      edge = point.edge_in(axis)
      if key.hexagon.has_edge(edge) and not key.covers(edge) { edge.start } else { none }
    }

    :across_left => across_clue(clues, point, axis, :left)
    :across_right => across_clue(clues, point, axis, :right)
  }
}

// An edge is a fold just when the two corners that face it are equally near to the viewer. So if
// it's bold, they rise together.
fn across_clue(clues: Set<Edge>, point: Point, axis: Axis, toward: Side) -> Point? {
  edge = Edge { start: point.forward(axis.next(toward)), axis }
  if clues.has(edge) { edge.apex(toward) } else { none }
}
