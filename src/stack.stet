// Stacks cubes at random in the corner of a room.
import random { Rng }
import ./grid { Hexagon, Point }
import ./tiling { Tiling }

// The stack fills between a third and two thirds of the room, rounded up, since one that's nearly
// empty or nearly full makes a dull puzzle.
pub fn random_stack(hexagon: Hexagon, edit rng: Rng) -> Tiling {
  claim result.hexagon == hexagon

  room = hexagon.size.pow(3)
  stack_of(pick(room.ceil_div(3), (2 * room).ceil_div(3), edit rng), hexagon, edit rng)
}

// Each cube goes into any of the nooks, with the same chance. A room that isn't full has one.
fn stack_of(cubes: Int, hexagon: Hexagon, edit rng: Rng) -> Tiling {
  require cubes <= hexagon.size.pow(3)
  claim result.hexagon == hexagon

  reach = hexagon.size - 1  // No nook is on the rim.
  var stack = Tiling.empty_room(hexagon), placed = 0
  while placed < cubes {
    point = Point { x: pick(-reach, reach, edit rng), y: pick(-reach, reach, edit rng) }
    if stack.add_cube(point) { placed += 1 }
  }

  stack
}

// An old seed has to make its old puzzle. Stet promises that `below` and `shuffle` give the same
// numbers in later releases, and doesn't say so of `between`.
fn pick(low: Int, high: Int, edit rng: Rng) -> Int { low + rng.below(high - low + 1) }
