// Each cube moves one top face up by a step, which takes 2 from its x + y.
fn cubes_in(stack: Tiling) -> Int {
  (depth_of_tops(Tiling.empty_room(stack.hexagon)) - depth_of_tops(stack)) / 2
}

fn depth_of_tops(stack: Tiling) -> Int {
  stack.diamonds.keys().filter(face => face.axis is :z).sum(face => face.start.x + face.start.y)
}

test "a stack has as many cubes as were asked for, up to a full room" {
  cubes = each(0..=27)
  var rng = random.new(cubes)
  expect cubes_in(stack_of(cubes, Hexagon { size: 3 }, edit rng)) == cubes
}

test "a random stack fills from a third to two thirds of the room" {
  (size, fewest, most) = each((1, 1, 1), (2, 3, 6), (3, 9, 18), (4, 22, 43))
  var rng = random.new(1), counts = Set<Int>()
  for _ in 0..300 {
    counts.add(cubes_in(random_stack(Hexagon { size }, edit rng)))
  }

  expect counts == Set.of(List.filled_by(most - fewest + 1, more => fewest + more))
}
