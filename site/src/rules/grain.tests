import math { pi }

fn grain_at(x: Int, y: Int, angle: F64) -> Grain {
  Grain.lying(Vector { x, y }, GrainSize { half_length: 200, half_width: 70 }, angle)
}

test "grains that cross or touch aren't apart" {
  expect not are_apart(grain_at(0, 0, 0.0), grain_at(0, 0, pi / 2.0))
  expect not are_apart(grain_at(0, 0, 0.0), grain_at(400, 0, 0.0))
  expect are_apart(grain_at(0, 0, 0.0), grain_at(401, 0, 0.0))
}

test "slanting grains can lie side by side, much closer than their length" {
  expect are_apart(grain_at(0, 0, pi / 4.0), grain_at(105, -105, pi / 4.0))
  expect not are_apart(grain_at(0, 0, pi / 4.0), grain_at(105, 105, pi / 4.0))
}

test "a grain whose tip is over the edge isn't within the square" {
  expect not grain_at(4850, 0, 0.0).is_within(5000)
  expect grain_at(4850, 0, pi / 2.0).is_within(5000)
}
