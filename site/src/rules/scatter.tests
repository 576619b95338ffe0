import random

const most_crowded = Look { grain: :high, spread: :low, square: :low }

fn distances(scatter: Scatter) -> List<F64> {
  scatter.grains.map(grain => F64(grain.center.x).hypot(F64(grain.center.y)))
}

test "the most crowded square has room for the whole jar, and no more" {
  seed = each(0..6)
  var rng = random.new(seed)
  var scatter = Scatter.holding(400, most_crowded, edit rng)
  expect not scatter.drop_grain(edit rng)
  expect scatter.grains.size == 400
}

test "the largest order stays within the tightest scatter" {
  seed = each(0..20)
  var rng = random.new(seed)
  expect distances(Scatter.holding(200, most_crowded, edit rng)).all(distance => distance < 3325.0)
}

test "a scatter is as wide for a few grains as for many" {
  count = each(30, 200)
  var rng = random.new(1)
  look = Look { grain: :middle, spread: :high, square: :high }
  mean = distances(Scatter.holding(count, look, edit rng)).sum() / F64(count)

  // The points of a disc are on average two thirds of the way out.
  expect (mean / 4700.0 - 2.0 / 3.0).abs() < 0.07
}

test "lifting takes the newest grain, and nothing from an empty square" {
  var rng = random.new(1)
  var scatter = Scatter.holding(2, most_crowded, edit rng)
  (first, second) = (scatter.grains[0], scatter.grains[1])
  expect scatter.lift_grain() == second
  expect scatter.lift_grain() == first
  expect scatter.lift_grain() is none
}
