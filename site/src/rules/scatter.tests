import random
import ./look { Level }

const most_crowded = Look { grain: :high, spread: :low, square: :low }

fn distances(scatter: Scatter) -> List<F64> {
  scatter.grains.map(grain => F64(grain.center.x).hypot(F64(grain.center.y)))
}

test "the most crowded square has room for the whole jar, and no more" {
  seed = each(0..6)
  var rng = random.new(seed)
  var scatter = Scatter.holding(400, most_crowded, edit rng)
  expect not scatter.drop_grain(edit rng)
  expect scatter.grains.size == 400
}

test "the largest order stays within the tightest scatter" {
  seed = each(0..20)
  var rng = random.new(seed)
  expect distances(Scatter.holding(200, most_crowded, edit rng)).all(distance => distance < 3325.0)
}

test "a scatter is as wide for a few grains as for many" {
  count = each(30, 200)
  var rng = random.new(1)
  look = Look { grain: :middle, spread: :high, square: :high }
  mean = distances(Scatter.holding(count, look, edit rng)).sum() / F64(count)

  // The points of a disc are on average two thirds of the way out.
  expect (mean / 4700.0 - 2.0 / 3.0).abs() < 0.07
}

test "grains have the size that their look gives them, however they lie" {
  (level, length, width) = each((Level.low, 156.0, 53.0), (Level.high, 220.0, 75.0))
  var rng = random.new(1)
  for grain in Scatter.holding(50, Look { ..most_crowded, grain: level }, edit rng).grains {
    expect (F64(grain.along.x).hypot(F64(grain.along.y)) - length).abs() < 1.0
    expect (F64(grain.across.x).hypot(F64(grain.across.y)) - width).abs() < 1.0
  }
}

test "lifting takes the newest grain, and nothing from an empty square" {
  var rng = random.new(1)
  var scatter = Scatter.holding(2, most_crowded, edit rng)
  (first, second) = (scatter.grains[0], scatter.grains[1])
  expect scatter.lift_grain() == second
  expect scatter.lift_grain() == first
  expect scatter.lift_grain() is none
}

test "each level gives its own grain size and its own spread, on any square" {
  (grain, length) = each((Level.low, 156.0), (Level.middle, 185.0), (Level.high, 220.0))
  (spread, radius) = each((Level.low, 3323.0), (Level.middle, 3952.0), (Level.high, 4700.0))
  var rng = random.new(1)
  scatter =
    Scatter.holding(150, Look { grain, spread, square: each(Level.low, Level.high) }, edit rng)
  expect scatter.grains.all(one => (F64(one.along.x).hypot(F64(one.along.y)) - length).abs() < 1.0)
  expect 0.97 * radius < (distances(scatter).max() else 0.0) < radius + 1.0
  expect (distances(scatter).sum() / 150.0 / radius - 2.0 / 3.0).abs() < 0.05
}
