type Pixels = Int where 150 <= it <= 4000

fn Square.is_clear_of(self, point: Point, reach: F64) -> Bool {
  max((point.x - @center.x).abs(), (point.y - @center.y).abs()) > @half_side + reach
}

test "both squares are whole, and nothing covers them" (width: Pixels, height: Pixels, look: Look) {
  stage = Stage.fit(F64(width), F64(height), look)
  for square in [stage.sample, stage.poured] {
    expect square.half_side < square.center.x < F64(width) - square.half_side
    expect square.half_side < square.center.y < F64(height) - square.half_side - caption_height
    expect square.is_clear_of(stage.jar, 1.6 * jar_radius * stage.scale)
    expect square.is_clear_of(stage.sign, 1.2 * jar_radius * stage.scale)
  }

  expect stage.sample.is_clear_of(stage.poured.center, stage.poured.half_side)
}

test "the scale is the same for every order" (width: Pixels, height: Pixels, a: Look, b: Look) {
  (first, second) = (Stage.fit(F64(width), F64(height), a), Stage.fit(F64(width), F64(height), b))
  expect first.sample.scale == second.poured.scale
}

test "the player's square is drawn larger or smaller just as the clerk says" (
  width: Pixels,
  height: Pixels,
  look: Look,
) {
  stage = Stage.fit(F64(width), F64(height), look)
  times = match look.square {
    :low => 0.8
    :middle => 1.0
    :high => 1.25
  }

  expect (stage.poured.half_side / stage.sample.half_side).is_near(times, 1e-9)
}
