import ./players { Player, play_by }

fn reading_of(tallies: [Tally]) -> Reading { take_reading(tallies) else panic("too few orders") }

test "a perfect player shows no distortion" {
  reading = reading_of(Player {}.play(1))
  expect Feature.all.all(feature => reading.effect(feature) == Effect { size: 0.0, margin: 0.0 })
  expect reading.bias == 0.0 and reading.tracking.is_near(1.0, 1e-9)
}

test "each of three mixed distortions is found, after any number of orders" {
  count = each(16, 20, 32, 47, 48, 64)
  player = Player { coverage: 0.3, crowding: -0.2, frame: 0.1 }
  reading = reading_of(player.play(5)[..count])
  expect (reading.grain.size + 0.3).abs() < 0.01
  expect (reading.spread.size + 0.2).abs() < 0.01
  expect (reading.square.size - 0.1).abs() < 0.01
}

test "a miss that depends only on the number is never blamed on a look" (
  seed: Int,
  pours: [u8; 8],
) {
  tallies = play_by(seed, order => F64(pours[Int(order.request)]))
  for count in 16..=64 by 8 {
    reading = reading_of(tallies[..count])
    expect Feature.all.all(feature => reading.effect(feature).size.abs() < 1e-9)
  }
}

test "the 95% margin holds the truth about 95 times in 100" {
  count = each(16, 32, 48, 64)
  player = Player { coverage: 0.25, wobble: 0.25 }
  var held = 0
  for seed in 0..600 {
    grain = reading_of(player.play(seed)[..count]).grain
    if (grain.size + 0.25).abs() <= grain.margin { held += 1 }
  }

  expect 552 <= held <= 586
}

test "one slip of the hand moves an effect by just 2 in 48" {
  var tallies = Player {}.play(1)
  tallies[0].poured = 1
  grain = reading_of(tallies).grain
  expect grain.size.is_near(-2.0 / 48.0, 1e-9) and not grain.is_clear()
}
