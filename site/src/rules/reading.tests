import random
import ./board { BoardId }
import ./players { Player, as_count, play_by, reading_of }

test "a perfect player shows no distortion" {
  reading = reading_of(1, Player {}.play(1))
  expect Feature.all.all(feature => reading.effect(feature) == Effect { size: 0.0, margin: 0.0 })
  expect reading.bias == 0.0 and reading.tracking.is_near(1.0, 1e-9)
}

test "each of three mixed distortions is found, after any number of orders" {
  count = each(16, 20, 32, 47, 48, 64)
  player = Player { coverage: 0.3, crowding: -0.2, frame: 0.1 }
  reading = reading_of(5, player.play(5)[..count])
  expect (reading.grain.size + 0.3).abs() < 0.01
  expect (reading.spread.size + 0.2).abs() < 0.01
  expect (reading.square.size - 0.1).abs() < 0.01
}

test "a miss that depends only on the number is never blamed on a look" (
  seed: Int,
  pours: [u8; 8],
) {
  tallies = play_by(seed, order => F64(pours[Int(order.request)]))
  for count in 16..=64 by 8 {
    reading = reading_of(seed, tallies[..count])
    expect Feature.all.all(feature => reading.effect(feature).size.abs() < 1e-9)
  }
}

test "the 95% margin holds the truth about 95 times in 100" {
  count = each(16, 32, 48, 64)
  player = Player { coverage: 0.25, wobble: 0.25 }
  var held = 0
  for seed in 0..600 {
    grain = reading_of(seed, player.play(seed)[..count]).grain
    if (grain.size + 0.25).abs() <= grain.margin { held += 1 }
  }

  expect 552 <= held <= 586
}

test "one slip of the hand moves an effect by just 2 in 48" {
  var tallies = Player {}.play(1)
  tallies[0].poured = 1
  grain = reading_of(1, tallies).grain
  expect grain.size.is_near(-2.0 / 48.0, 1e-9) and not grain.is_clear()
}

test "the pull is how much of the pace reaches the pour, whatever else distorts it" {
  (part, count) = (each(0.0, 0.3, 0.7), each(16, 40, 64))
  var tallies = Player { coverage: 0.2, crowding: -0.1 }.play(3)
  for i, pace in BoardId { seed: 3 }.first_paces() {
    tallies[i].poured = as_count(F64(tallies[i].poured) * (part * pace).exp2())
  }

  pull = reading_of(3, tallies[..count]).pull
  expect (pull.size - part).abs() < 0.02
  expect (pull.share > 0.98) == (part > 0.0)
}

test "the margins for spacing and the square hold the truth about 95 times in 100" {
  set_time_limit(120s)
  count = each(16, 64)
  player = Player { crowding: 0.3, frame: -0.1, wobble: 0.25 }
  var spread_held = 0, square_held = 0
  for seed in 0..600 {
    reading = reading_of(seed, player.play(seed)[..count])
    if (reading.spread.size - 0.3).abs() <= reading.spread.margin { spread_held += 1 }
    if (reading.square.size + 0.1).abs() <= reading.square.margin { square_held += 1 }
  }

  expect 552 <= spread_held <= 586 and 552 <= square_held <= 586
}

test "no part of a reading depends on how much more than four times off a pour was" {
  seed = each(0..20)
  var rng = random.new(seed), slight = Player { wobble: 0.25 }.play(seed)
  var gross = copy slight
  for _ in 0..8 {
    position = rng.below(64)
    asked = slight[position].order.asked()
    is_over = 4 * asked < 400 and rng.below(2) == 0
    slight[position].poured = if is_over { 4 * asked } else { asked / 4 }
    gross[position].poured = if is_over { 400 } else { 1 + rng.below(asked / 4) }
  }

  for count in 16..=64 by 16 {
    expect reading_of(seed, gross[..count]) == reading_of(seed, slight[..count])
  }
}
