import ./players { Player, effect_between, reading_of }

test "a change is clear only if the ranges, as shown, share no value" {
  (was, now, change) = each<((F64, F64), (F64, F64), Change)>(
    ((-31.0, -19.0), (-19.0, -5.0), :chance),
    ((-31.0, -19.0), (-18.0, -4.0), :less),
    ((-18.0, -4.0), (-31.0, -19.0), :more),
    // These are apart, but are both shown as reaching −19%.
    ((-31.0, -19.4), (-18.6, -5.0), :chance),
    ((-31.0, -18.6), (-18.4, -5.0), :less),
    ((-40.0, 40.0), (5.0, 6.0), :chance),
    ((0.0, 0.0), (0.0, 0.0), :chance),
    ((-31.0, -19.0), (1.0, 9.0), :other_way),
    ((1.0, 9.0), (-31.0, -19.0), :other_way),
    // This range is shown as beginning at 0%, so it isn't wholly above.
    ((-31.0, -19.0), (0.4, 9.0), :less),
    // −31% is as much as +45%, which is more than +41%.
    ((-33.0, -29.0), (0.0, 100.0), :less),
    ((-30.0, -26.0), (0.0, 100.0), :more),
  )
  expect change_in(effect_between(was.0, was.1), effect_between(now.0, now.1)) == change
}

test "a player who never changes is seldom told that they have" {
  set_time_limit(120s)
  player = Player { coverage: 0.3, wobble: 0.25 }
  effects = List.filled_by(401, seed => reading_of(seed, player.play(seed)).grain)
  changes = List.filled_by(400, i => change_in(effects[i], effects[i + 1]))

  // Two 95% ranges miss each other about 1 time in 200.
  expect changes.count(change => change != :chance) <= 6
}
