fn grains_in_three_seconds(turn: Turn) -> Int {
  var round = turn.round()
  round.set_hand(:pouring)
  for _ in 0..30 { round.advance(0.1) }

  round.poured.grains.size
}

// A save has no paces, and a reading needs them to know a stopwatch.
test "a seed gives the same paces as it did when the board was saved" {
  paces = paces_of(2).map(pace => pace.to_fixed(3))
  expect paces[..4] == ["-0.865", "-0.093", "0.211", "-0.454"]
  expect paces[60..] == ["0.869", "-0.811", "0.527", "0.778"]
}

test "the same request pours at different paces on one board" {
  seed = each(0..5)
  var counts = List<Int>()
  for position, order in deal(seed) {
    if order.request == :ninety {
      counts.push(grains_in_three_seconds(Turn { seed, position }))
    }
  }

  expect counts.size == 8 and 2 * (counts.max() else 0) > 3 * (counts.min() else 0)
}
