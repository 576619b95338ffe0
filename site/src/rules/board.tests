fn grains_in_three_seconds(turn: Turn) -> Int {
  var round = turn.round()
  round.set_hand(:pouring)
  for _ in 0..30 { round.advance(0.1) }

  round.poured.grains.size
}

test "the same request pours at different paces on one board" {
  seed = each(0..5)
  var counts = List<Int>()
  for position, order in deal(seed) {
    if order.request == :ninety {
      counts.push(grains_in_three_seconds(Turn { seed, position }))
    }
  }

  expect counts.size == 8 and 2 * (counts.max() else 0) > 3 * (counts.min() else 0)
}
