fn grains_in_three_seconds(turn: Turn) -> Int {
  var round = turn.round()
  round.set_hand(:pouring)
  for _ in 0..30 { round.advance(0.1) }

  round.poured.grains.size
}

// A save has no paces, and a reading needs them to know a stopwatch.
test "a seed gives the same paces as it did when the board was saved" {
  paces = BoardId { seed: 2 }.first_paces().map(pace => pace.to_fixed(3))
  expect paces[..4] == ["-0.865", "-0.093", "0.211", "-0.454"]
  expect paces[60..] == ["0.869", "-0.811", "0.527", "0.778"]
  expect BoardId { seed: 2, repeat_seed: 7 }.first_paces()[..4].map(pace => pace.to_fixed(3))
    == ["-0.165", "-0.050", "-0.207", "0.844"]
}

test "the same request pours at different paces on one board" {
  seed = each(0..5)
  var counts = List<Int>()
  for position, order in deal(seed) {
    if order.request == :ninety {
      counts.push(grains_in_three_seconds(Turn { board: BoardId { seed }, position }))
    }
  }

  expect counts.size == 8 and 2 * (counts.max() else 0) > 3 * (counts.min() else 0)
}

test "a repeat, or a repeat of that, gives the same orders one by one" (seed: Int, a: Int, b: Int) {
  for empty in [Board(seed).repeated(a), Board(seed).repeated(a).repeated(b)] {
    var board = json.decode<Board>(json.encode(empty))
    for order in deal(seed) {
      expect board.turn().round().order == order
      expect board.record(board.turn(), 1)
    }
  }
}

test "a time that was learned on a board is seldom right when its orders are repeated" {
  var close = 0
  for seed in 0..10 {
    for position in 0..64 {
      learned = grains_in_three_seconds(Turn { board: BoardId { seed }, position })
      again =
        grains_in_three_seconds(Turn { board: BoardId { seed, repeat_seed: 100 + seed }, position })
      if 10 * (again - learned).abs() <= learned { close += 1 }
    }
  }

  expect 4 * close < 640
}

test "a pour for one board isn't recorded on another that has its orders" {
  boards = [Board(1), Board(1).repeated(7), Board(1).repeated(8)]
  (poured_for, on_table) = (each(0..3), each(0..3))
  var board = copy boards[on_table]
  expect board.record(boards[poured_for].turn(), 5) == (poured_for == on_table)
}

test "a board that's no repeat is saved as it was before there were any" {
  text = `{"seed":2,"poured":[190,40]}`
  board = json.decode<Board>(text)
  expect board.id().repeat_seed is none and json.encode(board) == text
}
