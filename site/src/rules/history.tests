import ./players { Player, board_at, effect_between, reading_of }
import ./reading { Range, pooled }

// A judged reading whose ranges are plainly near 0%, but for one.
fn reading_with(feature: Feature, low: F64, high: F64) -> Reading {
  effects = Feature.all.map(other => {
    if other == feature { effect_between(low, high) } else { effect_between(-3.0, 3.0) }
  })

  Reading {
    ..reading_of(1, Player {}.play(1)),
    grain: effects[0],
    spread: effects[1],
    square: effects[2],
  }
}

fn records_of(readings: [Reading]) -> List<Record> {
  board = board_at(1.0, 1)
  List.filled_by(readings.size, i => Record {
    entry: Entry { number: i + 1, board },
    reading: readings[i],
  })
}

test "each board is set against the newest, in every figure, and none is taken from before a change" {
  feature = each(Feature.grain, Feature.spread, Feature.square)

  // The second shares values with the third, but not with the newest. The first is like the newest.
  lows = [0.0, 16.0, 8.0, 0.0]
  records = records_of(lows.map(low => reading_with(feature, low, low + 10.0)))
  expect together(records) == :joint(records[2..].list())
}

test "two boards that straddle a limit give a close call, with a range narrower than either" {
  both = pooled([reading_with(:grain, -31.0, -18.0), reading_with(:grain, -40.0, -29.0)])
  expect (100.0 * both.grain.size.exp2()).round() == 70.0
  expect both.grain.range() == Range { low: -34, high: -26 }
  expect verdict_on(both) == :likely(:coverage)
}

test "halving and doubling cancel, and one rough board makes the whole rough" {
  rough = Reading { ..reading_with(:spread, -50.0, -50.0), off_the_scale: 1 }
  both = pooled([rough, reading_with(:spread, 100.0, 100.0)])
  expect both.spread.size == 0.0 and both.is_rough()
}

test "the square's limit holds for a joint verdict, which can be surer than its boards" {
  board = reading_with(:square, 23.0, 43.0)
  expect verdict_on(board) == :likely(:more_on_larger)
  expect verdict_on(pooled([board, board, board])) == :clear(:more_on_larger)
}

test "a joint range narrows with more boards, and holds the truth about 95 times in 100" {
  set_time_limit(120s)
  (count, is_even) = each((2, true), (3, false), (5, true))
  var held = 0, ranges = 0, margins = 0.0
  for game in 0..300 {
    records = records_of(List.filled_by(count, i => {
      wobble = if is_even { 0.25 } else { 0.15 + 0.1 * F64(i) }
      reading_of(5 * game + i, Player { coverage: 0.3, crowding: 0.2, wobble }.play(5 * game + i))
    }))

    :joint(boards) = together(records) else continue
    joint = pooled(boards.map(record => record.reading))
    expect verdict_on(joint).judge() is not none
    for (effect, truth) in [(joint.grain, -0.3), (joint.spread, 0.2), (joint.square, 0.0)] {
      if (effect.size - truth).abs() <= effect.margin { held += 1 }
      ranges += 1
      margins += effect.margin
    }
  }

  expect ranges >= 870 and 0.93 <= F64(held) / F64(ranges) <= 0.97

  // One board's margin is 2.006 × 0.25 / √48. The uneven wobbles' root mean square is 0.263.
  expect (margins / F64(ranges) * F64(count).sqrt()).is_near(
    if is_even { 0.0724 } else { 0.0761 },
    0.003,
  )
}
