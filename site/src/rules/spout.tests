import random
import ./orders { Request }

fn grains_in(edit spout: Spout, tenths: Int, frames_per_tenth: Int = 6) -> Int {
  var grains = 0
  for _ in 0..tenths * frames_per_tenth { grains += spout.run(0.1 / F64(frames_per_tenth)) }

  grains
}

test "whatever time is chosen, a stopwatch gets within a tenth on less than one pour in four" {
  request = Request.all[each(0..8)]
  asked = request.shown * request.times
  var rng = random.new(7)
  var hits_by_time = List.filled(150, 0)
  for _ in 0..400 {
    var spout = Spout(asked, edit rng), poured = 0
    for tenth in 0..150 {
      poured += grains_in(edit spout, 1, frames_per_tenth: 2)
      if (poured - asked).abs() * 10 <= asked { hits_by_time[tenth] += 1 }
    }

    expect poured > asked
  }

  expect hits_by_time.all(hits => hits < 100)
}

test "the flow changes within one pour too" {
  var rng = random.new(each(0..30))
  var spout = Spout(200, edit rng)
  _ = grains_in(edit spout, 6)
  var halves = List<Int>()
  for _ in 0..8 { halves.push(grains_in(edit spout, 5)) }

  expect F64(halves.max() else 0) > 1.4 * F64(halves.min() else 0)
}

test "a faster screen doesn't pour faster" {
  var rng = random.new(each(0..10))
  var slow = Spout(200, edit rng)
  var fast = copy slow
  on_slow_screen = grains_in(edit slow, 40, frames_per_tenth: 3)
  expect (on_slow_screen - grains_in(edit fast, 40, frames_per_tenth: 24)).abs() <= 2
}

test "a pace is from half to twice the usual one, and is the one that the jar runs at" {
  var rng = random.new(1), paces = List<F64>()
  for _ in 0..200 {
    // 70 grains usually run at 20 a second. The surges even out over a minute.
    var spout = Spout(70, edit rng)
    expect (F64(grains_in(edit spout, 600)) / 1200.0 / spout.pace.exp2()).is_near(1.0, 0.05)
    paces.push(spout.pace)
  }

  expect -1.0 <= (paces.min() else 0.0) < -0.95 and 0.95 < (paces.max() else 0.0) <= 1.0
}
