// Made-up players for tests. They go by what's on the two squares, as a person would.
import random { Rng }
import ./board { Board, BoardId, Turn }
import ./look { Look }
import ./orders { Order, deal }
import ./reading { Effect, Reading, take_reading }
import ./round { spout_of }
import ./spout { Spout }
import ./tally { Count, Tally }

// How much of a player's sense of "how many" comes from each cue, and how unsteady their hand is.
// `bias` is what they add to every order, in doublings.
pub data Player {
  coverage: F64 = 0.0,
  crowding: F64 = 0.0,
  frame: F64 = 0.0,
  wobble: F64 = 0.0,
  bias: F64 = 0.0,
}

fn Player.worth_of_a_grain(self, look: Look) -> F64 {
  size = look.grain_size()
  F64(size.half_length * size.half_width).pow(@coverage)
    / F64(look.scatter_radius()).pow(2.0 * @crowding)
    / (F64(look.square.step) * @frame / 2.0).exp2()
}

pub fn Player.play(self, seed: Int) -> List<Tally> {
  var rng = random.stream(seed, 99), tallies = List<Tally>()
  for order in deal(seed) {
    wanted = F64(order.asked()) * @worth_of_a_grain(order.look.opposite())
    grains = wanted / @worth_of_a_grain(order.look) * (@bias + @wobble * rng.normal()).exp2()
    tallies.push(Tally { order, poured: as_count(grains) })
  }

  tallies
}

pub fn as_count(grains: F64) -> Count { grains.round().to_int_clamped(1, 400) }

pub fn play_by(seed: Int, pour: fn(Order) -> F64) -> List<Tally> {
  deal(seed).map(order => Tally { order, poured: as_count(pour(order)) })
}

// Holds each pour for the time that's chosen for the number, to the nearest tenth of a second.
pub fn play_by_stopwatch(seed: Int, seconds_for: fn(F64) -> F64) -> List<Tally> {
  play_at_jar(seed, (asked, seconds, _) => seconds >= (10.0 * seconds_for(asked)).round() / 10.0)
}

// A stopwatch that's started after running empty. Each order runs at a new pace from `chance`,
// which the clerk doesn't know.
pub fn play_by_stopwatch_at_new_paces(
  seed: Int,
  chance: Rng,
  seconds_for: fn(F64) -> F64,
) -> List<Tally> {
  var rng = copy chance
  play_by(seed, order => {
    var spout = Spout(order.asked(), edit rng), grains = 0
    for _ in 0..60 { grains += spout.run(seconds_for(F64(order.asked())) / 60.0) }

    F64(grains)
  })
}

// Pours from each order's real jar until `is_enough`, given what's asked, the seconds and the
// grains.
pub fn play_at_jar(seed: Int, is_enough: fn(F64, F64, F64) -> Bool) -> List<Tally> {
  var tallies = List<Tally>()
  for position in 0..64 {
    round = Turn { board: BoardId { seed }, position }.round()
    var spout = spout_of(round), frames = 0
    var grains = spout.open()
    while not is_enough(F64(round.order.asked()), F64(frames) / 20.0, F64(grains)) {
      grains += spout.run(0.05)
      frames += 1
    }

    tallies.push(Tally { order: round.order, poured: as_count(F64(grains)) })
  }

  tallies
}

pub fn reading_of(seed: Int, tallies: [Tally]) -> Reading {
  take_reading(tallies, BoardId { seed }.first_paces()) else panic("too few orders")
}

// Pours `times` what's asked for longer grains, that much less for shorter ones, and is otherwise
// exact.
pub fn play_at(times: F64, seed: Int) -> List<Tally> {
  play_by(seed, order => F64(order.asked()) * times.powi(order.look.grain.step))
}

pub fn board_of(seed: Int, tallies: [Tally]) -> Board { poured_on(Board(seed), tallies) }

pub fn board_of_counts(seed: Int, counts: [Int]) -> Board {
  var board = Board(seed)
  for count in counts { _ = board.record(board.turn(), count) }

  board
}

pub fn poured_on(empty: Board, tallies: [Tally]) -> Board {
  var board = empty
  for tally in tallies { _ = board.record(board.turn(), tally.poured) }

  board
}

pub fn board_at(times: F64, seed: Int) -> Board { board_of(seed, play_at(times, seed)) }

// The orders of `seed`, poured again.
pub fn repeat_at(times: F64, seed: Int, repeat_seed: Int) -> Board {
  poured_on(Board(seed).repeated(repeat_seed), play_at(times, seed))
}

// An effect whose range runs between these two percents.
pub fn effect_between(low: F64, high: F64) -> Effect {
  (from, to) = ((1.0 + low / 100.0).log2(), (1.0 + high / 100.0).log2())
  Effect { size: (from + to) / 2.0, margin: (to - from) / 2.0 }
}
