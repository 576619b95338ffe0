// Made-up players for tests. They go by what's on the two squares, as a person would.
import random
import ./look { Look }
import ./orders { Order, deal }
import ./tally { Count, Tally }

// How much of a player's sense of "how many" comes from each cue, and how unsteady their hand is.
pub data Player { coverage: F64 = 0.0, crowding: F64 = 0.0, frame: F64 = 0.0, wobble: F64 = 0.0 }

fn Player.worth_of_a_grain(self, look: Look) -> F64 {
  size = look.grain_size()
  F64(size.half_length * size.half_width).pow(@coverage)
    / F64(look.scatter_radius()).pow(2.0 * @crowding)
    / (F64(look.square.step) * @frame / 2.0).exp2()
}

pub fn Player.play(self, seed: Int) -> List<Tally> {
  var rng = random.stream(seed, 99), tallies = List<Tally>()
  for order in deal(seed) {
    wanted = F64(order.asked()) * @worth_of_a_grain(order.look.opposite())
    grains = wanted / @worth_of_a_grain(order.look) * (@wobble * rng.normal()).exp2()
    tallies.push(Tally { order, poured: as_count(grains) })
  }

  tallies
}

pub fn as_count(grains: F64) -> Count { grains.round().to_int_clamped(1, 400) }

pub fn play_by(seed: Int, pour: fn(Order) -> F64) -> List<Tally> {
  deal(seed).map(order => Tally { order, poured: as_count(pour(order)) })
}
