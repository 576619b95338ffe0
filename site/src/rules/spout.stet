// How fast the rice runs. Each order gets a pace of its own, and the flow surges and slackens
// around that, so the time that a pour takes says little about how many grains it holds.
import math { tau }
import random { Rng }

// A pour starts as a trickle, so that a short press can add just a few grains.
const trickle = 0.3
const seconds_to_full_flow = 0.6

pub type Spout {
  // In doublings of the usual pace, from -1 to 1.
  pub readonly pace: F64,
  grains_per_second: F64,
  phase: F64,
  seconds_run: F64 = 0.0,
  seconds_open: F64 = 0.0,
  part_of_a_grain: F64 = 0.0,
}

// The pace is from half to twice a usual one, which is quicker for a large order so that it doesn't
// drag. It's never told the look, so it can't favor one.
pub fn Spout.new(asked: Size, edit rng: Rng) -> Spout {
  usual = 10.0 + F64(asked) / 7.0
  pace = 2.0 * rng.float() - 1.0
  Spout { pace, grains_per_second: usual * pace.exp2(), phase: rng.float() * tau }
}

pub fn Spout.open(edit self) {
  @seconds_open = 0.0
  @part_of_a_grain = 0.0
}

// Returns how many grains come out in the next short while.
pub fn Spout.run(edit self, seconds: F64) -> Int {
  @seconds_run += seconds
  @seconds_open += seconds
  opening = min(1.0, trickle + (1.0 - trickle) * @seconds_open / seconds_to_full_flow)
  due = @part_of_a_grain + @grains_per_second * @surge() * opening * seconds
  @part_of_a_grain = due - due.floor()
  due.floor().to_int_clamped()
}

// Two waves that don't keep time with each other, so that there's no beat to count.
fn Spout.surge(self) -> F64 {
  slow = (1.7 * @seconds_run + @phase).sin()
  quick = (4.3 * @seconds_run + 3.0 * @phase).sin()
  (0.4 * slow + 0.25 * quick).exp2()
}
