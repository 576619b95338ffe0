// How fast the rice runs at one pace. Each order begins with a spout of its own, and gets another
// after it's run empty. The flow surges and slackens around the pace, so the time that a pour takes
// says little about how many grains it holds. Taps go by the same pace, and so their number says as
// little.
import math { tau }
import random { Rng }

// A press this short is a tap, and starts no stream. It allows for a twentieth of a second and a
// stalled frame, which may have begun before the press.
const tap_seconds = 0.15

// A stream starts as a trickle, so that a short one adds just a few grains.
const trickle = 0.3
const seconds_to_full_flow = 0.17

// Taps are measured in thousandths of a grain.
const one_grain = 1000
const usual_tap = 800.0

type TapSize = Int where 400 <= it <= 1600
type Remainder = Int where 0 <= it < one_grain

pub type Spout {
  // In doublings of the usual pace, from -1 to 1.
  pub readonly pace: F64,
  grains_per_second: F64,
  phase: F64,
  // One size serves for every tap at a pace, since chance that's drawn for each tap would even out.
  tap_size: TapSize,
  left_by_taps: Remainder,
  seconds_run: F64 = 0.0,
  seconds_open: F64 = 0.0,
  part_of_a_grain: F64 = 0.0,
}

// The pace is from half to twice a usual one, which is quicker for a large order so that it doesn't
// drag. It's never told the look, so it can't favor one.
pub fn Spout.new(asked: Size, edit rng: Rng) -> Spout {
  // The first press at a pace moves just one grain, so it never seems to have been ignored.
  claim (result.left_by_taps + result.tap_size) / one_grain == 1

  usual = 10.0 + F64(asked) / 7.0
  pace = 2.0 * rng.float() - 1.0
  tap_size = (usual_tap * pace.exp2()).round().to_int() else panic("the pace isn't a number")
  Spout {
    pace,
    grains_per_second: usual * pace.exp2(),
    phase: rng.float() * tau,
    tap_size,
    left_by_taps: 2 * one_grain - 1 - max(tap_size, one_grain),
  }
}

// Begins a press, and returns how many grains come out at once. Parts of a grain are kept for the
// next press, since dropping them would make jars of different paces pour alike.
pub fn Spout.open(edit self) -> Int {
  claim 0 <= result <= 2

  @seconds_open = 0.0
  due = @left_by_taps + @tap_size
  @left_by_taps = due % one_grain
  due / one_grain
}

// Returns how many grains come out in the next short while.
pub fn Spout.run(edit self, seconds: F64) -> Int {
  // A tap moves nothing but what came out at once.
  claim if @seconds_open <= 0.15 { result == 0 }

  // However many frames a press lasts, the next tap is the same.
  claim @tap_size == old @tap_size and @left_by_taps == old @left_by_taps

  @seconds_run += seconds
  @seconds_open += seconds
  if @seconds_open <= tap_seconds { return 0 }
  streamed = @seconds_open - tap_seconds
  opening = min(1.0, trickle + (1.0 - trickle) * streamed / seconds_to_full_flow)
  due = @part_of_a_grain + @grains_per_second * @surge() * opening * min(seconds, streamed)
  @part_of_a_grain = due - due.floor()
  due.floor().to_int_clamped()
}

// Two waves that don't keep time with each other, so that there's no beat to count.
fn Spout.surge(self) -> F64 {
  slow = (1.7 * @seconds_run + @phase).sin()
  quick = (4.3 * @seconds_run + 3.0 * @phase).sin()
  (0.4 * slow + 0.25 * quick).exp2()
}

// Of any three presses in a row at one pace, one lets rice out, however long the first two last.
pub proof fn three_presses_move_some(spout: Spout, first_seconds: F64, second_seconds: F64) {
  claim grains_at_three_presses(spout, first_seconds, second_seconds) >= 1
}

fn grains_at_three_presses(spout: Spout, first_seconds: F64, second_seconds: F64) -> Int {
  var jar = copy spout
  first = jar.open()
  _ = jar.run(first_seconds)
  second = jar.open()
  _ = jar.run(second_seconds)
  first + second + jar.open()
}
