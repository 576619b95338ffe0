// The estimate of how grain size, spacing and the square distort the player's sense of number.
//
// It's a least-squares fit of each order's miss, with a term for each feature and a level of its
// own for each request. Whole quarters of a board are balanced, so each term can be found by
// itself.
//
// Misses are in doublings: 1 is twice what was asked, and -1 is half.
import ./look { Feature }
import ./orders { Request, orders_in_board, orders_in_quarter }
import ./scatter { most_grains }
import ./tally { Tally }

// A slip of the hand, such as handing in one grain, counts as no worse than four times off.
const worst_miss = 2.0

// Student's t for 95%, with the 5, 21, 37 and 53 degrees of freedom that each quarter leaves.
const t_by_quarter = [2.571, 2.08, 2.026, 2.006]

// The extra that's poured when the player's feature is high and the clerk's is low, give or take
// `margin`.
pub data Effect { size: F64, margin: F64 }

// How the misses follow the jar's pace. `size` is 1 for a stopwatch, which gets twice the rice from
// twice the pace, and near 0 for someone who looks. `share` is the part of their scatter, from 0 to
// 1, that the pace accounts for.
pub data Pull { size: F64, share: F64 }

pub data Reading {
  order_count: Int,
  grain: Effect,
  spread: Effect,
  square: Effect,
  // The average miss.
  bias: F64,
  // The standard deviation of the misses that the fit doesn't explain.
  wobble: F64,
  // This is 1 if pours grow in step with what's asked, and 0 if they ignore it.
  tracking: F64,
  pull: Pull,
  // How many pours emptied the jar or were four times off, which hides how far they really missed.
  off_the_scale: Int,
}

pub fn Reading.effect(self, feature: Feature) -> Effect {
  match feature {
    :grain => @grain
    :spread => @spread
    :square => @square
  }
}

// An effect of under about 1% is no more than rounding to whole grains can cause.
pub fn Effect.is_clear(self) -> Bool { @size.abs() > max(@margin, 0.015) }

// An effect's range as it's shown, in whole percents.
pub data Range { low: Int, high: Int }

pub fn Effect.range(self) -> Range {
  Range { low: whole_percent(@size - @margin), high: whole_percent(@size + @margin) }
}

fn whole_percent(doublings: F64) -> Int { as_percent(doublings).round().to_int_clamped() }

// A pour that's off the scale hides part of its miss, which can shrink an effect by more than its
// margin.
pub fn Reading.is_rough(self) -> Bool { @off_the_scale > 0 }

// Reads the quarters that are finished. A part of a quarter would confuse number with look.
pub fn take_reading(board: [Tally], paces: [F64]) -> Reading? {
  require board.size <= orders_in_board and paces.size == orders_in_board
  claim (result is none) == (board.size < 16)
  claim if result is some(reading) { reading.order_count == board.size - board.size % 16 }

  quarters = board.size / orders_in_quarter
  if quarters == 0 { return none }
  tallies = board[..quarters * orders_in_quarter]
  wobble = wobble_of(tallies)
  leeway = t_by_quarter[quarters - 1] * wobble
  Reading {
    order_count: tallies.size,
    grain: effect_of(tallies, :grain, leeway),
    spread: effect_of(tallies, :spread, leeway),
    square: effect_of(tallies, :square, leeway),
    bias: mean(tallies.map(miss)),
    wobble,
    tracking: tracking_of(tallies),
    pull: pull_of(tallies, paces[..tallies.size]),
    off_the_scale: tallies.count(is_off_the_scale),
  }
}

// One reading from several boards, each of which counts alike. Effects are averaged in doublings,
// so halving and doubling cancel.
pub fn pooled(readings: [Reading]) -> Reading {
  require not readings.is_empty()

  Reading {
    order_count: readings.sum(reading => reading.order_count),
    grain: pooled_effect(readings, :grain),
    spread: pooled_effect(readings, :spread),
    square: pooled_effect(readings, :square),
    bias: mean(readings.map(reading => reading.bias)),
    wobble: mean(readings.map(reading => reading.wobble)),
    tracking: mean(readings.map(reading => reading.tracking)),
    pull: Pull {
      size: mean(readings.map(reading => reading.pull.size)),
      share: mean(readings.map(reading => reading.pull.share)),
    },
    off_the_scale: readings.sum(reading => reading.off_the_scale),
  }
}

// The boards' errors are independent, so it's their squares that add up.
fn pooled_effect(readings: [Reading], feature: Feature) -> Effect {
  effects = readings.map(reading => reading.effect(feature))
  Effect {
    size: mean(effects.map(effect => effect.size)),
    margin: effects.sum(effect => effect.margin.powi(2)).sqrt() / F64(effects.size),
  }
}

pub fn miss(tally: Tally) -> F64 {
  (F64(tally.poured) / F64(tally.order.asked())).log2().clamp(-worst_miss, worst_miss)
}

fn is_off_the_scale(tally: Tally) -> Bool {
  tally.poured == most_grains or miss(tally).abs() == worst_miss
}

pub fn as_percent(doublings: F64) -> F64 { 100.0 * (doublings.exp2() - 1.0) }

fn step(tally: Tally, feature: Feature) -> F64 { F64(tally.order.look.level(feature).step) }

fn weight(tallies: [Tally], feature: Feature) -> F64 {
  tallies.sum(tally => step(tally, feature).powi(2))
}

fn slope(tallies: [Tally], feature: Feature) -> F64 {
  tallies.sum(tally => step(tally, feature) * miss(tally)) / weight(tallies, feature)
}

fn effect_of(tallies: [Tally], feature: Feature, leeway: F64) -> Effect {
  Effect { size: slope(tallies, feature), margin: leeway / weight(tallies, feature).sqrt() }
}

fn wobble_of(tallies: [Tally]) -> F64 {
  freedom = tallies.size - Request.all.size - Feature.all.size
  (tallies.sum(tally => (miss(tally) - fitted_miss(tallies, tally)).powi(2)) / F64(freedom)).sqrt()
}

fn fitted_miss(tallies: [Tally], tally: Tally) -> F64 {
  usual = mean(tallies.filter(other => other.order.request == tally.order.request).map(miss))
  usual + Feature.all.sum(feature => slope(tallies, feature) * step(tally, feature))
}

// The slope of what was poured against what was asked, both in doublings. It's found from the
// misses, so that a slip weighs no more here than in the rest of the reading.
fn tracking_of(tallies: [Tally]) -> F64 {
  asked = centered(tallies.map(asked_doublings))
  1.0 + dot(tallies.map(miss), asked) / dot(asked, asked)
}

fn pull_of(tallies: [Tally], paces: [F64]) -> Pull {
  (pace, misses) = (unexplained(paces, tallies), unexplained(tallies.map(miss), tallies))
  size = dot(pace, misses) / dot(pace, pace)
  scatter = dot(misses, misses)
  Pull { size, share: if scatter > 0.0 { size * dot(pace, misses) / scatter } else { 0.0 } }
}

// What's left of a value for each order, without its trends in the number and in each feature. A
// level for each request would leave too little of 16 orders to go on.
fn unexplained(values: [F64], tallies: [Tally]) -> List<F64> {
  var left = without_trend(centered(values), centered(tallies.map(asked_doublings)))
  for feature in Feature.all {
    left = without_trend(left, tallies.map(tally => step(tally, feature)))
  }

  left
}

fn without_trend(values: [F64], cue: [F64]) -> List<F64> {
  trend = dot(values, cue) / dot(cue, cue)
  List.filled_by(values.size, i => values[i] - trend * cue[i])
}

fn centered(values: [F64]) -> List<F64> {
  middle = mean(values)
  values.map(value => value - middle)
}

fn dot(a: [F64], b: [F64]) -> F64 { List.filled_by(a.size, i => a[i] * b[i]).sum() }

fn asked_doublings(tally: Tally) -> F64 { F64(tally.order.asked()).log2() }

fn mean(values: [F64]) -> F64 { values.sum() / F64(values.size) }
