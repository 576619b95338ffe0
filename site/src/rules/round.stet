// One order being poured: the clerk's square, the player's, and the rice on its way between.
import random { Rng }
import ./grain { Grain }
import ./orders { Order }
import ./scatter { Scatter, most_grains }
import ./spout { Spout }
import ./tally { Count, Tally }

// How long a grain is in the air. It counts as poured from the moment that it leaves the jar.
pub const flight_seconds = 0.32

// Running this low counts as running empty. Otherwise a last grain that outlasted a tap would show
// that taps are small.
const last_few = 3

pub type Hand = idle | pouring | lifting

pub data LiftedGrain { grain: Grain, lifted_at: F64 }

pub type Round {
  pub readonly order: Order,
  pub readonly sample: Scatter,
  pub readonly poured: Scatter,
  pub readonly hand: Hand = :idle,
  pub readonly seconds: F64 = 0.0,
  // When each grain of `poured` left the jar, and the grains that are flying back to it.
  pub readonly dropped_at: List<F64> = [],
  pub readonly lifted: List<LiftedGrain> = [],
  // Whether the jar or the square has been run empty at this pace, which gives the pace away.
  pub readonly has_run_empty: Bool = false,
  spout: Spout,
  rng: Rng,
}
  // The clerk's square holds just what he says it does, and both squares look as the order says.
  claim @sample.grains.size == @order.request.shown
  claim @poured.look == @order.look and @sample.look == @order.look.opposite()
  claim @dropped_at.size == @poured.grains.size

  // The order and the clerk's rice stay as they were laid out.
  claim every method {
    @order == old @order and @sample.grains == old @sample.grains
  }

pub fn Round.new(order: Order, take chance: Rng) -> Round {
  claim result.order == order and result.poured.grains.is_empty()

  var rng = chance
  sample = Scatter.holding(order.request.shown, order.look.opposite(), edit rng)
  spout = Spout(order.asked(), edit rng)
  Round { order, sample, poured: Scatter(order.look), spout, rng }
}

pub fn Round.pace(self) -> F64 { @spout.pace }

// Gives the jar a new pace at once. That and all later ones come from `chance`, so they can't have
// been learned on another visit to the same order.
pub fn Round.draw_paces_from(edit self, take chance: Rng) {
  @rng = chance
  @draw_new_pace()
}

fn Round.draw_new_pace(edit self) {
  @spout = Spout(@order.asked(), edit @rng)
  @has_run_empty = false
}

fn Round.grains_to_move(self) -> Int {
  match @hand {
    :pouring => most_grains - @poured.grains.size
    :lifting => @poured.grains.size
    :idle => 0
  }
}

pub fn Round.is_flowing(self) -> Bool { @grains_to_move() > 0 }

// However short a press is, it moves a tap's worth of rice.
pub fn Round.set_hand(edit self, hand: Hand) {
  // Letting go moves none, so the square that's handed in is the one that was seen.
  claim if hand == :idle { @poured.grains == old @poured.grains }

  // A press moves few enough to serve for the last few grains.
  claim (@poured.grains.size - old @poured.grains.size).abs() <= 2

  if hand == @hand { return }
  @hand = hand
  if hand == :idle { return }

  // In play, the pace changes at no other time. Many paces would even out, and taps could be
  // counted.
  if @has_run_empty { @draw_new_pace() }
  @move_grains(@spout.open())
}

pub fn Round.advance(edit self, seconds: F64) {
  // Rice never comes or goes unless the player is pouring or lifting.
  claim if old @hand == :idle { @poured.grains == old @poured.grains }

  @seconds += seconds
  landed_by = @seconds - flight_seconds
  @lifted.retain(lifted => lifted.lifted_at > landed_by)
  if @hand == :idle { return }

  // Taking back is for small corrections, so it's slower.
  @move_grains(@spout.run(if @hand == :lifting { seconds / 2.0 } else { seconds }))
}

fn Round.move_grains(edit self, count: Int) {
  if not @is_flowing() { return }
  for _ in 0..count { @move_grain() }

  if @grains_to_move() <= last_few { @has_run_empty = true }
}

fn Round.move_grain(edit self) {
  match @hand {
    :pouring => if @poured.drop_grain(edit @rng) { @dropped_at.push(@seconds) }
    :lifting => {
      grain = @poured.lift_grain() else return
      _ = @dropped_at.pop()
      @lifted.push(LiftedGrain { grain, lifted_at: @seconds })
    }
    :idle => return
  }
}

pub fn Round.tally(self) -> Tally? {
  // The tally is exact: it's the number of grains on the player's square.
  claim (result is none) == @poured.grains.is_empty()
  claim if result is some(tally) {
    tally.poured == @poured.grains.size and tally.order == @order
  }

  Tally { order: @order, poured: try Count.of(@poured.grains.size) }
}
