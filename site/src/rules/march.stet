// The count after a square is handed in, when the grains of both squares march into rows of ten.
import ./grain { Grain }
import ./round { Round, flight_seconds }
import ./rows { Rows, marching_order }
import ./tally { Tally }

const seconds_to_cross = 0.55

pub type March {
  pub readonly tally: Tally,
  pub readonly sample: List<Grain>,
  pub readonly poured: List<Grain>,
  seconds: F64 = 0.0,
}
  // The number that's announced is the number of grains that march.
  claim @poured.size == @tally.poured
  claim @sample.size == @tally.order.request.shown

  // Nothing changes them on the way.
  claim every method {
    @tally == old @tally and @poured == old @poured and @sample == old @sample
  }

pub fn March.of(round: Round) -> March? {
  // The grains that march are those that were poured, with none lost or added.
  claim (result is none) == round.poured.grains.is_empty()
  claim if result is some(march) { is_permutation(march.poured, round.poured.grains) }
  claim if result is some(march) { is_permutation(march.sample, round.sample.grains) }
  claim if result is some(march) { march.tally.order == round.order }

  March {
    tally: try round.tally(),
    sample: marching_order(round.sample.grains),
    poured: marching_order(round.poured.grains),
  }
}

pub fn March.advance(edit self, seconds: F64) { @seconds += seconds }

pub fn March.finish(edit self) { @seconds = 60.0 }

// Nobody sets off until the last grain has landed.
pub fn March.has_begun(self) -> Bool { @seconds > flight_seconds }

pub fn March.is_over(self) -> Bool { @progress(max(@poured.size, @sample.size) - 1) == 1.0 }

// How far the grain for `place` has come, from 0 to 1. A large crowd sets off in closer order.
pub fn March.progress(self, place: Int) -> F64 {
  interval = min(0.014, 1.2 / F64(@poured.size))
  ((@seconds - flight_seconds - F64(place) * interval) / seconds_to_cross).clamp(0.0, 1.0)
}

pub fn March.counted(self) -> Int {
  var count = 0
  while count < @poured.size and @progress(count) == 1.0 { count += 1 }

  count
}

// The player's rows have a place for each grain that was asked for, so that a shortfall shows.
pub fn March.poured_rows(self) -> Rows {
  claim @poured.size <= result.places()

  Rows(max(@tally.poured, @tally.order.asked()), @tally.order.look.grain)
}

pub fn March.sample_rows(self) -> Rows {
  claim @sample.size <= result.places()

  Rows(@tally.order.request.shown, @tally.order.look.opposite().grain)
}
