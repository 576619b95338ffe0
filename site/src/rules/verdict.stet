// What the player is really judging, found by comparing their reading with one-minded judges.
import ./reading { Effect, Reading, as_percent }

// `grain` and `spread` are the effects that each judge would show. One who goes by coverage pours
// half as many grains when they're twice the size, and one who goes by crowding pours twice as many
// when they have twice the room. The next two are their opposites. The last two show neither
// effect, but pour more on a larger square, or on a smaller one.
pub table Judge  | title: Str   | grain: F64 | spread: F64 {
  number         | "number"     | 0.0        | 0.0
  coverage       | "coverage"   | -1.0       | 0.0
  crowding       | "crowding"   | 0.0        | 1.0
  fineness       | "fineness"   | 1.0        | 0.0
  breadth        | "breadth"    | 0.0        | -1.0
  more_on_larger | "the square" | 0.0        | 0.0
  less_on_larger | "the square" | 0.0        | 0.0
}

pub fn Judge.goes_by_square(self) -> Bool { self is :more_on_larger | :less_on_larger }

// `likely` means that another judge is within the margin of error. The last three name no judge.
// `timing` adds that the pours plainly followed the jar's pace, and `off_the_scale` that nothing is
// wrong with them but that too many can't be measured.
pub type Verdict = clear(Judge) | likely(Judge) | guessing | timing | off_the_scale

pub fn Verdict.judge(self) -> Judge? {
  match self {
    :clear(judge) | :likely(judge) => judge
    :guessing | :timing | :off_the_scale => none
  }
}

// Someone who isn't looking shows no distortion either, and mustn't be praised for it. A player who
// pours the same for every order doesn't track at all. A stopwatch wobbles by about 0.6, but 16
// orders often show much less, so it's known by the pull of the pace.
const most_wobble = 0.45
const least_tracking = 0.5
const most_pull = 0.5

// An unsteady hand can show a pull by chance, but then the pace seldom accounts for so much.
const telltale_share = 0.5

pub fn verdict_on(reading: Reading) -> Verdict {
  // Nobody is told that they judge by number while their report shows the square adding over a
  // quarter, or taking off over a fifth.
  spec shown = as_percent(reading.square.size)
  claim if shown > 25.0 or shown < -20.0 { result is not (:clear(:number) | :likely(:number)) }

  // Nobody is taken not to be looking whose pours are steady, and follow the number and not the
  // pace.
  spec is_steady = not (reading.wobble > 0.45 or reading.tracking < 0.5 or reading.pull.size > 0.5)
  claim (result is :guessing | :timing) == not is_steady
  claim (result is :off_the_scale)
    == (is_steady and 4 * reading.off_the_scale > reading.order_count)

  if reading.pull.size > most_pull {
    return if reading.pull.share > telltale_share { :timing } else { :guessing }
  }

  if reading.wobble > most_wobble or reading.tracking < least_tracking { return :guessing }

  // Pours that are off the scale all look alike, and would pass for a steady eye.
  if 4 * reading.off_the_scale > reading.order_count { return :off_the_scale }

  judge = nearest_judge(reading.grain.size, reading.spread.size, reading.square.size)
  for grain in ends_of(reading.grain) {
    for spread in ends_of(reading.spread) {
      for square in ends_of(reading.square) {
        if nearest_judge(grain, spread, square) != judge { return :likely(judge) }
      }
    }
  }

  :clear(judge)
}

fn ends_of(effect: Effect) -> [F64; 2] {
  [effect.size - effect.margin, effect.size + effect.margin]
}

// The judges that the player is measurably pulled toward, however slightly.
pub fn leanings(reading: Reading) -> List<Judge> {
  var judges = List<Judge>()
  if reading.grain.is_clear() { judges.push(judge_toward(reading.grain.size, 0.0)) }
  if reading.spread.is_clear() { judges.push(judge_toward(0.0, reading.spread.size)) }
  if reading.square.is_clear() { judges.push(judge_of_square(reading.square.size)) }
  judges
}

// The square only ever takes the place of number.
fn nearest_judge(grain: F64, spread: F64, square: F64) -> Judge {
  if max(grain.abs(), spread.abs()) > 0.5 { return judge_toward(grain, spread) }
  if -20.0 <= as_percent(square) <= 25.0 { :number } else { judge_of_square(square) }
}

fn judge_toward(grain: F64, spread: F64) -> Judge {
  if grain.abs() >= spread.abs() {
    return if grain < 0.0 { :coverage } else { :fineness }
  }

  if spread > 0.0 { :crowding } else { :breadth }
}

fn judge_of_square(square: F64) -> Judge {
  if square > 0.0 { :more_on_larger } else { :less_on_larger }
}
