import random
import ./board { BoardId }
import ./players {
  Player, play_at_jar, play_by, play_by_stopwatch, play_by_stopwatch_at_new_paces, reading_of,
}
import ./reading { take_reading }
import ./tally { Count, Tally }

type Quarters = Int where 1 <= it <= 4

fn verdict_of(seed: Int, tallies: [Tally]) -> Verdict { verdict_on(reading_of(seed, tallies)) }

test "an unsteady player of each kind is recognized" {
  seed = each(0..10)
  expect verdict_of(seed, Player { wobble: 0.25 }.play(seed)) == :clear(:number)
  expect verdict_of(seed, Player { coverage: 1.0, wobble: 0.25 }.play(seed)) == :clear(:coverage)
  expect verdict_of(seed, Player { crowding: 1.0, wobble: 0.25 }.play(seed)) == :clear(:crowding)
  expect verdict_of(seed, Player { coverage: -1.0, wobble: 0.25 }.play(seed)) == :clear(:fineness)
  expect verdict_of(seed, Player { crowding: -1.0, wobble: 0.25 }.play(seed)) == :clear(:breadth)
}

test "a player who's halfway between two judges gets no firm verdict" {
  expect verdict_of(1, Player { coverage: 0.5, wobble: 0.25 }.play(1))
    is :likely(:number | :coverage)
}

test "pouring the same for every order isn't judging number" {
  (grains, verdict) =
    each((1.0, Verdict.off_the_scale), (100.0, Verdict.guessing), (400.0, Verdict.off_the_scale))
  expect verdict_of(1, play_by(1, _ => grains)) == verdict
}

test "pouring the same for every order gets no judge named, at any reading of any board" (
  seed: Int,
  grains: Count,
  quarters: Quarters,
) {
  reading = reading_of(seed, play_by(seed, _ => F64(grains))[..16 * quarters])

  // Misses that are all cut off at four times seem to follow the number.
  expect verdict_on(reading) == if reading.tracking < 0.5 { :guessing } else { :off_the_scale }
}

test "pours that are all off the scale aren't taken for a steady eye" {
  // This player goes by coverage, but every miss counts as four times off, so none shows it.
  tallies = play_by(1, order => F64(order.asked()) / 10.0 / F64(order.look.grain.step).exp2())
  expect verdict_of(1, tallies[..each(16, 64)]) == :off_the_scale
}

// The time that gives the number at the usual pace.
fn usual_seconds_for(asked: F64) -> F64 { asked / (10.0 + asked / 7.0) }

test "pouring by a stopwatch isn't judging number" {
  tallies = play_by_stopwatch_at_new_paces(1, random.new(each(0..20)), usual_seconds_for)
  expect verdict_of(1, tallies) == :guessing
}

// On how many boards the clerk named a judge, and on how many he asked about counting seconds, at
// each of the four readings.
data Survey { named: [Int; 4] = [0; 4], asked: [Int; 4] = [0; 4] }

fn survey(boards: Int, play: fn(Int) -> List<Tally>) -> Survey {
  var found = Survey {}
  for seed in 0..boards {
    (tallies, paces) = (play(seed), BoardId { seed }.first_paces())
    for i, count in [16, 32, 48, 64] {
      match verdict_on(take_reading(tallies[..count], paces) else panic("too few orders")) {
        :clear(_) | :likely(_) => found.named[i] += 1
        :timing => found.asked[i] += 1
        :guessing | :off_the_scale => continue
      }
    }
  }

  found
}

test "a stopwatch is found out at every reading, even the first" {
  set_time_limit(120s)
  found = survey(200, seed => play_by_stopwatch(seed, asked => 0.2 + usual_seconds_for(asked)))
  expect found == Survey { named: [0; 4], asked: [200; 4] }
}

test "a stopwatch that gives each order, or each grain, the same time is found out at every reading" {
  set_time_limit(120s)
  (fixed, per_grain) = each((3.0, 0.0), (0.0, 0.035))
  found = survey(100, seed => play_by_stopwatch(seed, asked => fixed + per_grain * asked))
  expect found == Survey { named: [0; 4], asked: [100; 4] }
}

test "a stopwatch that's set far too short or too long seldom gets a judge named" {
  set_time_limit(120s)
  times = each(0.1, 0.2, 0.3, 2.5, 3.0, 4.0)
  found =
    survey(100, seed => play_by_stopwatch(seed, asked => 0.2 + times * usual_seconds_for(asked)))
  expect found.named[0] <= 3 and found.named[1..].sum() <= 1
}

test "someone who looks is seldom asked about counting seconds, however unsteady they are" {
  set_time_limit(120s)

  // A wobble of 0.25 is a usual miss of about a fifth, and one of 0.6 is about a half.
  wobble = each(0.25, 0.35, 0.45, 0.6)
  found = survey(400, seed => Player { coverage: 0.3, wobble }.play(seed))
  expect found.asked[0] <= 4 and found.asked[1..] == [0, 0, 0]
}

test "someone who looks still gets a judge named, unless they're very unsteady" {
  set_time_limit(120s)
  (wobble, at_first, at_last) = each((0.25, 196, 200), (0.35, 160, 198))
  found = survey(200, seed => Player { coverage: 0.3, wobble }.play(seed))
  expect found.named[0] >= at_first and found.named[3] >= at_last
}

test "someone who's slow to let go pours more from a fast jar, but isn't taken for a stopwatch" {
  set_time_limit(120s)
  var seen_at = 0.0
  found = survey(100, seed => play_at_jar(seed, (asked, seconds, grains) => {
    if grains < asked { seen_at = seconds }
    seconds > seen_at + 0.6
  }))

  expect found == Survey { named: [100; 4], asked: [0; 4] }
}

test "one grain handed in by mistake doesn't cost a perfect player their first reading" {
  var tallies = Player {}.play(1)[..16].list()
  tallies[0].poured = 1

  // It's a close call, since the slip stretches the square's range past −20%.
  expect verdict_of(1, tallies) == :likely(:number)
}

test "the square changes no verdict but number" (seed: Int, quarters: Quarters) {
  var rng = random.new(seed)
  player = Player {
    coverage: 0.5 * rng.normal(),
    crowding: 0.5 * rng.normal(),
    frame: 0.4 * rng.normal(),
    wobble: 0.6 * rng.float(),
  }

  reading = reading_of(seed, player.play(seed)[..16 * quarters])
  without = verdict_on(Reading { ..reading, square: Effect { size: 0.0, margin: 0.0 } })
  if without.judge() == :number {
    expect verdict_on(reading).judge() is some(:number | :more_on_larger | :less_on_larger)
    if without is :likely(_) { expect verdict_on(reading) is :likely(_) }
  } else {
    expect verdict_on(reading) == without
  }
}

test "a stopwatch that's started after running empty gets no judge named for a whole board" {
  set_time_limit(120s)
  found = survey(200, seed => {
    play_by_stopwatch_at_new_paces(
      seed,
      random.stream(seed, 99),
      asked => 0.2 + usual_seconds_for(asked),
    )
  })

  expect found.named[0] <= 60 and found.named[1] <= 10 and found.named[2..] == [0, 0]
}
