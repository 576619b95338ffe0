import random
import ./players { Player, play_by }
import ./reading { take_reading }
import ./spout { Spout }
import ./tally { Tally }

fn verdict_of(tallies: [Tally]) -> Verdict {
  verdict_on(take_reading(tallies) else panic("too few orders"))
}

test "an unsteady player of each kind is recognized" {
  seed = each(0..10)
  expect verdict_of(Player { wobble: 0.25 }.play(seed)) == :clear(:number)
  expect verdict_of(Player { coverage: 1.0, wobble: 0.25 }.play(seed)) == :clear(:coverage)
  expect verdict_of(Player { crowding: 1.0, wobble: 0.25 }.play(seed)) == :clear(:crowding)
  expect verdict_of(Player { coverage: -1.0, wobble: 0.25 }.play(seed)) == :clear(:fineness)
  expect verdict_of(Player { crowding: -1.0, wobble: 0.25 }.play(seed)) == :clear(:breadth)
}

test "a player who's halfway between two judges gets no firm verdict" {
  expect verdict_of(Player { coverage: 0.5, wobble: 0.25 }.play(1)) is :likely(:number | :coverage)
}

test "pouring the same for every order isn't judging number" {
  grains = each(1.0, 100.0, 400.0)
  expect verdict_of(play_by(1, _ => grains)) == :guessing
}

test "pouring by a stopwatch isn't judging number" {
  var rng = random.new(each(0..20))
  tallies = play_by(1, order => {
    var spout = Spout(order.asked(), edit rng), grains = 0
    usual_seconds = F64(order.asked()) / (10.0 + F64(order.asked()) / 7.0)
    for _ in 0..60 { grains += spout.run(usual_seconds / 60.0) }

    F64(grains)
  })

  expect verdict_of(tallies) == :guessing
}
