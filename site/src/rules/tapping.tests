// A count of taps mustn't stand in for looking.
import ./board { Turn }
import ./players { reading_of }
import ./round { Hand, Round }
import ./tally { Tally }
import ./verdict { verdict_on }

// A press of a twentieth of a second, five times a second.
fn tap(edit round: Round, hand: Hand) {
  round.set_hand(hand)
  round.advance(0.05)
  round.set_hand(:idle)
  round.advance(0.15)
}

fn empty_the_jar(edit round: Round) {
  round.set_hand(:pouring)
  while round.is_flowing() { round.advance(0.1) }

  round.set_hand(:idle)
}

test "200 taps pour about 200 on fewer than 50 boards in 200, from an empty square or a full one" {
  set_time_limit(120s)
  hand = each(Hand.pouring, Hand.lifting)
  var hits = 0
  for seed in 0..200 {
    var round = Turn { seed, position: 0 }.round()
    if hand == :lifting { empty_the_jar(edit round) }
    for _ in 0..200 { tap(edit round, hand) }

    if 180 <= round.poured.grains.size <= 220 { hits += 1 }
  }

  expect hits < 50
}

test "tapping once for each grain that's asked isn't judging number" {
  set_time_limit(120s)
  seed = each(0..5)
  tallies: List<Tally> = List.filled_by(64, position => {
    var round = Turn { seed, position }.round()
    for _ in 0..round.order.asked() { tap(edit round, :pouring) }

    round.tally() else panic("nothing was poured")
  })

  for count in 16..=64 by 16 {
    expect verdict_on(reading_of(seed, tallies[..count])) == :timing
  }
}
