import random
import ./look { Look }
import ./orders { deal }

// A round's own jar, for tests that pour so much that they can't wait for each grain to be placed.
pub fn spout_of(round: Round) -> Spout { round.spout }

// The jar is never told the look, and this one has the most room, so it's the quickest to fill.
pub const roomy = Look { grain: :low, spread: :high, square: :high }

// The same request and jar, with that look.
pub fn with_room(round: Round) -> Round {
  var twin = Round(Order { ..round.order, look: roomy }, random.new(0))
  twin.spout = round.spout
  twin.rng = round.rng
  twin
}

// Taps until the square holds just `count`, as a player who counts the grains would. Returns the
// taps.
pub fn tap_to(edit round: Round, count: Int) -> List<Hand> {
  var taps = List<Hand>()
  while round.poured.grains.size != count {
    hand: Hand = if round.poured.grains.size < count { :pouring } else { :lifting }
    hold(edit round, hand, 0)
    taps.push(hand)
  }

  taps
}

fn new_round() -> Round { Round(deal(1)[0], random.new(1)) }

fn hold(edit round: Round, hand: Hand, frames: Int) {
  round.set_hand(hand)
  for _ in 0..frames { round.advance(0.05) }

  round.set_hand(:idle)
}

test "the clerk can lay out his square for every order" {
  for number, order in deal(3) {
    expect Round(order, random.new(number)).sample.grains.size == order.request.shown
  }
}

test "a tap moves as much in either direction" {
  // This jar's taps are 1.245 grains, so 20 of them move 25, and 30 move 38.
  var round = new_round()
  for _ in 0..20 { hold(edit round, :pouring, 0) }

  expect round.tally()?.poured == 25
  for _ in 0..10 { hold(edit round, :lifting, 0) }

  expect round.tally()?.poured == 12
}

test "an order's first tap pours one grain, whatever its pace" (seed: Int) {
  var round = Round(deal(seed)[0], random.new(seed))
  hold(edit round, :pouring, 1)
  expect round.tally()?.poured == 1
}

test "a long pour ends when the jar is empty, and all of it can be taken back" {
  var round = new_round()
  hold(edit round, :pouring, 600)
  expect round.tally()?.poured == 400
  hold(edit round, :lifting, 1200)
  expect round.tally() is none
  expect round.lifted.is_empty()
}

test "pressing again while pouring adds nothing" {
  var round = new_round()
  round.set_hand(:pouring)
  round.set_hand(:pouring)
  expect round.tally()?.poured == 1
}

test "rice flows only while a hand is held and has some to move" {
  var round = new_round()
  for hand in [Hand.pouring, Hand.lifting] {
    expect not round.is_flowing()
    round.set_hand(hand)
    expect round.is_flowing()
    for _ in 0..1200 { round.advance(0.05) }
  }

  expect not round.is_flowing()
}
