import random
import ./look { Look }
import ./orders { deal }

// A round's own jar, for tests that pour so much that they can't wait for each grain to be placed.
pub fn spout_of(round: Round) -> Spout { round.spout }

// The jar is never told the look, and this one has the most room, so it's the quickest to fill.
pub const roomy = Look { grain: :low, spread: :high, square: :high }

// The same request and jar, with that look.
pub fn with_room(round: Round) -> Round {
  var twin = Round(Order { ..round.order, look: roomy }, random.new(0))
  twin.spout = round.spout
  twin.rng = round.rng
  twin
}

// How long a press lasts and the rest after it, in frames of `frame_seconds`. If it isn't let go,
// the next press carries on from it.
pub data Beat {
  frames_down: Int = 0,
  frames_up: Int = 0,
  frame_seconds: F64 = 0.05,
  is_let_go: Bool = true,
}

pub fn press(edit round: Round, hand: Hand, beat: Beat = Beat {}) {
  round.set_hand(hand)
  for _ in 0..beat.frames_down { round.advance(beat.frame_seconds) }

  if not beat.is_let_go { return }
  round.set_hand(:idle)
  round.advance(F64(beat.frames_up) * beat.frame_seconds)
}

// Taps until the square holds just `count`, as a player who counts the grains would. Returns the
// taps.
pub fn tap_to(edit round: Round, count: Int) -> List<Hand> {
  var taps = List<Hand>()
  while round.poured.grains.size != count {
    hand: Hand = if round.poured.grains.size < count { :pouring } else { :lifting }
    press(edit round, hand)
    taps.push(hand)
  }

  taps
}

fn new_round() -> Round { Round(deal(1)[0], random.new(1)) }

test "the clerk can lay out his square for every order" {
  for number, order in deal(3) {
    expect Round(order, random.new(number)).sample.grains.size == order.request.shown
  }
}

test "a tap moves as much in either direction" {
  // This jar's taps are 1.245 grains, so 20 of them move 25, and 30 move 38.
  var round = new_round()
  for _ in 0..20 { press(edit round, :pouring) }

  expect round.tally()?.poured == 25
  for _ in 0..10 { press(edit round, :lifting) }

  expect round.tally()?.poured == 12
}

test "an order's first tap pours one grain, whatever its pace" (seed: Int) {
  var round = Round(deal(seed)[0], random.new(seed))
  press(edit round, :pouring, Beat { frames_down: 1 })
  expect round.tally()?.poured == 1
}

test "a long pour ends when the jar is empty, and all of it can be taken back" {
  var round = new_round()
  press(edit round, :pouring, Beat { frames_down: 600 })
  expect round.tally()?.poured == 400
  press(edit round, :lifting, Beat { frames_down: 1200 })
  expect round.tally() is none
  expect round.lifted.is_empty()
}

test "pressing again while pouring adds nothing" {
  var round = new_round()
  round.set_hand(:pouring)
  round.set_hand(:pouring)
  expect round.tally()?.poured == 1
}

test "rice flows only while a hand is held and has some to move" {
  var round = new_round()
  for hand in [Hand.pouring, Hand.lifting] {
    expect not round.is_flowing()
    round.set_hand(hand)
    expect round.is_flowing()
    for _ in 0..1200 { round.advance(0.05) }
  }

  expect not round.is_flowing()
}
