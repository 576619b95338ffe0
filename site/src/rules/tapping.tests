// A count of taps mustn't stand in for looking.
import random
import ./board { BoardId, Turn }
import ./orders { Order, Request }
import ./players { reading_of }
import ./round { Beat, Hand, Round, press, roomy, tap_to, with_room }
import ./tally { Tally }
import ./verdict { verdict_on }

const tap = Beat { frames_down: 1, frames_up: 3 }

// This fills the square in long frames, for a test that starts from an empty jar.
const long_hold = Beat { frames_down: 1, frame_seconds: 0.1, is_let_go: false }

// Presses `most` times, or until there's no rice left to move, and lets go. Returns how many times.
fn repeat_press(edit round: Round, hand: Hand, beat: Beat, most: Int = 10_000) -> Int {
  end = if hand == :pouring { 400 } else { 0 }
  var count = 0
  while count < most and round.poured.grains.size != end {
    press(edit round, hand, beat)
    count += 1
  }

  round.set_hand(:idle)
  count
}

test "no number of taps fills the opening order on 50 boards in 200, pouring or taking back" {
  set_time_limit(120s)
  hand = each(Hand.pouring, Hand.lifting)
  var hits_by_taps = List.filled(600, 0)
  for seed in 0..200 {
    var round = with_room(Turn { board: BoardId { seed }, position: 0 }.round())
    if hand == :lifting { _ = repeat_press(edit round, :pouring, long_hold) }
    for edit hits in hits_by_taps {
      press(edit round, hand, tap)
      if 180 <= round.poured.grains.size <= 220 { hits += 1 }
    }

    expect (round.poured.grains.size - 200).abs() > 20
  }

  expect hits_by_taps.all(hits => hits < 50)
}

test "tapping once for each grain that's asked isn't judging number" {
  set_time_limit(120s)
  seed = each(0..5)
  tallies: List<Tally> = List.filled_by(64, position => {
    var round = Turn { board: BoardId { seed }, position }.round()
    for _ in 0..round.order.asked() { press(edit round, :pouring, tap) }

    round.tally() else panic("nothing was poured")
  })

  for count in 16..=64 by 16 {
    expect verdict_on(reading_of(seed, tallies[..count])) == :timing
  }
}

test "no number of taps at any beat gets within a tenth on one pour in four, for any request" {
  set_time_limit(120s)
  order = Order { request: Request.all[each(0..8)], look: roomy }
  hand = each(Hand.pouring, Hand.lifting)
  asked = order.asked()
  starts: List<Round> = List.filled_by(200, seed => {
    var round = Round(order, random.new(seed))
    if hand == :lifting { _ = repeat_press(edit round, :pouring, long_hold) }
    round
  })

  // The presses last from less than a frame to a whole second.
  for frames_down in [0, 1, 2, 3, 4, 5, 7, 10, 20] {
    var hits_by_taps = Map<Int, Int>()
    for start in starts {
      var round = copy start, taps = 0
      loop {
        press(edit round, hand, Beat { ..tap, frames_down })
        taps += 1
        surplus = round.poured.grains.size - asked
        if surplus.abs() * 10 <= asked {
          hits_by_taps.get_or_insert(taps, 0) += 1
        } else if (surplus > 0) == (hand == :pouring) {
          break
        }
      }
    }

    expect hits_by_taps.values().max() is some(hits) and hits < 50
  }
}

test "a tap moves three grains at most, and three in a row move some, on any order of a board" {
  set_time_limit(120s)
  hand = each(Hand.pouring, Hand.lifting)

  // A twentieth of a second may have no frame in it, or four, or a stalled one and then more.
  beat = each(
    tap,
    Beat { ..tap, frames_down: 0 },
    Beat { ..tap, frames_down: 4, frame_seconds: 1.0 / 60.0 },
    Beat { ..tap, frames_down: 2, frame_seconds: 0.075 },
  )

  // This board's paces run from 0.50 to 1.98 times the usual one.
  for position in 0..64 {
    var round = Turn { board: BoardId { seed: 2 }, position }.round(), sizes: List<Int> = [100]
    _ = tap_to(edit round, 100)
    for _ in 0..20 {
      press(edit round, hand, beat)
      sizes.push(round.poured.grains.size)
    }

    direction = if hand == :pouring { 1 } else { -1 }
    for i in 1..=20 { expect 0 <= direction * (sizes[i] - sizes[i - 1]) <= 3 }
    for i in 3..=20 { expect sizes[i] != sizes[i - 3] }

    expect round.tally()?.poured == round.poured.grains.size
  }
}

// A player who doesn't look goes by a count, of taps or of the twentieths of a second in a hold.
table Measure | beat: Beat {
  taps        | Beat { frames_down: 1 }
  time        | Beat { frames_down: 1, is_let_go: false }
}

fn is_within_a_tenth(round: Round) -> Bool { round.tally()?.is_within_a_tenth() else false }

test "a share of what it took to empty the jar or the square hits under one pour in four" {
  set_time_limit(120s)
  (order, measure) =
    (Order { request: Request.all[each(0..8)], look: roomy }, each(Measure.taps, Measure.time))
  var hits: [Int; 3] = [0; 3]
  for seed in 0..200 {
    var round = Round(order, random.new(seed))
    filling = repeat_press(edit round, :pouring, measure.beat)

    // A hold takes back at half the rate, and the player allows for that.
    slowness = if measure == :time { 2 } else { 1 }
    var from_full = copy round
    _ = repeat_press(
      edit from_full,
      :lifting,
      measure.beat,
      most: slowness * filling * (400 - order.asked()) / 400,
    )
    if is_within_a_tenth(from_full) { hits[0] += 1 }

    clearing = repeat_press(edit round, :lifting, measure.beat)
    for i, whole_jar in [filling, clearing / slowness] {
      var from_empty = copy round
      _ = repeat_press(
        edit from_empty,
        :pouring,
        measure.beat,
        most: whole_jar * order.asked() / 400,
      )
      if is_within_a_tenth(from_empty) { hits[i + 1] += 1 }
    }
  }

  expect hits.all(count => count < 50)
}

// Each count of `measure` that would now bring the square within a tenth, going one way.
fn counts_that_hit(take round: Round, measure: Measure) -> List<Int> {
  asked = round.order.asked()
  hand: Hand = if round.poured.grains.size < asked { :pouring } else { :lifting }
  var rest = round, counts = List<Int>(), count = 0
  while is_within_a_tenth(rest) or (rest.poured.grains.size < asked) == (hand == :pouring) {
    press(edit rest, hand, measure.beat)
    count += 1
    if is_within_a_tenth(rest) { counts.push(count) }
  }

  counts
}

// What a player has counted, and the counts that would then hit.
data Chance { counted: Int, hitting: List<Int> }

// The most hits that any one multiple of what was counted gets.
fn best_hits(chances: [Chance]) -> Int {
  multiples = List.filled_by(400, step => (F64(step - 280) / 40.0).exp2())
  hits = multiples.map(multiple => chances.count(chance => {
    chance.hitting.has((multiple * F64(chance.counted)).round().to_int_clamped())
  }))

  hits.max() else panic("no multiple was tried")
}

test "however often the jar and the square are emptied, no multiple of any count hits one in four" {
  set_time_limit(120s)
  order = Order { request: each(Request.thirty_six, Request.two_hundred), look: roomy }
  (counted_by, poured_by) = (Measure.all[each(0..2)], Measure.all[each(0..2)])

  // Each is for a trip that's counted, and the same or a later trip after which the order is
  // poured.
  var chances = Map<(Int, Int), List<Chance>>()
  for seed in 0..200 {
    var round = Round(order, random.new(seed)), counts = List<Int>()
    for trip, hand in [Hand.pouring, Hand.lifting, Hand.pouring] {
      counts.push(repeat_press(edit round, hand, counted_by.beat))
      hitting = counts_that_hit(round, poured_by)
      for earlier, counted in counts {
        chances.get_or_insert((earlier, trip), []).push(Chance { counted, hitting })
      }
    }
  }

  for _, tried in chances { expect best_hits(tried) < 50 }
}

test "whether as many taps back as in leave the square empty says nothing of the pace that follows" {
  set_time_limit(120s)
  (order, taps) = (Order { request: :sixty_four, look: roomy }, each(1, 2, 3, 5, 12))
  var chances = Map<Bool, List<Chance>>()
  for seed in 0..2000 {
    var round = Round(order, random.new(seed))
    for hand in [Hand.pouring, Hand.lifting] {
      _ = repeat_press(edit round, hand, Measure.taps.beat, most: taps)
    }

    edit alike = chances.get_or_insert(round.tally() is none, [])
    if alike.size < 300 {
      alike.push(Chance { counted: 64, hitting: counts_that_hit(round, :taps) })
    }
  }

  for _, alike in chances { expect 4 * best_hits(alike) < alike.size }
}
