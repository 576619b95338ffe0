import random
import ./orders { deal }
import ./round { tap_to }

test "the count climbs to the tally, and the march is over within about two seconds" {
  grains = each(1, 37, 200, 400)
  var round = Round(deal(1)[0], random.new(1))
  _ = tap_to(edit round, grains)

  var march = March.of(round) else panic("nothing was poured")
  expect march.counted() == 0 and not march.is_over()
  for _ in 0..21 {
    before = march.counted()
    march.advance(0.1)
    expect march.counted() >= before
    if march.is_over() { expect march.counted() == grains }
  }

  expect march.is_over()
}
