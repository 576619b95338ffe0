import random
import ./rules/archive { Entry }
import ./rules/players { Player, board_at, effect_between, reading_of }

test "a range that's called 95% seldom misses the truth, however far off the player pours" {
  set_time_limit(120s)
  (coverage, crowding) = each((0.3, 0.0), (1.0, 0.0), (0.0, 1.0), (0.8, 0.8))
  player = Player { coverage, crowding, wobble: 0.25, bias: each(-1.0, 0.0, 0.6, 1.0) }
  var misses = 0
  for seed in 0..100 {
    reading = reading_of(seed, player.play(seed))
    for (feature, truth) in [(Feature.grain, -coverage), (Feature.spread, crowding)] {
      effect = reading.effect(feature)
      is_held = (effect.size - truth).abs() <= effect.margin
      if margin(reading, feature).starts_with("95%") and not is_held { misses += 1 }
    }
  }

  // Ten of the 200 are to be expected, give or take three.
  expect misses <= 19
}

test "the clerk gives the reason that really keeps him from naming a judge, at any reading" {
  set_time_limit(120s)
  var rng = random.new(each(0..4)), only_off_the_scale = 0
  for seed in 0..100 {
    player = Player {
      coverage: rng.normal(),
      crowding: rng.normal(),
      wobble: 0.6 * rng.float(),
      bias: rng.normal(),
    }

    reading = reading_of(seed, player.play(seed)[..16 * (1 + rng.below(4))])
    would_be_judged = verdict_on(Reading { ..reading, off_the_scale: 0 }).judge() is not none
    is_only_reason = would_be_judged and 4 * reading.off_the_scale > reading.order_count
    if is_only_reason { only_off_the_scale += 1 }

    said = explanation(reading)
    count = "{reading.off_the_scale} of the {reading.order_count} pours emptied the jar or missed"
    expect said.starts_with(count) == is_only_reason
    expect (said.contains("pattern") or said.contains("eyes on the rice")) == not would_be_judged
    expect (verdict_on(reading).judge() is none) == (is_only_reason or not would_be_judged)
  }

  expect only_off_the_scale >= 10
}

// The words by which the clerk may speak of a feature.
table names_for(feature: Feature) -> List<Text> {
  :grain  => ["coverage", "fineness"]
  :spread => ["crowding", "breadth"]
  :square => ["the square"]
}

test "a clerk who names a judge speaks of each feature that plainly sways the player, and no other" {
  set_time_limit(120s)
  (coverage, crowding) = (each(-0.7, 0.0, 0.2), each(-0.2, 0.0, 0.7))
  player = Player { coverage, crowding, frame: each(-0.6, -0.2, 0.0, 0.2, 0.6) }
  reading = reading_of(1, player.play(1))
  speech = "{headline(verdict_on(reading))} {explanation(reading)}"
  for feature in Feature.all {
    expect names_for(feature).any(name => speech.contains(name))
      == reading.effect(feature).is_clear()
  }
}

// An effect whose figure and the top of whose range are these percents.
fn effect_of(percent: F64, up_to: F64) -> Effect {
  size = (1.0 + percent / 100.0).log2()
  Effect { size, margin: (1.0 + up_to / 100.0).log2() - size }
}

test "the square takes number's place past +25% or −20%, and it's close if a range crosses a limit" {
  (grain, square, said) = each(
    (effect_of(0.0, 5.0), effect_of(20.0, 29.0), "You seem to judge by number."),
    (effect_of(0.0, 5.0), effect_of(30.0, 40.0), "You seem to judge by the square."),
    (effect_of(0.0, 5.0), effect_of(-17.0, -12.0), "You seem to judge by number."),
    (effect_of(0.0, 5.0), effect_of(-23.0, -18.0), "You seem to judge by the square."),
    (effect_of(0.0, 5.0), effect_of(0.0, 30.0), "You seem to judge by number."),
    // These are shown as +25% and −20%.
    (effect_of(0.0, 5.0), effect_of(24.9, 24.9), "You judge by number."),
    (effect_of(0.0, 5.0), effect_of(25.1, 25.1), "You judge by the square."),
    (effect_of(0.0, 5.0), effect_of(-19.9, -19.9), "You judge by number."),
    (effect_of(0.0, 5.0), effect_of(-20.1, -20.1), "You judge by the square."),
    // Fineness begins at +41%.
    (effect_of(35.0, 50.0), effect_of(56.0, 60.0), "You seem to judge by the square."),
    (effect_of(100.0, 110.0), effect_of(30.0, 40.0), "You judge by fineness."),
  )
  reading = Reading { ..reading_of(1, Player {}.play(1)), grain, square }
  expect headline(verdict_on(reading)) == said
  expect explanation(reading).contains("It’s a close call") == said.contains("seem to")
}

test "other leanings are listed after the square, and the square after them" {
  by_square = reading_of(1, Player { coverage: 0.2, frame: 0.5 }.play(1))
  expect explanation(by_square)
    == "You go mostly by how full the square looks, so you pour more on a larger square. You also "
      + "lean toward coverage (long looks like more)."
  by_number = reading_of(1, Player { coverage: 0.2, crowding: 0.2, frame: -0.2 }.play(1))
  expect explanation(by_number).ends_with(
    "toward coverage (long looks like more), crowding (tight looks like more) and the square (you "
      + "pour less on a larger one)."
  )
}

test "a comparison gives both figures of a clear change, and says “seems” if either range is rough" {
  (was_off, now_off) = (each(0, 1), each(0, 1))
  (grain, plain, rough) = each(
    (
      effect_between(-19.0, -5.0),
      "Grain size shows no clear change. Any difference could be chance.",
      "Grain size seems to show no clear change. Any difference could be chance.",
    ),
    (
      effect_between(-18.0, -4.0),
      "Grain size fools you less than on board 7, from −25% to −11%.",
      "Grain size seems to fool you less than on board 7, from −25% to −11%.",
    ),
    (
      effect_between(-42.0, -38.0),
      "Grain size fools you more than on board 7, from −25% to −40%.",
      "Grain size seems to fool you more than on board 7, from −25% to −40%.",
    ),
  )
  usual = reading_of(1, Player {}.play(1))
  earlier = Record {
    entry: Entry { number: 7, board: board_at(1.0, 1) },
    reading: Reading { ..usual, grain: effect_between(-31.0, -19.0), off_the_scale: was_off },
  }

  expect comparison(:grain, earlier, Reading { ..usual, grain, off_the_scale: now_off })
    == if was_off + now_off == 0 { plain } else { rough }
}
