import ./rules/players { Player, reading_of }

test "a range that's called 95% seldom misses the truth, however far off the player pours" {
  set_time_limit(120s)
  (coverage, crowding) = each((0.3, 0.0), (1.0, 0.0), (0.0, 1.0), (0.8, 0.8))
  player = Player { coverage, crowding, wobble: 0.25, bias: each(-1.0, 0.0, 0.6, 1.0) }
  var misses = 0
  for seed in 0..100 {
    reading = reading_of(seed, player.play(seed))
    for (feature, truth) in [(Feature.grain, -coverage), (Feature.spread, crowding)] {
      effect = reading.effect(feature)
      is_held = (effect.size - truth).abs() <= effect.margin
      if margin(reading, feature).starts_with("95%") and not is_held { misses += 1 }
    }
  }

  // Ten of the 200 are to be expected, give or take three.
  expect misses <= 19
}

// The words by which the clerk may speak of a feature.
table names_for(feature: Feature) -> List<Text> {
  :grain  => ["coverage", "fineness"]
  :spread => ["crowding", "breadth"]
  :square => ["the square"]
}

test "a clerk who names a judge speaks of each feature that plainly sways the player, and no other" {
  set_time_limit(120s)
  (coverage, crowding) = (each(-0.7, 0.0, 0.2), each(-0.2, 0.0, 0.7))
  player = Player { coverage, crowding, frame: each(-0.6, -0.2, 0.0, 0.2, 0.6) }
  reading = reading_of(1, player.play(1))
  speech = "{headline(verdict_on(reading))} {explanation(reading)}"
  for feature in Feature.all {
    expect names_for(feature).any(name => speech.contains(name))
      == reading.effect(feature).is_clear()
  }
}
