import ./look { Look }

fn of_two_hundred(poured: Count) -> Tally {
  look = Look { grain: :low, spread: :low, square: :low }
  Tally { order: Order { request: :two_hundred, look }, poured }
}

test "a pour is close within a tenth, and fair within a quarter, on either side" {
  counts: List<Count> = [149, 150, 179, 180, 200, 220, 221, 250, 251]
  expect counts.map(poured => of_two_hundred(poured).grade())
    == [:wide, :fair, :fair, :close, :exact, :close, :fair, :fair, :wide]
}

test "a miss is measured against what was asked" {
  expect of_two_hundred(150).surplus() == -50
  expect of_two_hundred(150).percent_off() == -25.0
}
