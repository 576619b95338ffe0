import ./rules/look { Look }

const sparse = Look { grain: :low, spread: :high, square: :middle }

test "the clerk names the multiple, and only what differs" {
  expect demand(Order { request: :ninety, look: sparse })
    == "Here lie 45. Double that, please: pour me ninety."
  expect demand(Order { request: :forty_eight, look: sparse })
    == "Here lie 16. Triple that, please: pour me forty-eight."
  expect caution(Order { request: :ninety, look: sparse })
    == "Mind, you have shorter grains and a wider scatter."
}

test "a tally is announced as over, short or exact" {
  order = Order { request: :ninety, look: sparse }
  expect announcement(Tally { order, poured: 99 }) == "You poured 99. That’s 9 too many."
  expect announcement(Tally { order, poured: 89 }) == "You poured 89. That’s 1 too few."
  expect announcement(Tally { order, poured: 90 }) == "You poured 90. Exactly ninety!"
  expect remark(Tally { order, poured: 99 }).starts_with("+10%. ")
}
