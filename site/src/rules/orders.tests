test "the clerk asks for double, triple or eight times, and says the product" {
  said = Request.all.map(request => "{request.shown * request.times} {request.spoken}")
  expect said == [
    "200 two hundred", "36 thirty-six", "48 forty-eight", "64 sixty-four", "90 ninety",
    "120 a hundred and twenty", "140 a hundred and forty", "180 a hundred and eighty",
  ]
  expect Request.all.all(request => request.times is 2 | 3 | 8)
}

test "every board opens with two hundred, and no order comes twice" (seed: Int) {
  orders = deal(seed)
  expect orders[0].asked() == 200
  expect Set.of(orders).size == 64
}

test "each rank has all eight requests and all eight looks" (seed: Int) {
  for rank in deal(seed).chunks(8) {
    expect Set.of(rank.map(order => order.request)).size == 8
    expect Set.of(rank.map(order => order.look)).size == 8
  }
}

test "each quarter has every order's opposite too" (seed: Int) {
  for quarter in deal(seed).chunks(16) {
    expect quarter.all(order => quarter.has(Order { ..order, look: order.look.opposite() }))
  }
}

test "boards differ" { expect deal(1) != deal(2) }

// A save has only the seed and the counts, so another deal would put its tallies under other
// orders.
test "a seed deals the same orders as it did when the board was saved" {
  orders = deal(2)
  expect orders[..16].map(order => Int(order.asked()))
    == [200, 36, 140, 64, 48, 180, 90, 120, 36, 120, 140, 48, 200, 180, 90, 64]
  expect orders[56..].map(order => Int(order.asked())) == [36, 64, 120, 140, 90, 48, 180, 200]
  expect orders.chunks(8).map(rank => rank.map(signs).join(" ")) == [
    "+-+ =++ +=- --= -=+ ++= -+- =--",
    "=-- =++ -=+ +=- -+- --= +-+ ++=",
    "=++ +=- ++= =-- -=+ +-+ --= -+-",
    "-=+ =-- +=- -+- =++ --= +-+ ++=",
    "+-+ =-- =++ -=+ ++= +=- --= -+-",
    "++= +-+ --= -=+ +=- =++ -+- =--",
    "-=+ =++ +=- --= =-- -+- ++= +-+",
    "-+- +=- +-+ =++ --= =-- -=+ ++=",
  ]
}

fn signs(order: Order) -> Text {
  Feature.all.map(feature => ["-", "=", "+"][order.look.level(feature).step + 1]).join("")
}
