// The 64 orders of a board. They make a Latin square: each of eight requests is made once with
// each of eight looks, so that a look's effect can't be mistaken for the number's.
import random
import ./look { Feature, Level, Look }

pub const orders_in_board = 64
pub const orders_in_rank = 8

// After each two ranks, every request has been made with a look and with its opposite.
pub const orders_in_quarter = 16

pub type Quarter = Int where 0 <= it < 4

pub table Request | shown: Size | times: Size | spoken: Str {
  two_hundred     | 25          | 8           | "two hundred"
  thirty_six      | 18          | 2           | "thirty-six"
  forty_eight     | 16          | 3           | "forty-eight"
  sixty_four      | 8           | 8           | "sixty-four"
  ninety          | 45          | 2           | "ninety"
  hundred_twenty  | 15          | 8           | "a hundred and twenty"
  hundred_forty   | 70          | 2           | "a hundred and forty"
  hundred_eighty  | 60          | 3           | "a hundred and eighty"
}

// `look` is that of the player's square. The clerk's has the opposite one.
pub data Order { request: Request, look: Look }

pub fn Order.asked(self) -> Size { @request.shown * @request.times }

// With their opposites, these vary each feature independently of the other two.
const looks = [
  Look { grain: :high, spread: :low, square: :high },
  Look { grain: :middle, spread: :high, square: :high },
  Look { grain: :low, spread: :middle, square: :high },
  Look { grain: :low, spread: :low, square: :middle },
]

fn planned_order(position: Size) -> Order {
  (rank, file) = (position / orders_in_rank, position % orders_in_rank)
  look = looks[(file + rank / 2) % 4]
  Order {
    request: Request.all[file],
    look: if (file / 4 + rank) % 2 == 0 { look } else { look.opposite() },
  }
}

const plan: List<Order> = List.filled_by(orders_in_board, position => planned_order(position))

// The plan with each rank shuffled, except that a board always opens with two hundred.
pub fn deal(seed: Int) -> List<Order> {
  claim result.size == orders_in_board
  claim is_permutation(result, plan)
  claim stay_in_their_quarters(result)

  var rng = random.new(seed)
  var orders = copy plan
  for position in 1..orders_in_board {
    // Each swap is within a rank, and so within a quarter.
    invariant stay_in_their_quarters(orders)

    left_in_rank = orders_in_rank - position % orders_in_rank
    other = position + rng.below(left_in_rank)
    spec before = orders
    orders.swap(position, other)
    prove every quarter in 0..4 {
      is_permutation(quarter_of(orders, quarter), quarter_of(before, quarter))
    } by {
      swap_stays_in_quarter(before, orders, position, other, quarter)
    }
  }

  orders
}

spec fn quarter_of(orders: [Order], quarter: Int) -> [Order] {
  orders[16 * quarter..16 * quarter + 16]
}

spec fn stay_in_their_quarters(orders: [Order]) -> Bool {
  orders.size == 64 and every quarter in 0..4 {
    is_permutation(quarter_of(orders, quarter), quarter_of(plan, quarter))
  }
}

// Each request comes with exactly the same looks, so the number says nothing about the look.
// Balanced quarters don't imply this, since they take the features one at a time.
pub proof fn looks_are_independent_of_requests(seed: Int, a: Request, b: Request, look: Look) {
  claim deal(seed).count(order => order == Order { request: a, look })
    == deal(seed).count(order => order == Order { request: b, look })
}

// The estimate rests on this. A reading fits each feature by itself, which is only right if each of
// its quarters is balanced. A whole board is four quarters, so it's balanced too.
pub proof fn quarters_are_balanced(seed: Int, quarter: Quarter) {
  claim is_balanced(quarter_of(deal(seed), quarter))

  prove is_plan_balanced

  spec dealt = quarter_of(deal(seed), quarter)
  match quarter {
    0 => balance_survives_a_shuffle(dealt, plan[0..16])
    1 => balance_survives_a_shuffle(dealt, plan[16..32])
    2 => balance_survives_a_shuffle(dealt, plan[32..48])
    else => balance_survives_a_shuffle(dealt, plan[48..64])
  }
}

fn is_balanced(quarter: [Order]) -> Bool {
  Request.all.all(request => times_made(quarter, request) == 2)
    and Feature.all.all(feature => is_independent(quarter, feature))
}

// The feature is low six times and high six times, and goes with no request and no other feature.
fn is_independent(quarter: [Order], feature: Feature) -> Bool {
  times_at(quarter, feature, :low) == 6
    and times_at(quarter, feature, :high) == 6
    and Request.all.all(request => lean(quarter, feature, request) == 0)
    and Feature.all.all(other => other == feature or agreement(quarter, feature, other) == 0)
}

fn times_made(orders: [Order], request: Request) -> Int {
  orders.count(order => order.request == request)
}

fn times_at(orders: [Order], feature: Feature, level: Level) -> Int {
  orders.count(order => order.look.level(feature) == level)
}

fn lean(orders: [Order], feature: Feature, request: Request) -> Int {
  orders.sum(order => if order.request == request { order.look.level(feature).step } else { 0 })
}

fn agreement(orders: [Order], a: Feature, b: Feature) -> Int {
  orders.sum(order => order.look.level(a).step * order.look.level(b).step)
}

// The build works this out, since it's too long a sum for the prover.
const is_plan_balanced: Bool = is_balanced(plan[0..16])
  and is_balanced(plan[16..32])
  and is_balanced(plan[32..48])
  and is_balanced(plan[48..64])

proof fn balance_survives_a_shuffle(a: [Order], b: [Order]) {
  require is_permutation(a, b) and is_balanced(b)
  claim is_balanced(a)
}

proof fn swap_stays_in_quarter(before: [Order], after: [Order], a: Int, b: Int, quarter: Int) {
  require before.size == 64 and 0 <= a <= b < 64 and a / 16 == b / 16 and 0 <= quarter < 4
  require after == before.swapped(a, b)
  claim is_permutation(quarter_of(after, quarter), quarter_of(before, quarter))

  if a / 16 == quarter {
    prove quarter_of(after, quarter) == quarter_of(before, quarter).swapped(a % 16, b % 16)
  }
}
