// The 64 orders of a board. They make a Latin square: each of eight requests is made once with
// each of eight looks, so that a look's effect can't be mistaken for the number's.
import random
import ./look { Feature, Look }

pub const orders_in_board = 64
pub const orders_in_rank = 8

// After each two ranks, every request has been made with a look and with its opposite.
pub const orders_in_quarter = 16

pub table Request | shown: Size | times: Size | spoken: Str {
  two_hundred     | 25          | 8           | "two hundred"
  thirty_six      | 18          | 2           | "thirty-six"
  forty_eight     | 16          | 3           | "forty-eight"
  sixty_four      | 8           | 8           | "sixty-four"
  ninety          | 45          | 2           | "ninety"
  hundred_twenty  | 15          | 8           | "a hundred and twenty"
  hundred_forty   | 70          | 2           | "a hundred and forty"
  hundred_eighty  | 60          | 3           | "a hundred and eighty"
}

// `look` is that of the player's square. The clerk's has the opposite one.
pub data Order { request: Request, look: Look }

pub fn Order.asked(self) -> Size { @request.shown * @request.times }

// With their opposites, these vary each feature independently of the other two.
const looks = [
  Look { grain: :high, spread: :low, square: :high },
  Look { grain: :middle, spread: :high, square: :high },
  Look { grain: :low, spread: :middle, square: :high },
  Look { grain: :low, spread: :low, square: :middle },
]

fn planned_order(position: Size) -> Order {
  (rank, file) = (position / orders_in_rank, position % orders_in_rank)
  look = looks[(file + rank / 2) % 4]
  Order {
    request: Request.all[file],
    look: if (file / 4 + rank) % 2 == 0 { look } else { look.opposite() },
  }
}

const plan: List<Order> = List.filled_by(orders_in_board, position => planned_order(position))

// The plan with each rank shuffled, except that a board always opens with two hundred.
pub fn deal(seed: Int) -> List<Order> {
  claim result.size == orders_in_board
  claim is_permutation(result, plan)

  var rng = random.new(seed)
  var orders = copy plan
  for position in 1..orders_in_board {
    left_in_rank = orders_in_rank - position % orders_in_rank
    orders.swap(position, position + rng.below(left_in_rank))
  }

  orders
}

// Each request comes with exactly the same looks, so the number says nothing about the look.
pub proof fn looks_are_independent_of_requests(seed: Int, a: Request, b: Request, look: Look) {
  claim deal(seed).count(order => order == Order { request: a, look })
    == deal(seed).count(order => order == Order { request: b, look })
}

// Each feature is low for 24 orders and high for 24.
pub proof fn features_are_balanced(seed: Int, feature: Feature) {
  claim deal(seed).count(order => order.look.level(feature) == :low) == 24
  claim deal(seed).count(order => order.look.level(feature) == :high) == 24
}

// Any two features go the same way exactly as often as they go opposite ways.
pub proof fn features_are_uncorrelated(seed: Int) {
  claim deal(seed).sum(order => order.look.grain.step * order.look.spread.step) == 0
  claim deal(seed).sum(order => order.look.grain.step * order.look.square.step) == 0
  claim deal(seed).sum(order => order.look.spread.step * order.look.square.step) == 0
}
