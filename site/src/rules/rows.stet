// Where grains stand once they've marched: in rows of ten, and ten rows to a block.
import ./grain { Grain, Vector, are_apart }
import ./look { Level }
import ./scatter { most_grains }

pub type Place = Int where 0 <= it < most_grains

// Fewer blocks leave more room, so their grains are magnified by `percent`.
pub table Formation | places: Int | percent: Int | column_step: Int | row_step: Int {
  one_block         | 100         | 170          | 600              | 880
  two_blocks        | 200         | 125          | 330              | 700
  four_blocks       | 400         | 100          | 330              | 460
}

pub data Rows { formation: Formation, row_count: Int, grain: Level }
  where 1 <= row_count <= 10 and (formation == :one_block or row_count == 10)

pub fn Rows.new(count: Int, grain: Level) -> Rows {
  require 1 <= count <= most_grains
  claim count <= result.places()

  if count > 200 {
    return Rows { formation: :four_blocks, row_count: 10, grain }
  }

  if count > 100 { return Rows { formation: :two_blocks, row_count: 10, grain } }
  Rows { formation: :one_block, row_count: count.ceil_div(10), grain }
}

pub fn Rows.places(self) -> Int { @formation.places / 10 * @row_count }

pub fn Rows.grain_at(self, place: Place) -> Grain {
  Grain {
    center: Vector { x: @x_of(place), y: @y_of(place) },
    along: Vector { x: 0, y: @grain.half_length * @formation.percent / 100 },
    across: Vector { x: -@grain.half_width * @formation.percent / 100, y: 0 },
  }
}

// Each block is left of center to make room for its numbers, and a row is split into fives.
fn Rows.x_of(self, place: Place) -> Int {
  column = place % 10
  middle = if @formation == :one_block { -400 } else { -2750 + place / 100 % 2 * 4700 }
  middle + (2 * column - 9) * @formation.column_step / 2 + (if column < 5 { -90 } else { 90 })
}

fn Rows.y_of(self, place: Place) -> Int {
  row = place / 10 % 10
  middle = if @formation == :four_blocks { -2450 + place / 200 * 4900 } else { 0 }
  middle + (2 * row + 1 - @row_count) * @formation.row_step / 2
}

// Grains are fully visible in their rows too, even on the smallest square.
pub proof fn rows_hide_nothing(rows: Rows, a: Place, b: Place) {
  require a < b < rows.places()
  claim are_apart(rows.grain_at(a), rows.grain_at(b))
  claim rows.grain_at(a).is_within(Level.low.half_side)
  claim rows.grain_at(b).is_within(Level.low.half_side)
}

// Grains stand in rows of ten. Each has the next at its right hand, but for every tenth, which has
// none. So the first `count` places make full rows, and then one of what's left over.
pub proof fn rows_have_ten(rows: Rows, a: Place, b: Place) {
  require a < rows.places() and b < rows.places()

  spec (left, right) = (rows.grain_at(a).center, rows.grain_at(b).center)
  spec step = rows.formation.column_step
  claim (left.y == right.y and 0 < right.x - left.x < 2 * step) == (b == a + 1 and b % 10 != 0)

  // Two rows that are level are too far apart to be taken for one.
  claim if left.y == right.y and a / 10 != b / 10 { (right.x - left.x).abs() > 4 * step }

  // A block's rows start one below the other, so a short one shows.
  claim if b == a + 10 and b / 100 == a / 100 { right.x == left.x and right.y > left.y }
}

// The grains in the order that they take their places. Those at the top go first, and each ten are
// sorted from the left, so that few paths cross.
pub fn marching_order(grains: [Grain]) -> List<Grain> {
  claim is_permutation(result, grains)

  var order = grains.sorted_by(grain => grain.center.y)
  for start in 0..order.size by 10 {
    order[start..min(start + 10, order.size)].sort_by(grain => grain.center.x)
  }

  order
}
