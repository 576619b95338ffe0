// The shape of one grain, and what it means for grains to be clear of each other.
//
// Lengths are whole numbers, so that these rules can be proved. A square is about 10,000 across,
// and positions are measured from its middle.

pub data Vector { x: Int, y: Int }

// A grain is drawn inside the box whose corners are `center ± along ± across`.
pub data Grain { center: Vector, along: Vector, across: Vector }

pub data GrainSize { half_length: Int, half_width: Int }

pub fn Grain.lying(center: Vector, size: GrainSize, angle: F64) -> Grain {
  Grain {
    center,
    along: scaled(angle.cos(), angle.sin(), size.half_length),
    across: scaled(-angle.sin(), angle.cos(), size.half_width),
  }
}

pub fn scaled(x: F64, y: F64, length: Int) -> Vector {
  Vector {
    x: (x * F64(length)).round().to_int_clamped(),
    y: (y * F64(length)).round().to_int_clamped(),
  }
}

// Whether all of the grain is on a square that reaches `half_side` from its middle.
pub fn Grain.is_within(self, half_side: Int) -> Bool {
  @center.x.abs() + @along.x.abs() + @across.x.abs() < half_side
    and @center.y.abs() + @along.y.abs() + @across.y.abs() < half_side
}

// Two boxes are apart if a straight line can pass between them. The level and upright lines come
// first because they settle most pairs cheaply.
pub fn are_apart(a: Grain, b: Grain) -> Bool {
  has_gap(a, b, Vector { x: 1, y: 0 })
    or has_gap(a, b, Vector { x: 0, y: 1 })
    or has_gap(a, b, a.across)
    or has_gap(a, b, b.across)
    or has_gap(a, b, a.along)
    or has_gap(a, b, b.along)
}

fn has_gap(a: Grain, b: Grain, direction: Vector) -> Bool {
  distance = (dot(a.center, direction) - dot(b.center, direction)).abs()
  distance > a.reach(direction) + b.reach(direction)
}

fn Grain.reach(self, direction: Vector) -> Int {
  dot(@along, direction).abs() + dot(@across, direction).abs()
}

fn dot(a: Vector, b: Vector) -> Int { a.x * b.x + a.y * b.y }

// A spot on a grain, in thousandths of the way from its center to its tip and to its side.
pub data Spot { along: Int, across: Int } where -1000 <= along <= 1000 and -1000 <= across <= 1000

spec fn x_of(grain: Grain, spot: Spot) -> Int {
  1000 * grain.center.x + spot.along * grain.along.x + spot.across * grain.across.x
}

spec fn y_of(grain: Grain, spot: Spot) -> Int {
  1000 * grain.center.y + spot.along * grain.along.y + spot.across * grain.across.y
}

spec fn is_same_place(a: Grain, on_a: Spot, b: Grain, on_b: Spot) -> Bool {
  x_of(a, on_a) == x_of(b, on_b) and y_of(a, on_a) == y_of(b, on_b)
}

// The harm that `are_apart` rules out: a part of one grain that lies on a part of another.
pub proof fn apart_grains_hide_nothing(a: Grain, on_a: Spot, b: Grain, on_b: Spot) {
  require are_apart(a, b)
  claim not is_same_place(a, on_a, b, on_b)

  gap_separates(a, on_a, b, on_b, Vector { x: 1, y: 0 })
  gap_separates(a, on_a, b, on_b, Vector { x: 0, y: 1 })
  gap_separates(a, on_a, b, on_b, a.across)
  gap_separates(a, on_a, b, on_b, b.across)
  gap_separates(a, on_a, b, on_b, a.along)
  gap_separates(a, on_a, b, on_b, b.along)
}

// The harm that `is_within` rules out: a part of a grain that hangs over the edge.
pub proof fn nothing_overhangs(grain: Grain, spot: Spot, half_side: Int) {
  require grain.is_within(half_side)
  claim x_of(grain, spot).abs() < 1000 * half_side and y_of(grain, spot).abs() < 1000 * half_side
}

// Where a line passes between two grains, every spot of each is on its own side of that line.
proof fn gap_separates(a: Grain, on_a: Spot, b: Grain, on_b: Spot, direction: Vector) {
  claim if has_gap(a, b, direction) { not is_same_place(a, on_a, b, on_b) }

  stays_within_reach(a, on_a, direction)
  stays_within_reach(b, on_b, direction)
}

proof fn stays_within_reach(grain: Grain, spot: Spot, direction: Vector) {
  spec position = x_of(grain, spot) * direction.x + y_of(grain, spot) * direction.y
  claim (position - 1000 * dot(grain.center, direction)).abs() <= 1000 * grain.reach(direction)
}
