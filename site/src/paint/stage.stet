// Where the two squares and the jar go on a canvas, in CSS pixels.
import ../rules/grain { Vector }
import ../rules/look { Level, Look }

pub data Point { x: F64, y: F64 }

pub fn Point.toward(self, other: Point, part: F64) -> Point {
  Point { x: @x + (other.x - @x) * part, y: @y + (other.y - @y) * part }
}

// `scale` is the pixels in one of the rules' units. It's the same for both squares and for every
// order, or a grain's size on the screen wouldn't be what the order says.
pub data Square { center: Point, half_side: F64, scale: F64 }

pub fn Square.point_of(self, position: Vector) -> Point {
  Point { x: @center.x + F64(position.x) * @scale, y: @center.y + F64(position.y) * @scale }
}

// `jar_facing` is 1 if the jar pours to the right, and -1 if it pours to the left.
pub data Stage {
  sample: Square,
  poured: Square,
  jar: Point,
  jar_facing: F64,
  sign: Point,
  scale: F64,
}

// A strip of the neighboring squares shows around each one.
pub const rim = 520.0
pub const jar_radius = 1050.0
pub const caption_height = 28.0

const largest = 2.0 * F64(Level.high.half_side)
const both = 2.0 * F64(Level.high.half_side + Level.low.half_side)
const room_for_jar = 4200.0

// The squares go side by side or one above the other, whichever shows them larger.
pub fn Stage.fit(width: F64, height: F64, look: Look) -> Stage {
  wide = min(
    width / (both + room_for_jar + 2.0 * rim),
    (height - caption_height) / (largest + 2.0 * rim),
  )
  tall = min(
    width / (largest + 1.6 * room_for_jar),
    (height - 2.0 * caption_height) / (both + 4.0 * rim),
  )
  middle = Point { x: width / 2.0, y: height / 2.0 }
  if wide >= tall { side_by_side(middle, wide, look) } else { stacked(middle, tall, look) }
}

fn side_by_side(middle: Point, scale: F64, look: Look) -> Stage {
  (left, right) = half_sides(look, scale)
  gap = room_for_jar * scale / 2.0
  between = middle.x + left - right
  y = middle.y - caption_height / 2.0
  Stage {
    sample: Square { center: Point { x: between - gap - left, y }, half_side: left, scale },
    poured: Square { center: Point { x: between + gap + right, y }, half_side: right, scale },
    jar: Point { x: between, y: y - 3400.0 * scale },
    jar_facing: 1.0,
    sign: Point { x: between, y: y + 300.0 * scale },
    scale,
  }
}

fn stacked(middle: Point, scale: F64, look: Look) -> Stage {
  (upper, lower) = half_sides(look, scale)
  gap = rim * scale + caption_height / 2.0
  between = middle.y + upper - lower - caption_height / 2.0
  aside = (largest / 2.0 + 0.45 * room_for_jar) * scale
  x = middle.x
  Stage {
    sample: Square { center: Point { x, y: between - gap - upper }, half_side: upper, scale },
    poured: Square { center: Point { x, y: between + gap + lower }, half_side: lower, scale },
    jar: Point { x: x + aside, y: between + gap + 1500.0 * scale },
    jar_facing: -1.0,
    sign: Point { x: x - aside, y: between },
    scale,
  }
}

fn half_sides(look: Look, scale: F64) -> (F64, F64) {
  (F64(look.opposite().half_side()) * scale, F64(look.half_side()) * scale)
}
