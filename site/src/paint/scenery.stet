// Draws all that isn't rice: the squares, their captions and the sign between them.
import browser
import math { pi, tau }
import ./stage { Point, Square, Stage, caption_height, jar_radius, rim }

const serif = `"Iowan Old Style", "Palatino Linotype", Palatino, Georgia, "Liberation Serif", serif`
pub const brass = "#e0b45c"
pub const parchment = "#cfc6ae"

pub fn paint_square(pen: CanvasRenderingContext2D, square: Square) {
  half = square.half_side
  pen.save()
  pen.translate(square.center.x, square.center.y)
  for _ in 0..4 {
    paint_neighbor(pen, half, rim * square.scale)
    pen.rotate(pi / 2.0)
  }

  wood = pen.create_linear_gradient(-half, -half, half, half)
  wood.add_color_stop(0, "#43291a")
  wood.add_color_stop(1, "#2b190f")
  pen.fill_style = wood
  pen.fill_rect(-half, -half, 2.0 * half, 2.0 * half)
  paint_wood_grain(pen, half)
  pen.restore()
}

// The edge of the light square above, and the corner of the dark one beside that.
fn paint_neighbor(pen: CanvasRenderingContext2D, half: F64, depth: F64) {
  maple = pen.create_linear_gradient(0, -half, 0, -half - depth)
  maple.add_color_stop(0, "#b89160")
  maple.add_color_stop(1, "#97744a")
  pen.fill_style = maple
  pen.fill_rect(-half, -half - depth, 2.0 * half, depth)
  pen.fill_style = "#38220f"
  pen.fill_rect(half, -half - depth, depth, depth)
}

// The lines are faint and run from edge to edge, so that none can be taken for rice.
fn paint_wood_grain(pen: CanvasRenderingContext2D, half: F64) {
  pen.stroke_style = "rgb(0 0 0 / 0.09)"
  for line in 0..26 {
    n = F64(line)
    y = half * (0.92 * (n / 12.5 - 1.0) + 0.02 * (n * 2.4).sin())
    sway = half * 0.07 * (n * 0.45).sin()
    pen.line_width = 1.6 + (n * 1.7).sin()
    pen.begin_path()
    pen.move_to(-half, y)
    pen.bezier_curve_to(-half / 3.0, y + sway, half / 3.0, y - sway, half, y)
    pen.stroke()
  }
}

pub fn paint_caption(pen: CanvasRenderingContext2D, square: Square, caption: Str) {
  below = square.half_side + rim * square.scale + caption_height / 2.0
  center = Point { x: square.center.x, y: square.center.y + below }
  size = (1000.0 * square.scale).clamp(11.0, 17.0)
  paint_text(
    pen,
    caption,
    center,
    size,
    parchment,
    widest: 2.0 * (square.half_side + rim * square.scale),
  )
}

// A brass token that says how many times the clerk's rice is wanted.
pub fn paint_sign(pen: CanvasRenderingContext2D, stage: Stage, times: Int) {
  radius = jar_radius * stage.scale
  pen.stroke_style = brass
  for (size, width) in [(1.0, 1.5), (0.88, 0.5)] {
    pen.line_width = width
    pen.begin_path()
    pen.arc(stage.sign.x, stage.sign.y, radius * size, 0, tau)
    pen.stroke()
  }

  paint_text(pen, "×{times}", stage.sign, radius * 0.95, brass)
}

// Text that would be wider than `widest` is squeezed to fit.
pub fn paint_text(
  pen: CanvasRenderingContext2D,
  text: Str,
  center: Point,
  size: F64,
  color: Str,
  widest: F64? = none,
) {
  pen.font = "{size.to_fixed(1)}px {serif}"
  pen.text_align = :center
  pen.text_baseline = :middle
  pen.fill_style = color
  pen.fill_text(text, center.x, center.y + size * 0.06, widest else pen.measure_text(text).width)
}
