// Draws the brass jar that the rice comes from. It looks the same however much is left in it.
import browser
import math { tau }
import ./stage { Point, Stage, jar_radius }

// In radians.
const full_tilt = 1.45

// Where rice leaves the jar when it's tipped.
pub fn mouth_of(stage: Stage) -> Point {
  radius = jar_radius * stage.scale
  Point { x: stage.jar.x + stage.jar_facing * radius * 1.2, y: stage.jar.y + radius * 0.1 }
}

pub fn paint_jar(pen: CanvasRenderingContext2D, stage: Stage, tilt: F64) {
  radius = jar_radius * stage.scale
  pen.save()
  pen.translate(stage.jar.x, stage.jar.y)
  pen.scale(stage.jar_facing * radius, radius)
  pen.rotate(full_tilt * tilt * tilt * (3.0 - 2.0 * tilt))
  paint_body(pen)
  paint_bands(pen)
  paint_oval(pen, -1.2, 0.66, 0.17, "#f6d98e")
  paint_oval(pen, -1.2, 0.54, 0.1, "#3a2408")
  pen.restore()
}

fn paint_body(pen: CanvasRenderingContext2D) {
  shine = pen.create_radial_gradient(-0.35, -0.2, 0.05, 0, 0, 1.35)
  shine.add_color_stop(0, "#ffedb5")
  shine.add_color_stop(0.4, "#d9a441")
  shine.add_color_stop(1, "#6b4210")
  pen.fill_style = shine
  pen.begin_path()
  pen.move_to(-0.64, -1.2)
  pen.bezier_curve_to(-0.3, -0.9, -0.35, -0.7, -0.6, -0.55)
  pen.bezier_curve_to(-1.2, -0.15, -1.1, 0.7, -0.42, 0.95)
  pen.line_to(-0.52, 1.12)
  pen.quadratic_curve_to(0, 1.24, 0.52, 1.12)
  pen.line_to(0.42, 0.95)
  pen.bezier_curve_to(1.1, 0.7, 1.2, -0.15, 0.6, -0.55)
  pen.bezier_curve_to(0.35, -0.7, 0.3, -0.9, 0.64, -1.2)
  pen.fill()
}

fn paint_bands(pen: CanvasRenderingContext2D) {
  pen.stroke_style = "rgb(80 45 5 / 0.55)"
  pen.line_width = 0.035
  for (y, half_width) in [(-0.62, 0.5), (0.0, 0.98), (0.14, 0.99), (0.94, 0.43)] {
    pen.begin_path()
    pen.move_to(-half_width, y)
    pen.quadratic_curve_to(0, y + 0.25 * half_width, half_width, y)
    pen.stroke()
  }
}

fn paint_oval(pen: CanvasRenderingContext2D, y: F64, across: F64, down: F64, color: Str) {
  pen.fill_style = color
  pen.begin_path()
  pen.ellipse(0, y, across, down, 0, 0, tau)
  pen.fill()
}
