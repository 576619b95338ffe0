// Draws grains of rice.
import browser
import math { tau }
import ../rules/grain { Grain }
import ./stage { Point, Square }

// A grain as it appears on the screen at one moment.
pub data Pose { center: Point, angle: F64, half_length: F64, half_width: F64 }

pub data Tint { body: Text, shine: Text }

pub const ivory = Tint { body: "#e9dfc6", shine: "#fffcf2" }

// A grain is drawn a little inside its box, so that neighbors never seem to merge.
const inset = 0.92

pub fn pose_of(grain: Grain, square: Square) -> Pose {
  Pose {
    center: square.point_of(grain.center),
    angle: F64(grain.along.y).atan2(F64(grain.along.x)),
    half_length: F64(grain.along.x).hypot(F64(grain.along.y)) * square.scale * inset,
    half_width: F64(grain.across.x).hypot(F64(grain.across.y)) * square.scale * inset,
  }
}

// All the shadows go down first, so that none falls on a grain.
pub fn paint_rice(pen: CanvasRenderingContext2D, poses: [Pose], tint: Tint) {
  claim paint_grain.calls.size == poses.size

  pen.fill_style = "rgb(0 0 0 / 0.5)"
  for pose in poses { fill_oval(pen, pose, size: 1.0, shift: 0.5) }

  pen.fill_style = tint.body
  for pose in poses { paint_grain(pen, pose) }

  pen.fill_style = tint.shine
  for pose in poses { fill_oval(pen, pose, size: 0.66, shift: -0.16) }
}

// The grain itself, without its shadow or its shine. The claims about a frame count these.
fn paint_grain(pen: CanvasRenderingContext2D, pose: Pose) { fill_oval(pen, pose) }

fn fill_oval(pen: CanvasRenderingContext2D, pose: Pose, size: F64 = 1.0, shift: F64 = 0.0) {
  offset = shift * pose.half_width
  (x, y) = (pose.center.x + offset, pose.center.y + offset)
  pen.begin_path()
  pen.ellipse(x, y, pose.half_length * size, pose.half_width * size, pose.angle, 0, tau)
  pen.fill()
}
