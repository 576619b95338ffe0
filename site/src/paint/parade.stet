// Draws the grains as they march into rows of ten, and then shows the surplus or the shortfall.
import browser
import math { pi, tau }
import ../rules/grain { Grain, Vector }
import ../rules/march { March }
import ../rules/rows { Rows }
import ./rice { Pose, Tint, ivory, paint_rice, pose_of }
import ./scenery { paint_text, parchment }
import ./stage { Square, Stage }

const surplus_tint = Tint { body: "#ee7f4f", shine: "#ffa377" }
const shortfall_color = "#7cc4e8"

pub fn paint_parade(pen: CanvasRenderingContext2D, stage: Stage, march: March) {
  (sample_rows, poured_rows) = (march.sample_rows(), march.poured_rows())
  paint_rice(pen, marchers(march, march.sample, sample_rows, stage.sample), ivory)

  poses = marchers(march, march.poured, poured_rows, stage.poured)
  asked = march.tally.order.asked()
  wanted = min(asked, poses.size)
  paint_rice(pen, poses[..wanted], ivory)
  paint_rice(pen, poses[wanted..], if march.is_over() { surplus_tint } else { ivory })

  if march.is_over() {
    for place in poses.size..asked {
      paint_gap(pen, pose_of(poured_rows.grain_at(place), stage.poured))
    }

    paint_totals(pen, stage.sample, sample_rows, march.sample.size)
    paint_totals(pen, stage.poured, poured_rows, march.poured.size)
  }
}

fn marchers(march: March, grains: [Grain], rows: Rows, square: Square) -> List<Pose> {
  var poses = List<Pose>()
  for place, grain in grains {
    (start, end) = (pose_of(grain, square), pose_of(rows.grain_at(place), square))
    poses.push(on_the_way(start, end, march.progress(place)))
  }

  poses
}

fn on_the_way(start: Pose, end: Pose, progress: F64) -> Pose {
  part = progress * progress * (3.0 - 2.0 * progress)

  // A grain looks the same from either end, so it never has to turn more than a quarter.
  turn = (end.angle - start.angle + pi / 2.0).floor_mod(pi) - pi / 2.0
  waddle = 0.3 * (2.0 * tau * progress).sin()
  Pose {
    center: start.center.toward(end.center, part),
    angle: start.angle + turn * part + waddle,
    half_length: start.half_length + (end.half_length - start.half_length) * part,
    half_width: start.half_width + (end.half_width - start.half_width) * part,
  }
}

// The outline of a grain that was asked for and not poured.
fn paint_gap(pen: CanvasRenderingContext2D, pose: Pose) {
  pen.stroke_style = shortfall_color
  pen.line_width = min(1.0, pose.half_width / 2.5)
  pen.begin_path()
  pen.ellipse(pose.center.x, pose.center.y, pose.half_length, pose.half_width, pose.angle, 0, tau)
  pen.stroke()
}

// A running total stands beside each full row, or beside every fifth where rows are too close.
fn paint_totals(pen: CanvasRenderingContext2D, square: Square, rows: Rows, count: Int) {
  row_height = F64(rows.formation.row_step) * square.scale
  stride = if row_height < 14.0 { 50 } else { 10 }
  for total in stride..=count by stride {
    last = rows.grain_at(total - 1).center
    center = square.point_of(Vector { x: last.x + 400 + rows.formation.column_step, y: last.y })
    paint_text(pen, "{total}", center, (row_height * 0.6).clamp(10.0, 17.0), parchment)
  }
}
