// Draws one whole frame.
import browser
import ../rules/march { March }
import ../rules/round { Round, flight_seconds }
import ../rules/scatter { most_grains }
import ./jar { mouth_of, paint_jar }
import ./parade { paint_parade }
import ./rice { Pose, ivory, paint_rice, pose_of }
import ./scenery { paint_caption, paint_sign, paint_square, paint_text }
import ./stage { Stage }

pub fn paint_scene(
  pen: CanvasRenderingContext2D,
  stage: Stage,
  round: Round,
  march: March?,
  tilt: F64,
) {
  // A frame has as many grains as the two squares hold, and any that are flying back to the jar.
  claim rice.paint_grain.calls.size
    == if march is some(count) and count.has_begun() {
      count.tally.order.request.shown + count.tally.poured
    } else {
      round.order.request.shown + round.poured.grains.size + round.lifted.size
    }

  paint_square(pen, stage.sample)
  paint_square(pen, stage.poured)
  paint_sign(pen, stage, round.order.request.times)
  paint_jar(pen, stage, tilt)
  paint_caption(pen, stage.sample, "The clerk’s square: {round.order.request.shown} grains")
  if march is some(count) and count.has_begun() {
    paint_caption(pen, stage.poured, "Your square: {count.counted()} of {round.order.asked()}")
    paint_parade(pen, stage, count)
  } else {
    is_jar_empty = round.poured.grains.size == most_grains
    caption = if is_jar_empty {
      "The jar is empty"
    } else {
      "Your square: pour {round.order.asked()}"
    }

    paint_caption(pen, stage.poured, caption)
    paint_scatters(pen, stage, round)
  }
}

fn paint_scatters(pen: CanvasRenderingContext2D, stage: Stage, round: Round) {
  paint_rice(pen, round.sample.grains.map(grain => pose_of(grain, stage.sample)), ivory)
  paint_rice(pen, poured_poses(stage, round), ivory)
  if round.poured.grains.is_empty() { paint_hint(pen, stage) }
}

fn paint_hint(pen: CanvasRenderingContext2D, stage: Stage) {
  size = max(14.0, 620.0 * stage.scale)
  for line, words in ["Press and hold to pour.", "Go by eye: no counting."] {
    var center = stage.poured.center
    center.y += (F64(line) - 0.5) * 1.4 * size
    paint_text(pen, words, center, size, "#b59b78", widest: 1.9 * stage.poured.half_side)
  }
}

fn poured_poses(stage: Stage, round: Round) -> List<Pose> {
  var poses = List<Pose>()
  for i, grain in round.poured.grains {
    fallen = (round.seconds - round.dropped_at[i]) / flight_seconds
    poses.push(in_flight(pose_of(grain, stage.poured), stage, fallen))
  }

  for lifted in round.lifted {
    risen = (round.seconds - lifted.lifted_at) / flight_seconds
    poses.push(in_flight(pose_of(lifted.grain, stage.poured), stage, 1.0 - risen))
  }

  poses
}

// A grain that's `part` of the way from the jar to where it will lie. It slows as it skids to a
// stop, and falls late, so that the stream curves.
fn in_flight(landed: Pose, stage: Stage, part: F64) -> Pose {
  if part >= 1.0 { return landed }
  mouth = mouth_of(stage)
  var pose = landed
  pose.center.x = mouth.toward(landed.center, part * (2.0 - part)).x
  pose.center.y = mouth.toward(landed.center, part * part * (3.0 - 2.0 * part)).y
  pose.angle += 4.0 * (1.0 - part).powi(2)
  pose
}
