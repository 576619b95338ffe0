// Draws one whole frame.
import browser
import ../rules/round { Round }
import ./rice { ivory, paint_rice, pose_of }
import ./scenery { paint_caption, paint_sign, paint_square }
import ./stage { Stage }

pub fn paint_scene(pen: CanvasRenderingContext2D, stage: Stage, round: Round) {
  paint_square(pen, stage.sample)
  paint_square(pen, stage.poured)
  paint_sign(pen, stage, round.order.request.times)
  paint_caption(pen, stage.sample, "The clerk’s square: {round.order.request.shown} grains")
  paint_caption(pen, stage.poured, "Your square: pour {round.order.asked()}")
  paint_rice(pen, round.sample.grains.map(grain => pose_of(grain, stage.sample)), ivory)
}
