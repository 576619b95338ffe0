// Runs the game's time while anything is moving, with the sounds that go with that.
import ./game
import ./rules/round { flight_seconds }
import ./scrolling
import ./sound

// The jar is upright at 0 and fully tipped at 1.
pub var tilt = 0.0

live is_rice_moving = game.round.hand != :idle
  or not game.round.lifted.is_empty()
  or game.round.dropped_at.any(time => game.round.seconds - time < flight_seconds)

task animate {
  run while @is_rice_moving or game.is_counting or @tilt > 0.0

  var last_frame = await Window.next_frame()
  loop {
    now = await Window.next_frame()

    // A stalled frame counts as a short one, so that rice never pours unseen.
    seconds = min(now - last_frame, 100.0) / 1000.0
    last_frame = now
    move_rice(seconds)
    if game.is_counting { march_on(seconds) }
    tip_jar(seconds)
  }
}

fn move_rice(seconds: F64) {
  // The page may be scrolled while a press is held.
  if game.round.is_flowing() { scrolling.show_rice() }
  began = game.round.seconds
  game.advance_round(seconds)
  if game.round.is_flowing() and sound.is_tick_due(began, game.round.seconds) { sound.patter() }
}

fn march_on(seconds: F64) {
  rows = full_rows()
  game.advance_march(seconds)
  if full_rows() > rows { sound.step(rows) }
  if game.march is some(march) and march.is_over() { sound.bell(march.tally.grade()) }
}

fn full_rows() -> Int { (game.march?.counted() else 0) / 10 }

fn tip_jar(seconds: F64) {
  tipping = if game.round.hand == :pouring { 9.0 } else { -4.0 }
  @tilt = (@tilt + tipping * seconds).clamp(0.0, 1.0)
}
