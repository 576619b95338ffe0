// The state of the game, and the ways that it can change.
import random
import ./rules/march { March }
import ./rules/orders { deal }
import ./rules/round { Hand, Round, flight_seconds }

// What a player is holding down. There may be several at once, and the latest one counts.
pub type Grip = key(Text) | pointer(Int)
data Hold { grip: Grip, hand: Hand }

pub var round = Round(deal(1)[0], random.new(Random.below(1_000_000)))

// This is none until the square is handed in.
pub var march: March? = none
var holds: List<Hold> = []

// The jar is upright at 0 and fully tipped at 1.
pub var tilt = 0.0

pub live is_counting = @march is some(march) and not march.is_over()

live is_rice_moving = @round.hand != :idle
  or not @round.lifted.is_empty()
  or @round.dropped_at.any(time => @round.seconds - time < flight_seconds)

pub fn press(grip: Grip, hand: Hand) {
  if @march is not none { return }
  @holds.retain(hold => hold.grip != grip)
  @holds.push(Hold { grip, hand })
  @round.set_hand(hand)
}

pub fn release(grip: Grip) {
  @holds.retain(hold => hold.grip != grip)
  @round.set_hand(@holds.last()?.hand else :idle)
}

pub fn release_all() {
  @holds.clear()
  @round.set_hand(:idle)
}

// A key that's let go in another window is never reported.
task release_on_leaving {
  loop {
    await Window.wait_for(["blur", "visibilitychange"])
    release_all()
  }
}

pub fn hand_in() {
  if @march is not none { return }
  var count = March.of(@round) else return
  release_all()
  if Window.matches_media("(prefers-reduced-motion: reduce)") { count.finish() }
  @march = count
}

task animate {
  run while @is_rice_moving or @is_counting or @tilt > 0.0

  var last_frame = await Window.next_frame()
  loop {
    now = await Window.next_frame()

    // A stalled frame counts as a short one, so that rice never pours unseen.
    advance(min(now - last_frame, 100.0) / 1000.0)
    last_frame = now
  }
}

fn advance(seconds: F64) {
  @round.advance(seconds)
  if edit @march is some(march) { march.advance(seconds) }
  tipping = if @round.hand == :pouring { 9.0 } else { -4.0 }
  @tilt = (@tilt + tipping * seconds).clamp(0.0, 1.0)
}
