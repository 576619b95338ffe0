// The keys and pointers that a player is holding down. There may be several at once, and the latest
// one counts.
import ./game
import ./rules/round { Hand }
import ./sound

pub type Grip = key(Text) | pointer(Int)
data Hold { grip: Grip, hand: Hand }

var holds: List<Hold> = []

pub fn press(grip: Grip, hand: Hand) {
  if game.march is not none { return }
  @holds.retain(hold => hold.grip != grip)
  @holds.push(Hold { grip, hand })
  game.set_hand(hand)

  // Some browsers only let sound begin in the handler of a press.
  sound.patter()
}

pub fn release(grip: Grip) {
  // A finger allows sound only as it lifts.
  if grip is :pointer(_) { sound.wake() }
  @holds.retain(hold => hold.grip != grip)
  game.set_hand(@holds.last()?.hand else :idle)
}

// Once the game has stopped the rice, as it does for a new order, what's still down doesn't count.
task forget_holds {
  run while game.round.hand == :idle

  @holds.clear()
}

// A key that's let go in another window is never reported.
task stop_on_leaving {
  loop {
    await Window.wait_for(["blur", "visibilitychange"])
    game.stop_rice()
  }
}
