// The keys and pointers that a player is holding down. There may be several at once, and the latest
// one counts.
import ./game
import ./rules/round { Hand }
import ./sound

type Grip = key(Text) | pointer(Int)
data Hold { grip: Grip, hand: Hand }

var holds: List<Hold> = []

pub fn press_key(key: Str, hand: Hand) { press(:key(key), hand) }

pub fn release_key(key: Str) { release(:key(key)) }

pub fn press_pointer(event: PointerEvent, hand: Hand) {
  if event.button == 0 { press(:pointer(event.id), hand) }
}

pub fn release_pointer(event: PointerEvent) {
  // A finger allows sound only as it lifts.
  sound.wake()
  release(:pointer(event.id))
}

fn press(grip: Grip, hand: Hand) {
  if game.march is not none { return }
  @holds.retain(hold => hold.grip != grip)
  @holds.push(Hold { grip, hand })
  game.set_hand(hand)

  // Some browsers only let sound begin in the handler of a press.
  sound.patter()
}

fn release(grip: Grip) {
  @holds.retain(hold => hold.grip != grip)
  game.set_hand(@holds.last()?.hand else :idle)
}

// Once the game has stopped the rice, as it does for a new order, what's still down doesn't count.
task forget_holds {
  run while game.round.hand == :idle

  @holds.clear()
}

// A key that's let go in another window is never reported.
task stop_on_leaving {
  loop {
    await Window.wait_for(["blur", "visibilitychange"])
    game.stop_rice()
  }
}
