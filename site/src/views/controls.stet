// The buttons under the canvas, the keys that do the same, and the buttons that screens share.
import icons { Icon }
import widgets/shortcuts { KeyCaps }
import ../game
import ../holding
import ../rules/orders { orders_in_quarter }
import ../rules/round { Hand }
import ../scrolling

pub view Controls() {
  <div class="controls">
    if game.march is none { <PouringButtons/> } else { <NextButtons/> }
  </div>
}

view PouringButtons() {
  <HoldButton hand={:lifting} name="Take back">
    <Icon name={icons.undo_2}/>"Take back"<KeyCaps keys="backspace"/>
  </HoldButton>
  <HoldButton hand={:pouring} name="Hold to pour">
    <Icon name={icons.wheat}/>"Hold to pour"<KeyCaps keys="space"/>
  </HoldButton>
  <button
    aria-label="Hand it in"
    disabled={game.round.poured.grains.is_empty()}
    on.click={game.hand_in()}
  >
    <Icon name={icons.check}/>"Hand it in"<KeyCaps keys="enter"/>
  </button>
}

view NextButtons() {
  live label = if game.is_complete { "Hear the verdict" } else { "Next order" }
  live ends_quarter = (game.turn.position + 1) % orders_in_quarter == 0

  <button class="primary" aria-label={@label} disabled={game.is_counting} on.click={game.go_on()}>
    {@label}<Icon name={icons.arrow_right}/><KeyCaps keys="enter"/>
  </button>
  if @ends_quarter and not game.is_complete {
    <button disabled={game.is_counting or game.reading is none} on.click={game.open_report()}>
      <Icon name={icons.scroll_text}/>"How am I doing?"
    </button>
  }
}

// A click gives the focus to the page and not to this, so Space still pours after Take back.
view HoldButton(hand: Hand, name: Str, children: view()) {
  <button
    aria-label={name}
    class.primary={hand == :pouring}
    class.held={game.round.hand == hand}
    on.mousedown.prevent={Window.focus("app")}
    on.contextmenu.prevent={}
    on.pointerdown={holding.press_pointer(event, hand)}
    // This keeps hold of a pointer that strays, until it's let go.
    on.pointermove={}
    on.pointerup={holding.release_pointer(event)}
    on.pointercancel={holding.release_pointer(event)}
    on.keydown.space={
      event.stop_propagation()
      hold_by_key(event, hand)
    }
    on.keydown.enter={confirm_by_key(event)}
  >
    children()
  </button>
}

// Like a reading, it waits for the rice to be counted.
pub view ArchiveButton() {
  if not game.archived.is_empty() {
    <button disabled={game.is_counting} on.click={game.open_archive()}>"The archive"</button>
  }
}

// The way out of a dialog.
pub view ToTheRiceButton(on.close) {
  <button
    class="primary"
    on.click={
      on.close()
      scrolling.show_rice()
    }
  >
    "To the rice"
  </button>
}

pub fn key_down(event: KeyEvent) {
  if not game.is_at_counter or event.ctrl or event.meta or event.alt { return }
  match event.key {
    " " if game.march is none or event.target_is_self => {
      hold_by_key(event, :pouring)

      // The Enter that follows should hand in, whichever button was last used.
      Window.focus("app")
    }
    "Backspace" => hold_by_key(event, :lifting)

    // Enter on any other button is left to press that button.
    "Enter" if event.target_is_self => confirm_by_key(event)
    else => return
  }
}

pub fn key_up(event: KeyEvent) { holding.release_key(event.key) }

fn hold_by_key(event: KeyEvent, hand: Hand) {
  event.prevent_default()
  if not event.repeat { holding.press_key(event.key, hand) }
}

fn confirm_by_key(event: KeyEvent) {
  event.prevent_default()
  if event.repeat { return }
  if game.march is none { game.hand_in() } else { game.go_on() }
}
