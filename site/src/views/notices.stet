// The notices that a save couldn't be read.
import widgets/toasts
import ../game
import ../saving
import ../shelf

// A board's loss is news until another is saved, and the archive's until the player has seen it.
pub view LossNotices() {
  <Notice
    text="Your saved board couldn’t be read, so this is a new one."
    is_news={saving.is_board_lost}
  />
  <Notice
    text="The archive couldn’t be read. The clerk is keeping its text, and starting another."
    is_news={shelf.is_loss_untold}
    on.seen={shelf.mark_loss_told()}
  />
}

// A notice waits for the player, but goes once rice moves, since it may lie over their square. It
// has been seen if they dismiss it, or begin to pour while it's up.
view Notice(text: Str, is_news: Bool, on.seen) {
  live is_up = is_news and game.round.seconds == 0.0

  task show {
    run while @is_up

    _ = await toasts.show_with_button(text, "OK", kind: :warning, duration: 0s)
    on.seen()
  }

  task hear_a_press {
    run while game.round.hand != :idle

    if @is_up { on.seen() }
  }
}
