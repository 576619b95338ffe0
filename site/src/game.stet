// The order that's being poured, the screen that's showing, and the ways that they can change.
import widgets/toasts
import ./archiving
import ./new_pace
import ./rules/board { Board }
import ./rules/march { March }
import ./rules/orders { deal }
import ./rules/reading { take_reading }
import ./rules/round { Hand }
import ./saving
import ./scrolling
import ./shelf
import ./sound

pub var turn = saving.board.turn()
pub var round = new_pace.round_for(@turn)

// This is none until the square is handed in.
pub var march: March? = none
var is_report_open = saving.board.is_complete()
pub var is_archive_open = false

// The square is the one for the turn that its tally goes under, and is left alone once it's handed
// in.
tested claim @round.order == deal(@turn.board.seed)[@turn.position]
tested claim if @march is some(march) { @round.tally() == march.tally }

pub live is_counting = @march is some(march) and not march.is_over()

// A tally is saved as it's handed in, so that a reload can't undo it, but it isn't shown until the
// grains have been counted.
pub live tallies = {
  var shown = saving.board.tallies()
  if @is_counting { shown.truncate(@turn.position) }
  shown
}

// Nor is the board that it finishes.
pub live archived =
  shelf.archive.kept().filter(entry => { not (@is_counting and entry.board.turn() == @turn) })

pub live is_complete = saving.board.is_complete()

// Finding the paces lays out all 64 orders, so it's done once for a board.
live board_id = saving.board.id()
live first_paces = @board_id.first_paces()

pub live reading = take_reading(@tallies, @first_paces)
pub live report = if @is_report_open { @reading } else { none }
pub live is_at_counter = @report is none and not @is_archive_open

pub fn set_hand(hand: Hand) {
  if hand != :idle { scrolling.show_rice() }
  @round.set_hand(hand)
}

pub fn stop_rice() { set_hand(:idle) }

pub fn advance_round(seconds: F64) { @round.advance(seconds) }

pub fn advance_march(seconds: F64) {
  if edit @march is some(march) { march.advance(seconds) }
}

pub fn hand_in() {
  if @march is not none { return }
  var count = March.of(@round) else return
  stop_rice()
  scrolling.show_rice()
  if Window.matches_media("(prefers-reduced-motion: reduce)") {
    count.finish()
    sound.bell(count.tally.grade())
  }

  poured = count.tally.poured
  @march = count
  if not saving.record_tally(@turn, poured) {
    toasts.show("Another tab has moved the board on, so this pour isn’t recorded.")
  } else if @is_complete {
    archiving.offer_as_finished()
  }
}

pub fn go_on() {
  if @march is not none and not @is_counting { take_up_order() }
}

fn take_up_order() {
  @turn = saving.board.turn()
  @round = new_pace.round_for(@turn)
  @march = none
  @is_report_open = saving.board.is_complete()
}

pub fn open_report() {
  stop_rice()
  @is_report_open = true
}

pub fn close_report() {
  @is_report_open = false
  go_on()
}

pub fn open_archive() {
  stop_rice()
  @is_archive_open = true
}

pub fn close_archive() { @is_archive_open = false }

// `shown` is the board as it was when the player was asked. The archive may have been damaged
// since. The new board has the orders of `chosen`, or is shuffled afresh if that's none.
pub fn start_over(shown: Board, was_called_kept: Bool, chosen: read Board?) {
  fresh = saving.fresh_board(chosen)
  if archiving.offer_before_sweep(shown) is :missing and was_called_kept {
    toasts.show("This board couldn’t be stored after all, so it hasn’t been swept.", kind: :error)
  } else if saving.sweep_board(shown, fresh) {
    close_archive()
  } else {
    toasts.show("Another tab has moved the board on, so it hasn’t been swept.")
  }

  take_up_order()
}

task follow_other_tab {
  run while saving.outside_changes > 0
  restart on saving.outside_changes

  if @march is none and (@turn != saving.board.turn() or @is_complete) { take_up_order() }
}

// What's been poured at a pace that another tab has given away is started again.
live pace_watch = new_pace.watch(
  @turn,
  @round.has_run_empty,
  on.emptied_elsewhere: if @march is none { take_up_order() },
)
