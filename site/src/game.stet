// The state of the game, and the ways that it can change.
import widgets/toasts
import ./archiving
import ./new_pace
import ./rules/board { Board }
import ./rules/march { March }
import ./rules/orders { deal }
import ./rules/reading { take_reading }
import ./rules/round { Hand, Round, flight_seconds }
import ./saving
import ./shelf
import ./sound

// What a player is holding down. There may be several at once, and the latest one counts.
pub type Grip = key(Text) | pointer(Int)
data Hold { grip: Grip, hand: Hand }

pub var turn = saving.board.turn()
pub var round = new_pace.round_for(@turn)

// This is none until the square is handed in.
pub var march: March? = none
var holds: List<Hold> = []
var is_report_open = saving.board.is_complete()
pub var is_archive_open = false

// The jar is upright at 0 and fully tipped at 1.
pub var tilt = 0.0

// What's been poured at a pace that another tab has given away is started again.
live pace_watch = new_pace.watch(
  @turn,
  @round.has_run_empty,
  on.emptied_elsewhere: if @march is none { take_up_order() },
)

// The square is the one for the turn that its tally goes under, and is left alone once it's handed
// in.
tested claim @round.order == deal(@turn.board.seed)[@turn.position]
tested claim if @march is some(march) { @round.tally() == march.tally }

pub live is_counting = @march is some(march) and not march.is_over()

// A tally is saved as it's handed in, so that a reload can't undo it, but it isn't shown until the
// grains have been counted.
pub live tallies = {
  var shown = saving.board.tallies()
  if @is_counting { shown.truncate(@turn.position) }
  shown
}

// Nor is the board that it finishes.
pub live archived =
  shelf.archive.kept().filter(entry => { not (@is_counting and entry.board.turn() == @turn) })

pub live is_complete = saving.board.is_complete()

// Finding the paces lays out all 64 orders, so it's done once for a board.
live board_id = saving.board.id()
live first_paces = @board_id.first_paces()

pub live reading = take_reading(@tallies, @first_paces)
pub live report = if @is_report_open { @reading } else { none }
pub live is_at_counter = @report is none and not @is_archive_open

live is_rice_moving = @round.hand != :idle
  or not @round.lifted.is_empty()
  or @round.dropped_at.any(time => @round.seconds - time < flight_seconds)

// This scrolls no further than it must. If the window can't hold both, the squares come first.
pub fn show_rice() {
  Window.scroll_into_view("speech")
  Window.scroll_into_view("squares")
}

fn set_hand(hand: Hand) {
  if hand != :idle { show_rice() }
  @round.set_hand(hand)
}

pub fn press(grip: Grip, hand: Hand) {
  if @march is not none { return }
  if @is_archive_notice_up { shelf.mark_loss_told() }
  @holds.retain(hold => hold.grip != grip)
  @holds.push(Hold { grip, hand })
  set_hand(hand)

  // Some browsers only let sound begin in the handler of a press.
  sound.patter()
}

pub fn release(grip: Grip) {
  // A finger allows sound only as it lifts.
  if grip is :pointer(_) { sound.wake() }
  @holds.retain(hold => hold.grip != grip)
  set_hand(@holds.last()?.hand else :idle)
}

pub fn release_all() {
  @holds.clear()
  set_hand(:idle)
}

// A key that's let go in another window is never reported.
task release_on_leaving {
  loop {
    await Window.wait_for(["blur", "visibilitychange"])
    release_all()
  }
}

pub fn hand_in() {
  if @march is not none { return }
  var count = March.of(@round) else return
  release_all()
  show_rice()
  if Window.matches_media("(prefers-reduced-motion: reduce)") {
    count.finish()
    sound.bell(count.tally.grade())
  }

  poured = count.tally.poured
  @march = count
  if not saving.record_tally(@turn, poured) {
    toasts.show("Another tab has moved the board on, so this pour isn’t recorded.")
  } else if @is_complete {
    archiving.offer_as_finished()
  }
}

pub fn go_on() {
  if @march is not none and not @is_counting { take_up_order() }
}

fn take_up_order() {
  @holds.clear()
  @turn = saving.board.turn()
  @round = new_pace.round_for(@turn)
  @march = none
  @is_report_open = saving.board.is_complete()
}

pub fn open_report() {
  release_all()
  @is_report_open = true
}

pub fn close_report() {
  @is_report_open = false
  go_on()
}

pub fn open_archive() {
  release_all()
  @is_archive_open = true
}

pub fn close_archive() { @is_archive_open = false }

// `shown` is the board as it was when the player was asked. The archive may have been damaged
// since. The new board has the orders of `chosen`, or is shuffled afresh if that's none.
pub fn start_over(shown: Board, was_called_kept: Bool, chosen: read Board?) {
  fresh = saving.fresh_board(chosen)
  if archiving.offer_before_sweep(shown) is :missing and was_called_kept {
    toasts.show("This board couldn’t be stored after all, so it hasn’t been swept.", kind: :error)
  } else if saving.sweep_board(shown, fresh) {
    close_archive()
  } else {
    toasts.show("Another tab has moved the board on, so it hasn’t been swept.")
  }

  take_up_order()
}

task follow_other_tab {
  run while saving.outside_changes > 0
  restart on saving.outside_changes

  if @march is none and (@turn != saving.board.turn() or @is_complete) { take_up_order() }
}

// The notice waits for the player, but goes once rice moves, since it may lie over their square.
task announce_lost_board {
  run while saving.is_board_lost and @round.seconds == 0.0

  notice = "Your saved board couldn’t be read, so this is a new one."
  _ = await toasts.show_with_button(notice, "OK", kind: :warning, duration: 0s)
}

live is_archive_notice_up = shelf.is_loss_untold and @round.seconds == 0.0

task announce_lost_archive {
  run while @is_archive_notice_up

  notice = "The archive couldn’t be read. The clerk is keeping its text, and starting another."
  _ = await toasts.show_with_button(notice, "OK", kind: :warning, duration: 0s)
  shelf.mark_loss_told()
}

task animate {
  run while @is_rice_moving or @is_counting or @tilt > 0.0

  var last_frame = await Window.next_frame()
  loop {
    now = await Window.next_frame()

    // A stalled frame counts as a short one, so that rice never pours unseen.
    advance(min(now - last_frame, 100.0) / 1000.0)
    last_frame = now
  }
}

fn advance(seconds: F64) {
  // The page may be scrolled while a press is held.
  if @round.is_flowing() { show_rice() }
  began = @round.seconds
  @round.advance(seconds)
  if @round.is_flowing() and sound.is_tick_due(began, @round.seconds) { sound.patter() }
  if @is_counting { advance_march(seconds) }
  tipping = if @round.hand == :pouring { 9.0 } else { -4.0 }
  @tilt = (@tilt + tipping * seconds).clamp(0.0, 1.0)
}

fn advance_march(seconds: F64) {
  if edit @march is some(march) {
    rows = march.counted() / 10
    march.advance(seconds)
    if march.counted() / 10 > rows { sound.step(rows) }
    if march.is_over() { sound.bell(march.tally.grade()) }
  }
}
