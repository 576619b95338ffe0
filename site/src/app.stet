import widgets/dialog { ConfirmDialog }
import widgets/toasts { ToastList }
import ./archiving
import ./game
import ./new_pace
import ./rules/march { March }
import ./rules/orders { deal }
import ./rules/round { Round }
import ./saving
import ./shelf
import ./sound
import ./views/archive_room { ArchiveRoom }
import ./views/clerk { Speech }
import ./views/controls { Controls, key_down, key_up }
import ./views/counter { Counter }
import ./views/masthead { Masthead }
import ./views/new_board
import ./views/notices { LossNotices }
import ./views/progress { Progress }
import ./views/report { TableReport }

// Nothing is saved but a tally, at once or at another try, a new board, a change to the archive,
// the note of an order that was run empty, and the sound switch.
claim never uses Storage.set except [
  new_pace.write_note,
  saving.record_tally,
  saving.retry_failed_save,
  saving.sweep_board,
  shelf.save,
  sound.toggle,
]

claim never uses shelf.save except [archiving.offer, shelf.strike_out]

// The number that's saved is that of the grains which have just been sent marching.
claim before saving.record_tally(_, poured) {
  any March.of(_) returned some(march) { march.poured.size == poured }
}

// No press moves rice or records a tally unless it has asked for the squares to be shown.
claim before Round.set_hand(_, hand) { hand == :idle or Window.scroll_into_view("squares") called }
claim before saving.record_tally(_, _) { Window.scroll_into_view("squares") called }

// A board is swept away only once the player has agreed to that.
claim before saving.sweep_board(_, _) { dialog.confirm("Start a new board?") returned true }

// It's first offered to the archive.
claim before saving.sweep_board(shown, _) { archiving.offer(board: shown) returned _ }

// The board that takes its place has no tallies.
claim before saving.sweep_board(_, fresh) { fresh.poured.is_empty() }

// If the question named a board to pour again, it has that one's orders.
claim before saving.sweep_board(_, fresh) {
  any new_board.question_for(chosen, _) returned question {
    dialog.confirm(_, question.detail) returned true
      and if chosen is some(entry) { deal(fresh.seed) == deal(entry.board.seed) }
  }
}

// A board is struck out only after a yes to a question that names it.
claim before shelf.strike_out(entry) {
  dialog.confirm("Strike out board {entry.number}?") returned true
}

// Sizing the canvas wipes it, so that's left to `paint`, which then draws the squares again.
claim never uses counter.fit_pixels except [counter.paint]

view Page() {
  <div
    id="app"
    class="app dark"
    tabindex="-1"
    on.keydown={key_down(event)}
    on.keyup={key_up(event)}
  >
    <Masthead/>
    if game.is_archive_open {
      <ArchiveRoom/>
    } else if game.report is some(reading) {
      <TableReport reading={reading}/>
    } else {
      <Office/>
    }
    <ConfirmDialog/>
    <LossNotices/>
    <ToastList/>
  </div>
}

view Office() {
  <main class="office">
    <div class="desk">
      <Speech/>
      <Counter/>
      <Controls/>
    </div>
    <Progress/>
  </main>
}
