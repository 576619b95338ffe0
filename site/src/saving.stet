// The board on the table, which is saved in the browser and shared by every tab.
import json
import storage
import ./rules/board { Board, Turn, sweep }
import ./rules/tally { Count }

const board_key = "board"

// How many times another tab has changed the board. A task that restarts on this hears of each.
pub var outside_changes = 0

var first_board = fresh_board(none)
live slot = storage.slot(board_key, @first_board, on.outside_change: @outside_changes += 1)

// This has every tally, even one that couldn't be saved.
pub live board = @slot.value

// This has only what was saved, and is none if nothing was, or it can't be read.
pub fn board_after_reload() -> Board? { json.try_decode<Board>(try Storage.get(:local, board_key)) }

// A tab that has already read a board keeps it, and so has lost nothing.
pub live is_board_lost = @slot.is_unreadable and @slot.found is none

// An empty board with the orders of `chosen`, or one that's shuffled afresh if that's none.
pub fn fresh_board(chosen: read Board?) -> Board {
  seed = Random.below(1_000_000_000)
  if chosen is some(earlier) { earlier.repeated(seed) } else { Board(seed) }
}

// Only these three save the board, and app.stet says when the first two may be called.
pub fn record_tally(turn: Turn, poured: Count) -> Bool {
  @slot.change(saved => {
    claim Board.record.calls.size == 1 and Board.record(_, turn, poured) returned result
    claim Board.new never called

    saved.record(turn, poured)
  })
}

pub fn sweep_board(shown: Board, fresh: Board) -> Bool {
  @slot.change(saved => sweep(edit saved, shown, fresh))
}

// A slot has no other way to try again than a change that changes nothing.
pub fn retry_failed_save() {
  if @slot.has_failed {
    @slot.change(_ => {})
  }
}
