// When a board enters the archive. It's offered as it's finished. In case that didn't work, it's
// offered again as the page opens, when another tab has finished it, and before it's swept. All
// four go through `offer`, which decides.
import json
import locale
import time { Date }
import ./rules/archive { Standing }
import ./rules/board { Board }
import ./saving
import ./shelf

// Only this offer knows the day.
pub fn offer_as_finished() {
  _ = offer(saving.board, date: locale.local_date(Clock.now()))
}

// The board may be from before the archive, or there may have been no room for it.
task offer_as_page_opens { _ = offer(saving.board) }

task offer_for_other_tab {
  run while saving.outside_changes > 0
  restart on saving.outside_changes

  if saving.board.is_complete() { offer_in_a_second(saving.board) }
}

// A tab that finishes a board stores it next, with its date. A browser has no lock on storage, so
// this one waits, and doesn't write over that.
action offer_in_a_second(board: Board) {
  overlap if running

  await sleep(1s)
  _ = offer(board)
}

// The archive waits for a board's last tallies to be saved, and there may be room for them by now.
pub fn offer_before_sweep(shown: Board) -> Standing {
  if shown.is_complete() { saving.retry_failed_save() }
  offer(shown)
}

// Puts a finished board in the archive, unless it has been there, and says where it then stands.
fn offer(board: Board, date: Date? = none) -> Standing {
  // The archive never takes a board while a reload would bring it back with other tallies.
  claim before shelf.save(_) {
    any Storage.get(_, name) returned table {
      name == "board"
        and if table is some(text) and json.try_decode<Board>(text) is some(saved) {
          saved == board or saved.id() != board.id()
        }
    }
  }

  shelf.read_again()
  first_date = if @refusal is some(refusal) and refusal.board == board {
    refusal.date
  } else {
    date
  }

  is_missing = shelf.archive.standing_of(board) is :missing
  if is_missing and (has_rival(board) or not shelf.enter(board, first_date)) {
    @refusal = Refusal { board, date: first_date }
  }

  shelf.archive.standing_of(board)
}

// If a board's last tallies were never saved, it can be finished again with others, after a reload
// or in another tab. That version is then the saved board, or has already entered the archive.
fn has_rival(board: Board) -> Bool {
  if saving.board_after_reload() is some(saved) and saved.id() == board.id() {
    return saved != board
  }

  shelf.archive.has_held(board.id())
}

// The last board that couldn't be stored, with the date for another try.
data Refusal { board: Board, date: Date? }
var refusal: Refusal? = none

pub fn is_refused(board: Board) -> Bool {
  @refusal?.board == board and shelf.archive.standing_of(board) is :missing
}
