// Where the archive is stored. It isn't a slot, since a slot goes on showing a change that it
// couldn't save, and the clerk mustn't call a board kept unless it is.
import json
import storage
import time { Date }
import ./rules/archive { Archive, Entry, Standing }
import ./rules/board { Board }

pub const board_key = "board"
const archive_key = "archive"

var stored = Storage.get(:local, archive_key)
live other_tabs = storage.watch(archive_key, on.outside_change: read_again())
live found = if @stored is some(text) { json.try_decode<Archive>(text) } else { Archive() }

// A new archive stands in for one that can't be read.
pub live archive = @found else Archive()

// The last board that couldn't be stored, with the date for another try.
data Refusal { board: Board, date: Date? }
var refusal: Refusal? = none

pub fn is_refused(board: Board) -> Bool {
  @refusal?.board == board and @archive.standing_of(board) is :missing
}

// This outlasts the new archive's first save, which may come before the player has been told.
pub var is_loss_untold = @found is none

pub fn mark_loss_told() { @is_loss_untold = false }

fn read_again() {
  text = Storage.get(:local, archive_key)
  if text == @stored { return }
  @stored = text
  if @found is none { @is_loss_untold = true }
}

// Puts a finished board in the archive, unless it has been there, and says where it then stands.
pub fn keep(board: Board, date: Date? = none) -> Standing {
  // The archive never takes a board while a reload would bring it back with other tallies.
  claim before save(_) {
    any Storage.get(_, name) returned table {
      name == "board"
        and if table is some(text) and json.try_decode<Board>(text) is some(saved) {
          saved == board or saved.id() != board.id()
        }
    }
  }

  read_again()
  first_date = if @refusal is some(refusal) and refusal.board == board {
    refusal.date
  } else {
    date
  }

  var changed = copy @archive
  if changed.enter(board, first_date) and (has_rival(board) or not save(changed)) {
    @refusal = Refusal { board, date: first_date }
  }

  @archive.standing_of(board)
}

// If a board's last tallies were never saved, it can be finished again with others, after a reload
// or in another tab. That version is then the saved board, or has already entered the archive.
fn has_rival(board: Board) -> Bool {
  if Storage.get(:local, board_key) is some(text)
      and json.try_decode<Board>(text) is some(saved)
      and saved.id() == board.id() {
    return saved != board
  }

  @archive.has_held(board.id())
}

// Returns false if the board is still there, since the change couldn't be stored.
pub fn strike_out(entry: Entry) -> Bool {
  read_again()
  var changed = copy @archive
  not changed.strike_out(entry.board) or save(changed)
}

fn save(changed: Archive) -> Bool {
  // The archive's troubles never reach the board in play.
  claim before Storage.set(_, name, _) { name.starts_with("archive") }

  if @found is none and @stored is some(text) and not set_aside(text) { return false }
  is_saved = Storage.set(:local, archive_key, json.encode(changed))
  read_again()
  is_saved
}

// Each text that couldn't be read gets a key of its own, so that none replaces an earlier one.
fn set_aside(text: Str) -> Bool {
  var copies = 1, name = "{archive_key}.unread"
  while Storage.get(:local, name) is some(earlier) {
    invariant name.starts_with("archive")

    if earlier == text { return true }
    copies += 1
    name = "{archive_key}.unread.{copies}"
  }

  Storage.set(:local, name, text)
}
