// Where the archive is stored. It isn't a slot, since a slot goes on showing a change that it
// couldn't save, and the clerk mustn't call a board kept unless it is.
import json
import storage
import time { Date }
import ./rules/archive { Archive, Entry }
import ./rules/board { Board }

const archive_key = "archive"

var stored = Storage.get(:local, archive_key)
live other_tabs = storage.watch(archive_key, on.outside_change: read_again())
live found = if @stored is some(text) { json.try_decode<Archive>(text) } else { Archive() }

// A new archive stands in for one that can't be read.
pub live archive = @found else Archive()

// This outlasts the new archive's first save, which may come before the player has been told.
pub var is_loss_untold = @found is none

pub fn mark_loss_told() { @is_loss_untold = false }

pub fn read_again() {
  text = Storage.get(:local, archive_key)
  if text == @stored { return }
  @stored = text
  if @found is none { @is_loss_untold = true }
}

// Returns false if the board is left out, since the change couldn't be stored. archiving.stet says
// when a board may enter.
pub fn enter(board: Board, date: Date?) -> Bool {
  var changed = copy @archive
  not changed.enter(board, date) or save(changed)
}

// Returns false if the board is still there, since the change couldn't be stored.
pub fn strike_out(entry: Entry) -> Bool {
  read_again()
  var changed = copy @archive
  not changed.strike_out(entry.board) or save(changed)
}

fn save(changed: Archive) -> Bool {
  // The archive's troubles never reach the board in play.
  claim before Storage.set(_, name, _) { name.starts_with("archive") }

  if @found is none and @stored is some(text) and not set_aside(text) { return false }
  is_saved = Storage.set(:local, archive_key, json.encode(changed))
  read_again()
  is_saved
}

// Each text that couldn't be read gets a key of its own, so that none replaces an earlier one.
fn set_aside(text: Str) -> Bool {
  var copies = 1, name = "{archive_key}.unread"
  while Storage.get(:local, name) is some(earlier) {
    invariant name.starts_with("archive")

    if earlier == text { return true }
    copies += 1
    name = "{archive_key}.unread.{copies}"
  }

  Storage.set(:local, name, text)
}
