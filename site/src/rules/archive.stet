// Every board that has been finished, in the order that they were.
import json { Json }
import time { Date }
import ./board { Board, BoardId }

// A board is undated if it was found finished, as one from before the archive is.
pub data Entry { key number: Int, board: Board, date: Date? = none, is_struck: Bool = false }

pub Entry is Json

// A board that's struck out keeps its entry, unseen. So its number stays taken, and a tab that
// still has it on the table can't put it back.
pub type Archive { entries: List<Entry> }
  claim every i, entry in @entries { entry.number == i + 1 and entry.board.is_complete() }

  // No board is here twice.
  // allow(slow-guard): a board takes minutes to play, and two are told apart by their seeds.
  claim every later in 0..@entries.size {
    every earlier in 0..later { @entries[earlier].board != @entries[later].board }
  }

  // No method loses an entry, changes one but to strike it out, or brings one back.
  claim every method {
    @entries.size >= old @entries.size and every i, was in old @entries {
      @entries[i] == was or @entries[i] == Entry { ..was, is_struck: true }
    }
  }

pub Archive is Json { is_saved = true }

pub fn Archive.new() -> Archive { Archive { entries: [] } }

// The boards that haven't been struck out, oldest first.
pub fn Archive.kept(self) -> List<Entry> {
  claim every entry in @entries { result.has(entry) == not entry.is_struck }
  claim every entry in result { @entries.has(entry) }
  claim every i in 1..result.size { result[i - 1].number < result[i].number }

  @entries.filter(entry => not entry.is_struck)
}

// Where a board stands. Sweeping it off the table loses it, unless it's `kept`.
pub type Standing = unfinished | missing | kept(Entry) | struck

pub fn Archive.standing_of(self, board: Board) -> Standing {
  claim (result is :kept(_))
    == any entry in @entries { entry.board == board and not entry.is_struck }
  claim (result is :struck) == any entry in @entries { entry.board == board and entry.is_struck }
  claim (result is :unfinished) == (board.poured.size < 64)
  claim if result is :kept(entry) { entry.board == board and @entries.has(entry) }

  if not board.is_complete() { return :unfinished }
  entry = @entries.first_where(other => other.board == board) else return :missing
  if entry.is_struck { :struck } else { :kept(entry) }
}

// A board that's struck out counts too.
pub fn Archive.has_held(self, id: BoardId) -> Bool { @entries.any(entry => entry.board.id() == id) }

// Returns false if the board is unfinished, or has been entered before.
pub fn Archive.enter(edit self, board: Board, date: Date?) -> Bool {
  spec is_new = every entry in old @entries { entry.board != board }
  claim result == (board.poured.size == 64 and is_new)
  claim if result {
    @entries == old @entries + [Entry { number: old @entries.size + 1, board, date }]
  } else {
    @entries == old @entries
  }

  if @standing_of(board) is not :missing { return false }
  @entries.push(Entry { number: @entries.size + 1, board, date })
  true
}

// It goes by the board and not by its number, which means another in an archive that's started
// afresh. Returns false if there was nothing to strike out.
pub fn Archive.strike_out(edit self, board: Board) -> Bool {
  claim result == (old @standing_of(board) is :kept(_))
  claim @entries.size == old @entries.size
  claim every i, was in old @entries {
    @entries[i].is_struck == (was.is_struck or was.board == board)
  }

  :kept(entry) = @standing_of(board) else return false
  @entries[entry.number - 1].is_struck = true
  true
}
