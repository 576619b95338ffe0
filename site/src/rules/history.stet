// What the archive's boards show of the player's eye.
import ./archive { Entry }
import ./board { Board, paces_of }
import ./reading { Reading, take_reading }
import ./verdict { verdict_on }

pub data Record { entry: Entry, reading: Reading }

// This lays out all 64 orders to find their paces, so it takes some milliseconds.
pub fn Record.of(entry: Entry) -> Record {
  claim result.entry == entry

  reading = take_reading(entry.board.tallies(), paces_of(entry.board.seed))
  Record { entry, reading: reading else panic("an archived board isn't finished") }
}

pub fn Record.is_judged(self) -> Bool { verdict_on(@reading).judge() is not none }

// The board that this one is compared with, of `entries`, which are oldest first.
pub fn compared_with(entries: [Entry], board: Board) -> Record? {
  // Only a judged board that's in the archive is compared, and with the latest judged one before it.
  claim if result is some(earlier) {
    any now, entry in entries {
      entry.board == board and is_judged(entry) and any was in 0..now {
        entries[was] == earlier.entry and is_judged(entries[was])
          and every between in was + 1..now { not is_judged(entries[between]) }
      }
    }
  }

  position = try entries.find_where(entry => entry.board == board)
  if not is_judged(entries[position]) { return none }
  Record.of(entries[try entries[..position].find_last_where(is_judged)])
}

fn is_judged(entry: Entry) -> Bool { Record.of(entry).is_judged() }
