// What the archive's boards show of the player's eye.
import ./archive { Entry }
import ./board { paces_of }
import ./reading { Reading, take_reading }

pub data Record { entry: Entry, reading: Reading }

// This lays out all 64 orders to find their paces, so it takes some milliseconds.
pub fn Record.of(entry: Entry) -> Record {
  claim result.entry == entry

  reading = take_reading(entry.board.tallies(), paces_of(entry.board.seed))
  Record { entry, reading: reading else panic("an archived board isn't finished") }
}
