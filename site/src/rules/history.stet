// What the archive's boards show of the player's eye.
import ./archive { Entry }
import ./board { Board }
import ./change { change_in }
import ./look { Feature }
import ./orders { deal }
import ./reading { Reading, take_reading }
import ./verdict { verdict_on }

pub data Record { entry: Entry, reading: Reading }

// This lays out all 64 orders to find their paces, so it takes some milliseconds.
pub fn Record.of(entry: Entry) -> Record {
  claim result.entry == entry

  board = entry.board
  reading = take_reading(board.tallies(), board.id().first_paces())
  Record { entry, reading: reading else panic("an archived board isn't finished") }
}

pub fn Record.is_judged(self) -> Bool { verdict_on(@reading).judge() is not none }

// The board that this one is compared with, of `entries`, which are oldest first.
pub fn compared_with(entries: [Entry], board: Board) -> Record? {
  // Only a judged board that's in the archive is compared, and with the latest judged one before
  // it.
  claim if result is some(earlier) {
    any now, entry in entries {
      entry.board == board and is_judged(entry) and any was in 0..now {
        entries[was] == earlier.entry
          and is_judged(entries[was])
          and every between in was + 1..now { not is_judged(entries[between]) }
      }
    }
  }

  // A judged board that has a judged one before it is always compared.
  claim if entries.find_where(entry => entry.board == board) is some(now) {
    (result is not none) == (is_judged(entries[now]) and entries[..now].any(is_judged))
  }

  position = try entries.find_where(entry => entry.board == board)
  if not is_judged(entries[position]) { return none }
  Record.of(entries[try entries[..position].find_last_where(is_judged)])
}

fn is_judged(entry: Entry) -> Bool { Record.of(entry).is_judged() }

// The latest board before this one that had its orders, of `entries`, which are oldest first.
pub fn same_orders_as(entries: [Entry], board: Board) -> Entry? {
  // No board is named that had other orders.
  claim if result is some(earlier) { deal(earlier.board.seed) == deal(board.seed) }

  claim match entries.find_where(entry => entry.board == board) {
    none => result is none
    some(now) => match result {
      none => every was in 0..now { entries[was].board.seed != board.seed }
      some(earlier) => any was in 0..now {
        entries[was] == earlier
          and every between in was + 1..now { entries[between].board.seed != board.seed }
      }
    }
  }

  position = try entries.find_where(entry => entry.board == board)
  entries[try entries[..position].find_last_where(entry => entry.board.seed == board.seed)]
}

const most_together = 5

// The boards that a joint verdict is from, or why there's none. Both are oldest first.
pub type Together = joint(List<Record>) | just_changed(Record, Record) | one_judged | none_judged

// `records` are oldest first.
pub fn together(records: [Record]) -> Together {
  spec all_judged = records.filter(record => record.is_judged())
  spec last = all_judged.size - 1
  claim (result is :none_judged) == all_judged.is_empty()
  claim (result is :one_judged) == (all_judged.size == 1)

  // He says that an eye has just changed only of the last two judged boards, if they differ
  // clearly.
  claim if result is :just_changed(was, now) {
    identical(was, all_judged[last - 1])
      and identical(now, all_judged[last])
      and differ(was.reading, now.reading)
  }

  // They're the last two to five judged boards, and none differs clearly from the newest.
  claim if result is :joint(boards) {
    2 <= boards.size <= 5
      and identical(boards[..], all_judged[all_judged.size - boards.size..])
      and every i in all_judged.size - boards.size..last {
        not differ(all_judged[i].reading, all_judged[last].reading)
      }
  }

  // He stops short of five only at a board that does differ.
  claim if result is :joint(boards) and boards.size < min(5, all_judged.size) {
    differ(all_judged[last - boards.size].reading, all_judged[last].reading)
  }

  judged = records.filter(record => record.is_judged())
  newest = judged.last() else return :none_judged
  if judged.size == 1 { return :one_judged }
  var first = judged.size - 1
  while first > max(0, judged.size - most_together)
      and not differ(judged[first - 1].reading, newest.reading) {
    first -= 1
  }

  if first == judged.size - 1 {
    :just_changed(judged[first - 1], newest)
  } else {
    :joint(judged[first..].list())
  }
}

fn differ(was: Reading, now: Reading) -> Bool {
  claim result == any feature: Feature {
    change_in(was.effect(feature), now.effect(feature)) != :chance
  }

  Feature.all.any(feature => change_in(was.effect(feature), now.effect(feature)) != :chance)
}
