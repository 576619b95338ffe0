import random
import test_tabs { BrowserTab, css, open_blank_tab, open_tab, role, wait }
import ./playing {
  announced_count, finish, open_with, open_with_text, pour_grains, quick_board, quick_seed,
  start_new_board, store_board, stored_board, stored_entries, strike_board, sweep_warning, tap_key,
}
import ./rules/archive { Entry }
import ./rules/players { board_at, board_of, board_of_counts, play_at }
import ./rules/tally { Count }

with test_tabs

// The tests' clock starts on this day.
const today = Date.of(2027, 3, 1)

test "a board is kept as its last order is handed in, and an unfinished one is lost" {
  set_time_limit(120s)
  tab = open_with(Board(1))
  finish(tab, board_at(0.6, quick_seed))
  tab.reload()
  kept = [Entry { number: 1, board: board_at(0.6, quick_seed), date: today }]
  expect stored_entries(tab) == kept
  expect sweep_warning(tab) == "This one is kept in the archive, as board 1."
  start_new_board(tab)

  store_board(tab, board_of(2, play_at(0.6, 2)[..20]))
  expect sweep_warning(tab) == "This one isn’t finished, so it will be lost."
  start_new_board(tab)
  expect tab.is_visible("Order 1 of 64") and stored_entries(tab) == kept
}

test "a board's date is the player's own" {
  tab = open_blank_tab()
  tab.set_time_zone("Pacific/Honolulu")
  tab.visit("/")
  finish(tab, quick_board(1))
  expect stored_entries(tab)[0].date == Date.of(2027, 2, 28)
}

test "a board that was finished before the archive enters once, undated, however many tabs open it" {
  tab = open_with(board_at(0.6, 1))
  before = tab.stored(:local, "board")
  for _ in 0..2 { open_tab("/").reload() }

  wait(2s)
  expect stored_entries(tab) == [Entry { number: 1, board: board_at(0.6, 1) }]
  expect tab.stored(:local, "board") == before
}

test "a tab that hears of a finished board gives the other time to store it, and then does so" {
  tab = open_with(Board(1))
  store_board(tab, board_at(0.6, 1))
  expect stored_entries(tab).is_empty() and not tab.is_visible(role(:alert))
  wait(2s)
  expect stored_entries(tab) == [Entry { number: 1, board: board_at(0.6, 1) }]
}

test "a tab that missed another's board doesn't write over it, or take its number" {
  tab = open_with(Board(3), archived: [board_at(0.6, 1)])
  var newer = json.decode<Archive>(tab.stored(:local, "archive") else "")
  _ = newer.enter(board_at(0.8, 2), today)
  tab.store(:local, "archive", json.encode(newer), is_heard: false)
  finish(tab, quick_board(3))
  expect stored_entries(tab).map(entry => (entry.number, entry.board.seed))
    == [(1, 1), (2, 2), (3, 3)]
}

test "a board that can't be stored is said to be, and keeps its date until there's room" {
  tab = open_with(Board(2), archived: [board_at(0.8, 1)])
  store_board(tab, board_of(2, play_at(0.6, 2)[..63]))
  tab.set_storage_full(true)
  tab.press("space")
  tab.press("enter")
  wait(3s)
  tab.click("Hear the verdict")
  expect tab.has_text(css(".verdict .alert"), "This board couldn’t be stored in the archive.")
  expect sweep_warning(tab) == "This one couldn’t be stored in the archive, so it will be lost."
  expect stored_entries(tab).size == 1

  tab.set_storage_full(false)
  expect sweep_warning(tab) == "This one is kept in the archive, as board 2."
  expect stored_entries(tab)[1].date == today and not tab.is_visible(css(".verdict .alert"))
}

// Hands in one grain for each of the next orders.
fn hand_in_orders(tab: BrowserTab, count: Int) {
  tab.set_reduced_motion(true)
  for _ in 0..count {
    tab.press("space")
    tap_key(tab, "enter", 2)
  }
}

test "a board that's finished while storage is full stays finished once the archive has it" {
  set_time_limit(120s)
  saved = each(63, 60)
  tab = open_with(board_of_counts(1, List.filled(saved, 100)))
  tab.set_storage_full(true)
  hand_in_orders(tab, 64 - saved)
  tab.set_storage_full(false)
  expect sweep_warning(tab) == "This one is kept in the archive, as board 1."
  tab.reload()
  expect tab.texts(css(".eyebrow")) == ["The clerk’s verdict, from 64 orders"]
  expect tab.name_of(css(".chessboard > :nth-child(8) .token")).starts_with("h8: 1 for")
  expect stored_board(tab).poured[saved..] == List.filled(64 - saved, Count(1))
  expect stored_entries(tab) == [Entry { number: 1, board: stored_board(tab), date: today }]
  tab.click("The archive")
  expect tab.is_visible("There’s no joint verdict.")
}

test "a reload while storage is full reopens a board's last order, and it's then archived once" {
  tab = open_with(board_of_counts(1, List.filled(63, 100)))
  tab.set_storage_full(true)
  hand_in_orders(tab, 1)
  tab.reload()
  tab.set_storage_full(false)
  expect tab.is_visible("Order 64 of 64") and stored_entries(tab).is_empty()
  hand_in_orders(tab, 1)
  expect stored_entries(tab) == [Entry { number: 1, board: stored_board(tab), date: today }]
}

test "a board that was called kept isn't swept unless it still is" {
  is_full = each(false, true)
  tab = open_with(board_at(0.6, 1))
  tab.click("New board")
  tab.store(:local, "archive", none, is_heard: false)
  tab.set_storage_full(is_full)
  tab.click("Sweep the board")
  expect tab.is_visible("This board couldn’t be stored after all, so it hasn’t been swept.")
    == is_full
  expect tab.is_visible("You judge by coverage.") == is_full
  expect stored_entries(tab).size == if is_full { 0 } else { 1 }
}

const lost_archive =
  "The archive couldn’t be read. The clerk is keeping its text, and starting another."

test "an archive that can't be read is announced and its text kept, and the board goes on" {
  set_time_limit(120s)
  text = each("garbage", "", "null", `{"entries":[{"number":1}]}`)
  tab = open_with_text(json.encode(board_of(1, play_at(1.0, 1)[..20])), archive: text)
  wait(1m)
  expect tab.is_visible(lost_archive) and tab.is_visible("Order 21 of 64")

  // The notice goes once rice moves, and doesn't come back with the next order.
  tab.press("space")
  _ = announced_count(tab)
  tab.press("enter")
  expect tab.is_visible("Order 22 of 64") and not tab.is_visible(lost_archive)

  finish(tab, quick_board(1))
  tab.reload()
  expect stored_entries(tab) == [Entry { number: 1, board: quick_board(1), date: today }]
  expect tab.stored(:local, "archive.unread") == text and not tab.is_visible(lost_archive)
}

test "a lost archive is announced even if a board starts another at once, and its text is kept" {
  tab = open_with_text(json.encode(board_at(0.6, 1)), archive: "garbage")
  expect tab.is_visible(lost_archive) and stored_entries(tab).size == 1
  tab.click("OK")
  wait(1s)
  expect not tab.is_visible(lost_archive)
  tab.store(:local, "archive", "worse")
  expect tab.is_visible(lost_archive)
  tab.reload()
  expect ["archive.unread", "archive.unread.2"].map(name => tab.stored(:local, name) else "")
    == ["garbage", "worse"]
}

test "an unread text stays where it is if there's no room to put it aside" {
  tab = open_with_text(json.encode(board_of(1, play_at(1.0, 1)[..63])), archive: "garbage")
  tab.set_storage_full(true)
  tab.press("space")
  tab.press("enter")
  expect sweep_warning(tab) == "This one couldn’t be stored in the archive, so it will be lost."
  expect tab.stored(:local, "archive") == "garbage"
}

test "a board in play that can't be read costs the archive nothing" {
  tab = open_with(Board(3), archived: [board_at(0.6, 1), board_at(0.8, 2)])
  before = tab.stored(:local, "archive")
  tab.store(:local, "board", "garbage")
  tab.reload()
  expect tab.is_visible("Your saved board couldn’t be read, so this is a new one.")
  expect not tab.is_visible(lost_archive)
  tab.press("space")
  tab.press("enter")
  expect tab.stored(:local, "archive") == before
}

type Deed = finish_a_board | reload | strike_the_newest | sweep

test "whatever two tabs do, the archive has each finished board once, until it's struck out" {
  set_time_limit(120s)
  tabs = [open_with(board_of_counts(0, [100])), open_tab("/")]
  var expected = List<Entry>(), finished = 0
  var rng = random.new(each(0..3))
  for _ in 0..12 {
    tab = tabs[rng.below(2)]
    match Deed.all[rng.below(Deed.all.size)] {
      :finish_a_board => {
        finished += 1
        finish(tab, quick_board(finished))
        expected.push(Entry { number: finished, board: quick_board(finished), date: today })
        wait(1.5s)
        tab.click("Hear the verdict")
      }
      :reload => tab.reload()
      :strike_the_newest => {
        newest = expected.pop() else continue
        tab.click("The archive")
        strike_board(tab, newest.number)
        tab.click("Back to the table")
      }
      :sweep => if tab.is_visible("New board") { start_new_board(tab) }
    }

    expect stored_entries(tab) == expected
    expect tabs.all(other => other.is_visible("The archive") == not expected.is_empty())
  }

  expect finished > 0
}

type Meanwhile = nothing | pour_one | finish_it | sweep_it | finish_and_sweep

fn play_meanwhile(tab: BrowserTab, meanwhile: Meanwhile) {
  if meanwhile == :pour_one and tab.is_visible("Hold to pour") { hand_in_orders(tab, 1) }
  if meanwhile is :finish_it | :finish_and_sweep { play_to_the_end(tab) }
  if meanwhile is :sweep_it | :finish_and_sweep { start_new_board(tab) }
}

// Each order gets two grains, so that this board differs from one of `hand_in_orders`.
fn play_to_the_end(tab: BrowserTab) {
  tab.set_reduced_motion(true)
  while tab.is_visible("Hold to pour") and stored_board(tab).seed == 1 {
    pour_grains(tab, 2)
    tap_key(tab, "enter", 2)
  }
}

test "a board that's finished in full storage is archived once, whatever another tab does with it" {
  set_time_limit(120s)
  (meanwhile, is_after_asking) = (Meanwhile.all[each(0..5)], each(false, true))
  (tab, other) = (open_with(board_of_counts(1, List.filled(62, 100))), open_tab("/"))
  tab.set_storage_full(true)
  hand_in_orders(tab, 2)
  tab.set_storage_full(false)
  if not is_after_asking { play_meanwhile(other, meanwhile) }
  is_called_kept = sweep_warning(tab) == "This one is kept in the archive, as board 1."
  if is_after_asking { play_meanwhile(other, meanwhile) }
  tab.reload()
  play_to_the_end(tab)

  [entry] = stored_entries(tab) else panic("there are {stored_entries(tab).size} boards")
  expect is_called_kept == (entry.board.poured[62..] == [1, 1])
  expect is_called_kept == (is_after_asking or meanwhile is :nothing | :sweep_it)
}
