// Pouring an archived board's orders again, from the question to the new board's report.
import test_tabs { BrowserTab, css, open_tab, wait }
import ./playing {
  all_stored, announced_count, comparison, go_to_report_of, heading, open_with, pour_grains,
  quick_seed, start_new_board, store_board, stored_board, stored_entries, strike_board,
}
import ./rules/archive { Entry }
import ./rules/board { Board }
import ./rules/players { board_at, board_of, play_at, poured_on, repeat_at }

with test_tabs

fn question(tab: BrowserTab) -> List<Text> { tab.texts(css("dialog.confirm :is(h2, p)")) }

fn ask_about(tab: BrowserTab, number: Int) {
  go_to_report_of(tab, number)
  tab.click("Pour these orders again")
}

fn pour_again(tab: BrowserTab, number: Int) {
  ask_about(tab, number)
  tab.click("Sweep the table")
}

test "a yes brings order 1 of an empty board, and leaves the archive as it was" {
  tab = open_with(board_at(0.6, 1))
  before = tab.stored(:local, "archive")
  expect tab.is_visible("New board") and not tab.is_visible("Pour these orders again")
  ask_about(tab, 1)
  expect question(tab) == [
    "Start a new board?",
    "You’ll pour board 1’s orders again. The board on the table is kept in the archive, as board 1.",
  ]
  tab.click("Sweep the table")
  for _ in 0..2 {
    expect tab.is_visible("Order 1 of 64") and heading(tab).ends_with("pour me two hundred.")
    expect tab.is_disabled("Hand it in") and tab.count(css(".chessboard .token")) == 0
    expect stored_board(tab).seed == 1
    tab.reload()
  }

  expect tab.stored(:local, "archive") == before
  tab.click("The archive")
  expect tab.texts(css(".boards tbody tr"))
    == ["Board 1 Undated You judge by coverage. −40% 0% 0% 16 of 64 Strike out"]
}

test "the question tells the chosen board from the one on the table, whatever becomes of that" {
  set_time_limit(120s)
  tab = open_with(board_at(0.8, 3), archived: [board_at(0.6, 1), board_at(0.8, 2)])
  fate = match each(0..3) {
    0 => "is kept in the archive, as board 3"
    1 => {
      tab.click("The archive")
      strike_board(tab, 3)
      tab.click("Back to the table")
      "has been struck out of the archive, so it will be lost"
    }
    else => {
      store_board(tab, board_at(0.8, 4))
      tab.set_storage_full(true)
      "couldn’t be stored in the archive, so it will be lost"
    }
  }

  ask_about(tab, 2)
  expect question(tab)[1] == "You’ll pour board 2’s orders again. The board on the table {fate}."
  tab.set_storage_full(false)
  tab.click("Sweep the table")
  expect tab.is_visible("Order 1 of 64") and stored_board(tab).seed == 2
}

test "a no leaves the tallies, and the grains that were being poured" {
  set_time_limit(120s)
  tab = open_with(board_of(2, play_at(1.0, 2)[..20]), archived: [board_at(0.6, 1)])
  before = all_stored(tab)
  pour_grains(tab, 3)
  ask_about(tab, 1)
  expect question(tab)[1]
    == "You’ll pour board 1’s orders again. The board on the table isn’t finished, so it will be lost."
  if each(true, false) { tab.click("Cancel") } else { tab.press("escape") }
  expect tab.is_focused("Pour these orders again")
  tab.click("Back to the table")
  expect all_stored(tab) == before and tab.count(css(".chessboard .token")) == 20
  expect tab.is_visible("Order 21 of 64") and announced_count(tab) == 3
}

test "a yes clears the table of a pour, a counted square or an early reading" {
  set_time_limit(120s)
  tab = open_with(board_of(2, play_at(1.0, 2)[..20]), archived: [board_at(0.6, 1)])
  pour_grains(tab, 3)
  match each(0..3) {
    0 => {}
    1 => _ = announced_count(tab)
    else => tab.click("Early reading")
  }

  pour_again(tab, 1)
  expect tab.is_visible("Order 1 of 64") and tab.is_disabled("Hand it in")
}

fn tab_to(tab: BrowserTab, name: Str) {
  for _ in 0..12 {
    if not tab.is_focused(name) { tab.press("tab") }
  }

  expect tab.is_focused(name)
}

test "an undated board is poured again by the keyboard alone" {
  tab = open_with(board_at(0.6, 1))
  for name in ["The archive", "Board 1", "Pour these orders again", "Sweep the table"] {
    tab_to(tab, name)
    tab.press("enter")
  }

  tab.press("space")
  tab.press("enter")
  expect stored_board(tab).seed == 1 and stored_board(tab).poured == [1]
  expect stored_entries(tab) == [Entry { number: 1, board: board_at(0.6, 1) }]
}

test "on a phone, a finger reaches the button and its question, and then the top of the counter" {
  tab = open_with(board_at(0.6, 1))
  tab.resize(360, 640)
  go_to_report_of(tab, 1)
  tab.scroll_by(css("main"), 0.0, 100.0)
  tab.tap("Pour these orders again")
  for box in tab.bounding_boxes(css("dialog.confirm, dialog.confirm :is(h2, p, button)")) {
    expect box.x >= 0.0 and box.x + box.width <= 360.0
    expect box.y >= 0.0 and box.y + box.height <= 640.0
  }

  tab.tap("Sweep the table")
  expect tab.is_visible("Hold to pour") and tab.bounding_box(css(".masthead")).y == 0.0
}

test "a yes sweeps nothing if another tab has played on since the question" {
  tab = open_with(Board(2), archived: [board_at(0.6, 1)])
  ask_about(tab, 1)
  newer = board_of(2, play_at(1.0, 2)[..1])
  store_board(tab, newer, is_heard: each(true, false))
  tab.click("Sweep the table")
  expect tab.is_visible("Another tab has moved the board on, so it hasn’t been swept.")
  expect stored_board(tab) == newer and tab.is_visible("Pour these orders again")
}

test "a tab follows another's repeat of the same orders, and leaves its own pour behind" {
  tab = open_with(Board(1).repeated(7), archived: [board_at(0.6, 1)])
  pour_grains(tab, 3)
  pour_again(open_tab("/"), 1)
  expect tab.is_visible("Order 1 of 64") and tab.is_disabled("Hand it in")
}

test "a yes gives the orders that were named, even if another tab has struck their board out" {
  tab = open_with(Board(3), archived: [board_at(0.6, 1), board_at(0.8, 2)])
  ask_about(tab, 1)
  other = open_tab("/")
  other.click("The archive")
  strike_board(other, 1)
  tab.click("Sweep the table")
  expect tab.is_visible("Order 1 of 64") and stored_board(tab).seed == 1
}

fn same_orders(tab: BrowserTab) -> List<Text> { tab.texts(css(".same-orders")) }

// Plays the board on the table until it has this many tallies, as another tab might.
fn play_until(tab: BrowserTab, times: F64, orders: Int) {
  board = stored_board(tab)
  more = play_at(times, board.seed)[board.poured.size..orders].list()
  store_board(tab, poured_on(board, more))
}

// The last order is poured in this tab.
fn finish_at(tab: BrowserTab, times: F64) {
  play_until(tab, times, 63)
  pour_grains(tab, play_at(times, stored_board(tab).seed)[63].poured)
  _ = announced_count(tab)
  tab.click("Hear the verdict")
}

// Each square's name, request and differences.
fn ledger_orders(tab: BrowserTab) -> List<Text> {
  tab.texts(css(".ledger tbody td:nth-child(-n+4)"))
}

test "a repeat outlasts a reload, has the same ledger of orders, and is compared as any board is" {
  set_time_limit(120s)
  tab = open_with(board_at(0.6, quick_seed))
  (first, first_orders) = (stored_entries(tab)[0], ledger_orders(tab))
  pour_again(tab, 1)
  play_until(tab, 0.8, 20)
  tab.reload()
  expect tab.is_visible("Order 21 of 64")
  tab.click("Early reading")
  expect tab.is_visible("You judge by number.") and same_orders(tab).is_empty()
  tab.click("Carry on pouring")
  finish_at(tab, 0.8)
  expect same_orders(tab) == ["The same orders as board 1."]

  tab.click("The archive")
  expect tab.texts(css(".boards tbody tr")) == [
    "Board 2 Mar 1, 2027 You judge by number. −20% 0% 0% 16 of 64 Strike out",
    "Board 1 Undated You judge by coverage. −40% 0% 0% 16 of 64 Strike out",
  ]
  tab.click("Board 2")
  expect first_orders.size == 256 and ledger_orders(tab) == first_orders
  expect same_orders(tab) == ["The same orders as board 1."]
  expect comparison(tab)[1] == "Grain size fools you less than on board 1, from −40% to −20%."
  go_to_report_of(tab, 1)
  expect same_orders(tab).is_empty() and comparison(tab).is_empty()
  expect stored_entries(tab)[0] == first
}

test "a new board is shuffled afresh, and a repeat names the latest board left that had its orders" {
  set_time_limit(120s)
  tab = open_with(repeat_at(0.8, quick_seed, 7), archived: [board_at(0.6, quick_seed)])
  first_orders = ledger_orders(tab)
  start_new_board(tab)
  play_until(tab, 0.8, 64)
  wait(2s)
  go_to_report_of(tab, 3)
  expect ledger_orders(tab) != first_orders and same_orders(tab).is_empty()

  pour_again(tab, 1)
  finish_at(tab, 0.75)
  go_to_report_of(tab, 4)
  expect same_orders(tab) == ["The same orders as board 2."]
  expect comparison(tab)[0] == "Compared with board 3"
  tab.click("The archive")
  strike_board(tab, 2)
  tab.click("Board 4")
  expect same_orders(tab) == ["The same orders as board 1."]
}

test "a repeat keeps its orders when their board is struck out, and then names none" {
  set_time_limit(120s)
  tab = open_with(board_at(0.6, quick_seed))
  first_orders = ledger_orders(tab)
  pour_again(tab, 1)
  play_until(tab, 0.8, 10)
  tab.click("The archive")
  strike_board(tab, 1)
  tab.reload()
  expect tab.is_visible("Order 11 of 64")
  finish_at(tab, 0.8)
  go_to_report_of(tab, 2)
  expect ledger_orders(tab) == first_orders
  expect same_orders(tab).is_empty() and comparison(tab).is_empty()
}

test "a repeat with the very same tallies takes the next number, and is read with the first" {
  set_time_limit(120s)
  tab = open_with(board_at(0.6, quick_seed))
  pour_again(tab, 1)
  finish_at(tab, 0.6)
  expect same_orders(tab) == ["The same orders as board 1."]
  tab.click("The archive")
  expect tab.texts(css(".eyebrow")) == ["The joint verdict, from boards 1 and 2"]
  strike_board(tab, 2)
  expect tab.texts(css(".boards tbody td:first-child")) == ["Board 1"]
  tab.click("Back to the table")
  expect tab.is_visible("You judge by coverage.") and same_orders(tab).is_empty()
}
