import test_tabs { css, open_tab }
import ./playing { announced_count, heading, hold_key, open_with, stored_board, tap_key }
import ./rules/board { Board }
import ./rules/players { board_of_counts }

with test_tabs

test "a pace that was learned by running empty doesn't come back with a reload, or in another tab" {
  set_time_limit(120s)
  (is_jar, is_reloaded) = (each(true, false), each(true, false))

  // This order's first pace is as fast as any. At that, 18 taps pour 28 grains.
  (other, tab) = (open_with(board_of_counts(2, List.filled(8, 100))), open_tab("/"))
  other.set_reduced_motion(true)
  tab.resize(320, 400)
  tab.set_frame_rate(10)
  if is_jar {
    hold_key(tab, "space", 14s)
  } else {
    tab.press("space")
    tab.press("backspace")
  }

  expect stored_board(tab) == board_of_counts(2, List.filled(8, 100))
  if is_reloaded { other.reload() }
  tap_key(other, "space", 18)
  expect tab.is_enabled("Hand it in") == is_jar
  expect announced_count(other) < 28
}

test "an order that hasn't run empty has the same pace after a reload, even if the last one did" {
  tab = open_with(board_of_counts(2, List.filled(7, 100)))
  tab.set_reduced_motion(true)
  for key in ["space", "backspace", "space", "space", "enter", "enter", "backspace"] {
    tab.press(key)
  }

  tab.reload()

  // Taps of 1.582 move 28 grains in 18.
  tap_key(tab, "space", 18)
  expect announced_count(tab) == 28
}

test "an order can be run empty and poured while nothing can be saved" {
  tab = open_with(Board(1))
  tab.set_storage_full(true)
  tab.press("space")
  tab.press("backspace")
  expect tab.is_disabled("Hand it in") and tab.count(css(".toast")) == 0
  tab.press("space")
  expect announced_count(tab) == 1
}

test "each time that another tab runs this order empty it's started again, unless it's handed in" {
  tab = open_with(Board(1))
  tab.set_reduced_motion(true)
  for (position, is_started_again) in [(5, false), (0, true), (6, false), (0, true)] {
    tab.press("space")
    tab.store(:local, "emptied", "\"1/1/{position}\"")
    expect tab.is_disabled("Hand it in") == is_started_again
  }

  tab.store(:local, "emptied", none)
  tab.press("space")
  tab.press("enter")
  tab.store(:local, "emptied", `"1/1/0"`)
  expect heading(tab).starts_with("You poured 1.")
}
