import json
import test_tabs { BrowserTab, css, open_tab, role, wait }
import ../playing {
  all_stored, announced_count, comparison, finish, hold_key, open_with, pour_grains, quick_board,
  quick_seed, start_new_board, store_board, stored_entries, strike_board, sweep_warning, tap_key,
}
import ../rules/archive { archive_of }
import ../rules/board { Board }
import ../rules/players { board_at, board_of, board_of_counts, play_at, play_by }

with test_tabs

fn rows(tab: BrowserTab) -> List<Text> { tab.texts(css(".boards tbody tr")) }

fn joint(tab: BrowserTab) -> List<Text> { tab.texts(css(".verdict :is(h2, p)")) }

fn part_played(orders: Int) -> Board { board_of(1, play_at(1.0, 1)[..orders]) }

test "a board that's reloaded during its last march is listed, with its date and figures" {
  set_time_limit(120s)
  tab = open_with(Board(1))
  finish(tab, board_at(0.6, quick_seed))
  tab.reload()
  tab.click("The archive")
  expect rows(tab) == ["Board 1 Mar 1, 2027 You judge by coverage. −40% 0% 0% 16 of 64 Strike out"]
  expect joint(tab)
    == ["There’s no joint verdict.", "A joint verdict needs another board that I can judge."]
}

test "the archive isn't offered until the count of its first board ends" {
  tab = open_with(Board(1))
  finish(tab, quick_board(1))
  expect tab.is_visible("Rows of ten, if you please!") and not tab.is_visible("The archive")
  wait(3s)
  expect tab.is_enabled("The archive")
}

test "the archive can't be opened while a later board's last order is counted" {
  tab = open_with(Board(1), archived: [board_at(0.6, 2)])
  finish(tab, quick_board(1))
  expect tab.is_disabled("The archive")
  wait(3s)
  tab.click("The archive")
  expect rows(tab).size == 2
  tab.click("Back to the table")
  expect tab.is_visible("Hear the verdict")
}

test "a board stays in the archive while a repeat of its orders is counted" {
  tab = open_with(Board(1).repeated(7), archived: [board_at(0.6, 1)])
  tab.press("space")
  tab.press("enter")
  expect tab.is_visible("Rows of ten, if you please!") and tab.is_disabled("The archive")
}

test "boards are listed newest first, each figure in its own column" {
  by_spacing = play_by(2, order => {
    F64(order.asked()) * 1.5.powi(order.look.spread.step) * 0.9.powi(order.look.square.step)
  })

  tab = open_with(Board(9), archived: [board_at(0.8, 1), board_of(2, by_spacing)])
  tab.click("The archive")
  expect tab.texts(css(".boards thead th"))[..7]
    == ["Board", "Date", "Verdict", "Grain size", "Spacing", "The square", "Within a tenth"]

  // Nine tenths of each request is within a tenth of it, but for 32 of 36 and 43 of 48.
  expect rows(tab) == [
    "Board 2 Undated You judge by crowding. 0% +50% −10% 6 of 64 Strike out",
    "Board 1 Undated You judge by number. −20% 0% 0% 16 of 64 Strike out",
  ]
}

test "keys open the archive from the counter and from any report, and lead back to the same place" {
  set_time_limit(120s)
  (orders, button) = each<(Int, Text?)>((0, none), (20, none), (20, "Early reading"), (64, none))
  tab = open_with(part_played(orders), archived: [board_at(0.6, 2)])
  if button is some(name) { tab.click(name) }
  before = tab.screen()
  tab.press_in("The archive", "enter")
  tab.press_in("Board 1", "enter")
  expect tab.texts(css(".verdict h2")) == ["You judge by coverage."]
  tab.press_in("The archive", "enter")
  expect tab.is_focused(role(:heading, "The archive"))
  tab.press_in("Back to the table", "enter")
  expect tab.screen() == before
}

test "an archived board has the report that it had on the table" {
  parts = css(".verdict h2, .explanation, .overview, .effects, .ledger")
  tab = open_with(board_at(0.6, 2))
  on_table = tab.texts(parts)
  store_board(tab, part_played(20))
  tab.click("The archive")
  tab.click("Board 1")
  expect tab.texts(css(".eyebrow")) == ["Board 1 · Undated · The clerk’s verdict, from 64 orders"]
  expect on_table.size == 5 and tab.texts(parts) == on_table
  expect not tab.is_visible("New board")
}

test "looking through the archive moves no rice and stores nothing" {
  set_time_limit(120s)
  tab = open_with(part_played(4), archived: [board_at(0.6, 2), board_at(0.8, 3)])
  before = all_stored(tab)
  pour_grains(tab, 3)
  tab.click("The archive")
  tap_key(tab, "enter", 2)
  hold_key(tab, "space", 500ms)
  tab.click("Board 1")
  hold_key(tab, "backspace", 1s)
  hold_key(tab, "space", 500ms)
  tab.click("Copy the result")
  copy_of_board = tab.copied() else ""
  expect copy_of_board.starts_with("Pour Me Two Hundred: “You judge by coverage.”\n")
  expect copy_of_board.ends_with("\nGrain size −40% · Spacing 0% · The square 0%")
  tab.click("Back to the table")
  expect all_stored(tab) == before
  expect tab.is_visible("Order 5 of 64") and announced_count(tab) == 3
}

test "opening the archive stops a pour, and each screen begins at its top, on a phone too" {
  (width, height) = each((360, 640), (1280, 800))
  tab = open_with(part_played(4), archived: List.filled_by(5, seed => board_at(0.6, seed)))
  tab.resize(width, height)
  tab.key_down("space")
  for button in ["The archive", "Board 1", "Back to the table"] {
    tab.scroll_by(css("main"), 0.0, 100.0)
    tab.tap(button)
    expect tab.bounding_box(css(".masthead")).y == 0.0
  }

  expect tab.is_visible("Hold to pour") and tab.count(css(".held")) == 0
}

// How a board was poured: as by `play_at`, or with 100 grains for every order.
type Pouring = at(F64) | always_100

// Opens the page at the archive's list, which has a board for each of these.
fn open_archive_of(boards: [Pouring]) -> BrowserTab {
  archived = List.filled_by(boards.size, i => match boards[i] {
    :at(times) => board_at(times, i + 1)
    :always_100 => board_of_counts(i + 1, List.filled(64, 100))
  })

  tab = open_with(Board(0), archived: archived)
  tab.click("The archive")
  tab
}

test "the clerk says why there's no joint verdict" {
  (boards, why) = each<(List<Pouring>, Text)>(
    (
      [:always_100, :always_100],
      "A joint verdict needs two boards that I can judge, and I have none.",
    ),
    ([:at(0.8), :always_100], "A joint verdict needs another board that I can judge."),
    ([:at(0.6), :at(0.8), :at(1.25)], "Your eye has just changed, between boards 2 and 3."),
    (
      [:at(0.6), :at(0.8), :at(1.25), :at(0.5)],
      "Your eye seems to have just changed, between boards 3 and 4.",
    ),
  )
  said = joint(open_archive_of(boards))
  expect said[0] == "There’s no joint verdict." and said[1].starts_with(why)
}

test "the joint verdict skips a board that isn't judged, and stops at a change or at five" {
  (more, from) = each((0, "boards 2 and 4"), (2, "boards 2, 4, 5 and 6"), (4, "boards 4 to 8"))
  var boards: List<Pouring> = [:at(0.6), :at(0.8), :always_100, :at(0.8)]
  tab = open_archive_of(boards + List.filled(more, Pouring.at(0.8)))
  expect rows(tab)[more + 1].starts_with("Board 3 Undated I can’t tell what you judge by.")
  expect joint(tab)[..2] == ["The joint verdict, from {from}", "You judge by number."]
  expect tab.texts(css(".finding strong")) == ["−20%", "0%", "0%"]
  expect tab.texts(css(".finding small"))[0] == "95% range: −20% to −20%"
}

test "joint ranges are rough if a board's are" {
  // At 0.5, three pours of 200 shorter grains empty the jar.
  expect open_archive_of([:at(0.5), :at(0.5)]).texts(css(".finding small"))[0]
    == "Rough range: −50% to −50%. It can’t allow for 6 pours that emptied the jar or missed fourfold."
}

fn listed(tab: BrowserTab) -> List<Text> { tab.texts(css(".boards tbody td:first-child")) }

test "a board that's struck out leaves the comparisons and the table alone, and never comes back" {
  set_time_limit(120s)
  tab = open_with(board_at(1.25, 3), archived: [board_at(0.6, 1), board_at(0.8, 2)])
  (before, on_table) = (all_stored(tab), tab.stored(:local, "board"))
  tab.click("The archive")
  tab.click("Strike out board 2")
  expect tab.is_visible("Strike out board 2?")
  tab.click("Cancel")
  expect all_stored(tab) == before and listed(tab) == ["Board 3", "Board 2", "Board 1"]

  strike_board(tab, 2)
  tab.click("Back to the table")
  expect comparison(tab)[..2]
    == ["Compared with board 1", "Grain size fools you the other way now, from −40% to +25%."]

  tab.click("The archive")
  strike_board(tab, 3)
  tab.reload()
  expect tab.texts(css(".finding strong")) == ["+25%", "0%", "0%"] and comparison(tab).is_empty()
  expect tab.stored(:local, "board") == on_table
  expect sweep_warning(tab) == "This one has been struck out of the archive, so it will be lost."
  start_new_board(tab)
  finish(tab, quick_board(4))
  tab.reload()
  tab.click("The archive")
  expect listed(tab) == ["Board 4", "Board 1"]
}

test "striking out the only board leaves a way back, and no archive to open" {
  tab = open_archive_of([:at(0.6)])
  strike_board(tab, 1)
  expect tab.is_visible("The archive is empty.")
  tab.click("Back to the table")
  expect tab.is_visible("Order 1 of 64") and not tab.is_visible("The archive")
}

test "a strike that can't be stored is said to have failed" {
  tab = open_archive_of([:at(0.6)])
  tab.set_storage_full(true)
  strike_board(tab, 1)
  expect tab.is_visible("That couldn’t be stored, so board 1 is still here.")
  expect listed(tab) == ["Board 1"]
}

test "a yes strikes out no other board that has taken the number since" {
  tab = open_archive_of([:at(0.6)])
  tab.click("Strike out board 1")
  tab.store(
    :local,
    "archive",
    json.encode(archive_of([board_at(0.8, 7)])),
    is_heard: each(true, false),
  )
  tab.click("Strike it out")
  expect stored_entries(tab).map(entry => entry.board) == [board_at(0.8, 7)]
}

test "a report gives way to the list when another tab strikes its board out" {
  tab = open_archive_of([:at(0.6), :at(0.8)])
  tab.click("Board 1")
  other = open_tab("/")
  other.click("The archive")
  strike_board(other, 1)
  expect listed(tab) == ["Board 2"]
}

test "random clicks, keys and reloads in the archive break nothing" {
  set_time_limit(120s)
  tab = open_archive_of([:at(0.6), :at(0.8), :always_100, :at(0.8)])
  tab.set_frame_rate(10)
  tab.run_random_steps(40)
  expect tab.is_visible("Pour Me Two Hundred")
}
