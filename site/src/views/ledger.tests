import test_tabs { BrowserTab, css, role, wait }
import ../playing { is_rice_in_view, open_with, tap_key }
import ../rules/players { Player, board_of, board_of_counts }

with test_tabs

fn first_row(tab: BrowserTab) -> List<Text> { tab.texts(css(".ledger tbody td"))[..6].list() }

test "the ledger lists each order, and sorts by the miss" {
  var tallies = Player {}.play(1)
  tallies[0].poured = 230
  tallies[9].poured = 1
  tab = open_with(board_of(1, tallies))
  expect first_row(tab)
    == ["a1", "25 × 8", "longer grains, a tighter scatter, a larger square", "200", "230", "+15%"]
  tab.click(role(:button, "Miss"))
  expect first_row(tab)[0] == "b2"
}

test "the keyboard can look up an order before there's a reading" {
  tab = open_with(board_of_counts(1, [190]))
  expect tab.attribute(css(".chessboard .token"), "title") == "a1: 190 for 200"
  tab.press_in("The ledger", "enter")
  expect first_row(tab)[3..] == ["200", "190", "−5%"]
}

test "whatever a mouse learns by resting on something, the keyboard can read in the ledger" {
  set_time_limit(120s)
  tab = open_with(board_of(1, Player { wobble: 0.3 }.play(2)[..each(3, 21, 63)]))
  tips = List
    .filled_by(64, n => ".chessboard > :nth-child({n + 1}) [title]")
    .filter(selector => tab.count(css(selector)) == 1)
    .map(selector => tab.attribute(css(selector), "title") else "")
  expect tips.size == tab.count(css("[title]"))

  tab.press_in("The ledger", "enter")
  rows = tab.texts(css(".ledger tbody td")).chunks(6).map(row => "{row[0]}: {row[4]} for {row[3]}")
  expect rows.sorted() == tips.sorted()
}

test "the ledger leaves a pour as it was, and doesn't tell a tally before it's counted" {
  tab = open_with(board_of_counts(1, [190]))
  tab.key_down("space")
  tab.click("The ledger")
  expect tab.count(css(".held")) == 0
  tab.key_up("space")
  tap_key(tab, "backspace", 3)
  tab.click("To the rice")
  tab.click("Hand it in")
  tab.click("The ledger")
  expect tab.count(css(".ledger tbody tr")) == 1
  wait(2s)
  expect tab.count(css(".ledger tbody tr")) == 2
}

test "a report's ledger has room for every order, on a phone too" {
  tab = open_with(board_of(1, Player {}.play(1)))
  tab.resize(each(360, 1280), 640)
  (ledger, rows) = (tab.bounding_box(css(".ledger")), tab.bounding_boxes(css(".ledger tbody tr")))
  expect tab.is_visible("All 64 orders") and rows.size == 64
  expect rows[63].y + rows[63].height <= ledger.y + ledger.height + 1.0
}

test "the ledger at the counter says how many orders it holds, and that it scrolls" {
  tab = open_with(board_of(1, Player {}.play(1)[..40]))
  tab.click("The ledger")
  expect tab.is_visible("40 orders in all. Scroll for any that don’t fit.")
}

test "“To the rice” shows both squares and the clerk's words, by key or by pointer" {
  set_time_limit(120s)
  (width, height) = each((992, 700), (768, 1024), (360, 640), (844, 390))
  tab = open_with(board_of_counts(1, List.filled(20, 100)))
  tab.resize(width, height)
  is_by_key = each(true, false)
  if is_by_key { tab.press_in("The ledger", "enter") } else { tab.click("The ledger") }
  expect not is_rice_in_view(tab, height)
  if is_by_key { tab.press_in("To the rice", "enter") } else { tab.click("To the rice") }
  expect is_rice_in_view(tab, height) and tab.is_disabled("Hand it in")
}
