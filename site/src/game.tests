import test_tabs { BrowserTab, css, open_blank_tab, open_tab, wait }
import ./playing { announced_count, heading, open_board, saved_board, tap_key }

with test_tabs

fn progress(tab: BrowserTab) -> List<Text> { tab.texts(css(".progress h2, .progress .score")) }

test "a result reaches the chessboard only after the count, and then the next order comes" {
  tab = open_tab("/")
  tap_key(tab, "space", 5)
  tab.press("enter")
  expect tab.count(css(".chessboard .token")) == 0
  wait(2s)
  expect tab.name_of(css(".chessboard .token.short.wide")) == "a1: 5 for 200"
  tab.press("enter")
  expect progress(tab) == ["Order 2 of 64", "0 of 1 within a tenth"]
  expect tab.is_disabled("Hand it in")
}

test "the chessboard fills along the bottom rank first" {
  tab = open_board(1, List.filled(9, 200))

  // The squares are in reading order, so a1 is the 57th, h1 the 64th and a2 the 49th.
  names = [57, 64, 49].map(n => tab.name_of(css(".chessboard > :nth-child({n}) .token")))
  expect names.map(name => name.first_bytes(2)) == ["a1", "h1", "a2"]
  expect tab.count(css(".chessboard > .current:nth-child(50)")) == 1
}

test "Enter pressed twice, or held, neither records twice nor skips the tally" {
  tab = open_board(1, [])
  tab.press("space")
  tap_key(tab, "enter", 2)
  tab.key_down("enter")
  wait(2s)
  tab.key_repeat("enter")
  expect heading(tab).starts_with("You poured 1.")
  expect tab.stored(:local, "board") == saved_board(1, [1])
}

test "a key that's still down from the last order doesn't pour the next" {
  tab = open_tab("/")
  tab.key_down("space")
  _ = announced_count(tab)
  tab.click("Next order")
  tab.key_repeat("space")
  wait(1s)
  expect tab.is_disabled("Hand it in")
}

test "a reload keeps the board, even in the middle of a count" {
  tab = open_tab("/")
  tap_key(tab, "space", 2)
  tab.press("enter")
  tab.reload()
  expect progress(tab) == ["Order 2 of 64", "0 of 1 within a tenth"]
  expect tab.name_of(css(".chessboard .token")) == "a1: 2 for 200"
}

test "two tabs that pour the same order record it once" {
  (first, second) = (open_tab("/"), open_tab("/"))
  tap_key(second, "space", 3)
  tap_key(first, "space", 2)
  _ = announced_count(first)
  expect progress(second) == ["Order 2 of 64", "0 of 1 within a tenth"]
  expect second.is_disabled("Hand it in")
}

test "a tab that missed another's save doesn't overwrite it" {
  tab = open_board(1, [])
  tab.store(:local, "board", saved_board(1, [190]), is_heard: false)
  tab.press("space")
  _ = announced_count(tab)
  expect tab.is_visible("Another tab has moved the board on, so this pour isn’t recorded.")
  expect tab.stored(:local, "board") == saved_board(1, [190])
  tab.click("Next order")
  expect progress(tab) == ["Order 2 of 64", "1 of 1 within a tenth"]
}

test "a damaged save gives a fresh board" {
  tab = open_blank_tab()
  tab.store(
    :local,
    "board",
    each("nonsense", saved_board(1, [0]), saved_board(1, List.filled(65, 9))),
  )
  tab.visit("/")
  expect progress(tab) == ["Order 1 of 64"]
}

test "the game goes on when nothing can be saved" {
  tab = open_tab("/")
  tab.set_storage_full(true)
  for _ in 0..2 {
    tab.press("space")
    _ = announced_count(tab)
    tab.press("enter")
  }

  expect progress(tab) == ["Order 3 of 64", "0 of 2 within a tenth"]
}
