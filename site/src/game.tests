import random
import test_tabs { BrowserTab, css, open_tab, wait }
import ./playing {
  announced_count, heading, open_with, open_with_text, pour_grains, store_board, stored_board,
  tap_key,
}
import ./rules/players { board_of_counts }

with test_tabs

fn progress(tab: BrowserTab) -> List<Text> { tab.texts(css(".progress h2, .progress .score")) }

test "a result reaches the chessboard only after the count, and then the next order comes" {
  tab = open_with(Board(1))
  pour_grains(tab, 5)
  tab.press("enter")
  expect tab.count(css(".chessboard .token")) == 0
  wait(2s)
  expect tab.name_of(css(".chessboard .token.short.wide")) == "a1: 5 for 200"
  tab.press("enter")
  expect progress(tab) == ["Order 2 of 64", "0 of 1 within a tenth"]
  expect tab.is_disabled("Hand it in")
}

test "the chessboard fills along the bottom rank first" {
  tab = open_with(board_of_counts(1, List.filled(9, 200)))

  // The squares are in reading order, so a1 is the 57th, h1 the 64th and a2 the 49th.
  names = [57, 64, 49].map(n => tab.name_of(css(".chessboard > :nth-child({n}) .token")))
  expect names.map(name => name.first_bytes(2)) == ["a1", "h1", "a2"]
  expect tab.count(css(".chessboard > .current:nth-child(50)")) == 1
}

test "Enter pressed twice, or held, neither records twice nor skips the tally" {
  tab = open_with(Board(1))
  tab.press("space")
  tap_key(tab, "enter", 2)
  tab.key_down("enter")
  wait(2s)
  tab.key_repeat("enter")
  expect heading(tab).starts_with("You poured 1.")
  expect stored_board(tab) == board_of_counts(1, [1])
}

test "a key that's still down from the last order doesn't pour the next" {
  tab = open_tab("/")
  tab.key_down("space")
  _ = announced_count(tab)
  tab.click("Next order")
  tab.key_repeat("space")
  wait(1s)
  expect tab.is_disabled("Hand it in")
}

test "a reload keeps the board, even in the middle of a count" {
  tab = open_tab("/")
  tab.press("space")
  tab.press("enter")
  tab.reload()
  expect progress(tab) == ["Order 2 of 64", "0 of 1 within a tenth"]
  expect tab.name_of(css(".chessboard .token")) == "a1: 1 for 200"
}

test "two tabs that pour the same order record it once" {
  (first, second) = (open_tab("/"), open_tab("/"))
  tap_key(second, "space", 3)
  tap_key(first, "space", 2)
  _ = announced_count(first)
  expect progress(second) == ["Order 2 of 64", "0 of 1 within a tenth"]
  expect second.is_disabled("Hand it in")
}

test "a tab that missed another's save doesn't overwrite it" {
  tab = open_with(Board(1))
  store_board(tab, board_of_counts(1, [190]), is_heard: false)
  tab.press("space")
  _ = announced_count(tab)
  expect tab.is_visible("Another tab has moved the board on, so this pour isn’t recorded.")
  expect stored_board(tab) == board_of_counts(1, [190])
  tab.click("Next order")
  expect progress(tab) == ["Order 2 of 64", "1 of 1 within a tenth"]
}

// No board can have 65 tallies, so this is written by hand.
fn overfull_save() -> Text { `{"seed":1,"poured":[` + "9,".repeat(64) + "9]}" }

test "a damaged save gives a fresh board" {
  tab = open_with_text(each<Text>("nonsense", `{"seed":1,"poured":[0]}`, overfull_save()))
  expect progress(tab) == ["Order 1 of 64"]
}

const lost_board = "Your saved board couldn’t be read, so this is a new one."

test "a save that can't be read is announced, until an order is handed in on the new board" {
  tab = open_with_text("garbage")
  expect tab.is_visible("Order 1 of 64") and tab.is_visible(lost_board)
  tab.press("space")
  tab.press("enter")
  tab.reload()
  expect tab.is_visible("Order 2 of 64") and not tab.is_visible(lost_board)
  expect tab.stored(:local, "board.unread") == "garbage"
}

test "whatever is saved, the page shows that board or says that it couldn't be read" {
  set_time_limit(120s)
  (save, order) = each<(Text, Int?)>(
    (`{"seed":1,"poured":[]}`, 1),
    (`{"seed":1,"poured":[190,40]}`, 3),
    (`{"seed":1,"poured":[`, none),
    (`{"seed":1,"poured":[190,401]}`, none),
    (overfull_save(), none),
    (`{"poured":[190]}`, none),
    ("null", none),
    ("", none),
  )

  // A board that's in play outlasts a save that it can't read, so there's nothing to announce yet.
  tab = open_with(board_of_counts(2, [70]))
  tab.store(:local, "board", save)
  expect tab.is_visible("Order {order else 2} of 64") and not tab.is_visible(lost_board)
  tab.reload()
  expect tab.is_visible("Order {order else 1} of 64")
  expect tab.is_visible(lost_board) == (order is none)
  expect tab.stored(:local, "board") == save
}

test "a lost board's notice waits for the player, and then covers no rice, even in full storage" {
  tab = open_with_text("garbage")
  tab.set_storage_full(each(false, true))
  wait(1m)
  expect tab.is_visible(lost_board)
  tab.press("space")
  wait(1s)
  expect not tab.is_visible(lost_board)
  _ = announced_count(tab)
  tab.press("enter")
  expect tab.is_visible("Order 2 of 64") and not tab.is_visible(lost_board)
}

test "a first visit says nothing of a save" {
  tab = open_tab("/")
  expect tab.is_visible("Order 1 of 64") and not tab.is_visible(lost_board)
}

test "the game goes on when nothing can be saved" {
  tab = open_tab("/")
  tab.set_storage_full(true)
  for _ in 0..2 {
    tab.press("space")
    _ = announced_count(tab)
    tab.press("enter")
  }

  expect progress(tab) == ["Order 3 of 64", "0 of 2 within a tenth"]
}

test "no key, reload or refusal sweeps a board away" {
  tab = open_with(board_of_counts(1, [190, 40]))
  tab.press("space")
  tab.click("New board")
  expect tab.is_visible("Sweep the board")
  match each(0..4) {
    0 => tab.click("Cancel")
    1 => tab.press("enter")
    2 => tab.press("space")
    else => tab.reload()
  }

  expect not tab.is_visible("Sweep the board")
  expect stored_board(tab) == board_of_counts(1, [190, 40])
  expect heading(tab).starts_with("Here lie")
}

test "a tab that missed a sweep doesn't bring the old board back, or add to the new one" {
  tab = open_with(board_of_counts(1, [190]))
  store_board(tab, board_of_counts(2, [70]), is_heard: false)
  tab.press("space")
  _ = announced_count(tab)
  expect stored_board(tab) == board_of_counts(2, [70])
}

test "a yes to sweeping an old board doesn't sweep the one that another tab has played since" {
  tab = open_with(board_of_counts(1, [190, 40]))
  tab.click("New board")
  store_board(tab, board_of_counts(2, List.filled(40, 100)))
  tab.click("Sweep the board")
  expect stored_board(tab) == board_of_counts(2, List.filled(40, 100))
  expect tab.is_visible("Another tab has moved the board on, so it hasn’t been swept.")
}

test "a sweep takes no tally that the tab hadn't shown when it asked" {
  set_time_limit(120s)
  newer =
    each(board_of_counts(1, [190, 40, 70]), board_of_counts(2, [190, 40]), board_of_counts(2, [70]))
  (is_before_asking, is_heard) = (each(true, false), each(true, false))
  tab = open_with(board_of_counts(1, [190, 40]))
  if not is_before_asking { tab.click("New board") }
  store_board(tab, newer, is_heard: is_heard)
  if is_before_asking { tab.click("New board") }
  tab.click("Sweep the board")

  left = stored_board(tab)
  if is_before_asking and is_heard {
    expect left.poured.is_empty() and left.seed != newer.seed
  } else {
    expect left == newer
  }

  expect tab.is_visible("Order {left.poured.size + 1} of 64")
}

type Deed = pour_one | pour_two | reload | mute | refuse_a_sweep | sweep

test "whatever two tabs do, the save has each tally since the last sweep, in order" {
  set_time_limit(120s)
  tabs = [open_with(board_of_counts(1, [190])), open_tab("/")]
  for tab in tabs { tab.set_reduced_motion(true) }

  var saved_seed = 1, counts: List<Int> = [190]
  var rng = random.new(each(0..3))
  for _ in 0..16 {
    (tab, deed) = (tabs[rng.below(2)], Deed.all[rng.below(Deed.all.size)])
    match deed {
      :pour_one | :pour_two => {
        grains = if deed == :pour_one { 1 } else { 2 }
        pour_grains(tab, grains)
        tap_key(tab, "enter", 2)
        counts.push(grains)
      }
      :reload => tab.reload()
      :mute => tab.click(css(".masthead button:first-of-type"))
      :refuse_a_sweep | :sweep if counts.is_empty() => expect not tab.is_visible("New board")
      :refuse_a_sweep => {
        tab.click("New board")
        tab.click("Cancel")
      }
      :sweep => {
        tab.click("New board")
        tab.click("Sweep the board")
        saved_seed = stored_board(tab).seed
        expect saved_seed != 1
        counts.clear()
      }
    }

    expect stored_board(tab) == board_of_counts(saved_seed, counts)
    expect tabs.all(other => other.is_visible("Order {counts.size + 1} of 64"))
  }
}
