// What players already have in their browsers. These texts are written by hand, so that they don't
// change with the code.
import test_tabs { css }
import ./playing { open_with_text, strike_board, tap_key }

with test_tabs

test "a board, a repeat and the note of an emptied order are saved in the form that they had" {
  (seeds, note) = each((`"seed":2`, "2/2/1"), (`"seed":2,"repeat_seed":7`, "2/7/1"))
  tab = open_with_text("\{{seeds},\"poured\":[190]}")
  tab.set_reduced_motion(true)
  expect tab.is_visible("Order 2 of 64")
  for key in ["space", "backspace", "space"] { tab.press(key) }

  tap_key(tab, "enter", 2)
  expect tab.stored(:local, "board") == "\{{seeds},\"poured\":[190,1]}"
  expect tab.stored(:local, "emptied") == "\"{note}\""
}

test "an archive opens, and is saved, in the form that it had" {
  poured = `"poured":[` + "100,".repeat(63) + "100]"
  first = `{"number":1,"board":{"seed":2,` + poured + `},"date":"2026-12-28","is_struck":false}`
  second = `{"number":2,"board":{"seed":2,"repeat_seed":7,` + poured + `},"is_struck":`
  tab = open_with_text(`{"seed":3,"poured":[]}`, archive: "\{\"entries\":[{first},{second}false}]}")
  tab.click("The archive")
  expect tab.texts(css(".boards tbody td:nth-child(-n+2)"))
    == ["Board 2", "Undated", "Board 1", "Dec 28, 2026"]
  strike_board(tab, 2)
  expect tab.stored(:local, "archive") == "\{\"entries\":[{first},{second}true}]}"
}

test "a finished board enters an archive that's saved with no entries" {
  finished = `{"seed":2,"poured":[` + "100,".repeat(63) + "100]}"
  tab = open_with_text(finished, archive: `{"entries":[]}`)
  expect tab.stored(:local, "archive")
    == `{"entries":[{"number":1,"board":` + finished + `,"is_struck":false}]}`
  expect tab.count(css(".toast")) == 0
}
