import test_tabs { BrowserTab, css, wait }
import ../playing { announced_count, open_with, open_with_text }
import ../rules/board { Board }

with test_tabs

// The first words of each notice, newest first.
fn notices(tab: BrowserTab) -> List<Text> {
  wait(1s)
  tab.texts(css(".toast")).map(text => Text(text.cut_text(" couldn’t").0))
}

test "both notices go as rice moves, and only a board's comes back if the order is started again" {
  tab = open_with_text("garbage", archive: "garbage")
  expect notices(tab) == ["The archive", "Your saved board"]
  tab.press("space")
  expect notices(tab).is_empty()

  // This leaves a note that names the order, which another tab then writes afresh.
  tab.press("backspace")
  note = tab.stored(:local, "emptied")
  wait(1s)
  tab.store(:local, "emptied", none)
  tab.store(:local, "emptied", note)
  expect notices(tab) == ["Your saved board"]
}

test "an archive that's lost during a pour is announced at the next order" {
  tab = open_with(Board(1))
  tab.press("space")
  wait(1s)
  tab.store(:local, "archive", "garbage")
  tab.press("space")
  expect notices(tab).is_empty()
  _ = announced_count(tab)
  tab.press("enter")
  expect notices(tab) == ["The archive"]
}
