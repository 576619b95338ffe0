import test_tabs { css, wait }
import ./playing { open_with, store_board }
import ./rules/board { Board }

with test_tabs

test "a key that was down when the rice was stopped doesn't take over as another is let go" {
  tab = open_with(Board(1))
  tab.set_reduced_motion(true)
  tab.key_down("space")
  match each(0..3) {
    0 => for _ in 0..2 { tab.press("enter") }
    1 => store_board(tab, Board(2))
    else => for button in ["How it works", "To the rice"] { tab.click(button) }
  }

  tab.key_down("backspace")
  expect tab.name_of(css(".held")) == "Take back"
  tab.key_up("backspace")
  wait(100ms)
  expect tab.count(css(".held")) == 0
}
