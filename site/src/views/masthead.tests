import test_tabs { css, open_tab, role, wait }
import ../playing { is_rice_in_view, open_with, pour_grains, tap_key }
import ../rules/board { Board }
import ../rules/players { board_of_counts }

with test_tabs

test "opening the help stops a pour, and the game goes on afterward" {
  tab = open_tab("/")
  tab.key_down("space")
  tab.click("How it works")
  expect tab.is_visible(role(:dialog)) and tab.count(css(".held")) == 0
  tab.key_up("space")
  tap_key(tab, "backspace", 3)
  tab.click("To the rice")
  expect tab.is_enabled("Hand it in")
}

test "Space pours and Enter hands in, even just after the sound button was used" {
  tab = open_with(Board(1))
  tab.click("Turn sound off")
  pour_grains(tab, 3)
  tab.press("enter")
  wait(2s)
  expect tab.texts(css(".speech h2")) == ["You poured 3. That’s 197 too few."]
  tab.reload()
  expect tab.is_visible("Turn sound on")
}

test "the help's “To the rice” shows the rice too" {
  tab = open_with(board_of_counts(1, List.filled(20, 100)))
  tab.resize(360, 640)
  tab.focus("How it works")
  tab.scroll_by(css("canvas"), 0.0, 2000.0)
  tab.press("enter")
  expect not is_rice_in_view(tab, 640)
  tab.click("To the rice")
  expect is_rice_in_view(tab, 640)
}
