import test_tabs { css, open_tab, wait }
import ./playing { open_with }
import ./rules/players { board_of_counts }

with test_tabs

test "the clerk opens by asking for two hundred" {
  tab = open_tab("/")
  expect tab.texts(css(".speech h2"))
    == ["Here lie 25. Eight times that, please: pour me two hundred."]
  expect tab.texts(css(".speech p"))
    == ["Mind, you have longer grains, a tighter scatter and a larger square."]
}

test "the README's first order goes as it says" {
  tab = open_tab("/")
  tab.press("space")
  tab.press("enter")
  wait(3s)
  expect tab.texts(css(".speech h2")) == ["You poured 1. That’s 199 too few."]
  tab.press("enter")
  expect tab.is_visible("Order 2 of 64")
}

test "random clicks, keys and reloads break nothing" {
  set_time_limit(120s)
  tab = open_with(board_of_counts(1, List.filled(each(0, 15, 63), 100)))
  tab.set_frame_rate(10)
  tab.run_random_steps(40)
  expect tab.is_visible("Pour Me Two Hundred")
}
