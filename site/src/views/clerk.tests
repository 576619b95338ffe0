import test_tabs { css, open_tab, wait }
import ../playing { heading, open_with, pour_grains }
import ../rules/board { Board }

with test_tabs

test "the tally is announced once the grains have marched" {
  tab = open_with(Board(1))
  pour_grains(tab, 30)
  tab.press("enter")
  expect heading(tab) == "Rows of ten, if you please!"
  wait(2s)
  expect heading(tab) == "You poured 30. That’s 170 too few."
  expect tab.texts(css(".speech p")) == ["−85%. I shall record it as a famine."]
}

test "with reduced motion, the tally comes at once" {
  tab = open_with(Board(1))
  tab.set_reduced_motion(true)
  pour_grains(tab, 3)
  tab.press("enter")
  expect heading(tab) == "You poured 3. That’s 197 too few."
}

test "handing in ends a pour, and no rice can be added afterward" {
  tab = open_tab("/")
  tab.key_down("space")
  tab.press("enter")
  for _ in 0..3 { tab.click(css("canvas")) }

  wait(3s)
  expect heading(tab) == "You poured 1. That’s 199 too few."
}
