import test_tabs { BrowserTab, css }
import ../playing { open_played }
import ../rules/players { Player, play_by }

with test_tabs

fn number(tab: BrowserTab, selector: Str, name: Str) -> F64 {
  (tab.attribute(css(selector), name) else "").to_float() else panic("{selector} has no {name}")
}

test "a one-minded player is drawn on their judge's mark" {
  (player, mark) = each(
    (Player {}, ".number circle"),
    (Player { coverage: 1.0 }, ".coverage circle"),
    (Player { crowding: 1.0 }, ".crowding circle"),
  )
  tab = open_played(player.play(1))
  for axis in ["cx", "cy"] {
    expect (number(tab, ".you", axis) - number(tab, mark, axis)).abs() < 1.0
  }
}

test "the box round the player is the margin of error" {
  var tallies = Player {}.play(1)
  tallies[0].poured = 400
  tab = open_played(tallies)

  // Each effect is 0.0208 ± 0.0358, at 130 to a doubling.
  expect number(tab, ".margin", "width").is_near(9.32, 0.01)
  expect (number(tab, ".margin", "x") + 7.37).abs() < 0.05
  expect (number(tab, ".margin", "y") + 1.95).abs() < 0.05
}

test "only the grain plot slopes for someone who matches coverage" {
  tab = open_played(play_by(1, order => F64(order.asked()) / F64(order.look.grain.step).exp2()))
  ends = [1, 2, 3]
    .map(n => ".finding:nth-child({n}) .fit")
    .map(line => (number(tab, line, "y1").round(), number(tab, line, "y2").round()))
  expect ends == [(-72.0, 72.0), (0.0, 0.0), (0.0, 0.0)]

  // The first order has longer grains, so it's in the right column, at half.
  first = ".finding:first-child circle:first-of-type"
  expect number(tab, first, "cx") > 220.0 and number(tab, first, "cy") == 72.0
  expect tab.count(css(".finding:first-child circle")) == 64
}

test "someone who hands in one grain every time isn't drawn on the mark for number" {
  tab = open_played(play_by(1, _ => 1.0))
  expect tab.texts(css(".verdict h2")) == ["I can’t tell what you judge by."]
  expect tab.count(css(".map .you")) == 0
}
