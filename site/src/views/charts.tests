import test_tabs { BoundingBox, BrowserTab, css }
import ../playing { open_with, store_board, strike_board }
import ../rules/board { Board }
import ../rules/players { Player, board_at, board_of, play_by, play_by_stopwatch }

with test_tabs

fn number(tab: BrowserTab, selector: Str, name: Str) -> F64 {
  (tab.attribute(css(selector), name) else "").to_float() else panic("{selector} has no {name}")
}

test "a one-minded player is drawn on their judge's mark" {
  (player, mark) = each(
    (Player {}, ".number circle"),
    (Player { coverage: 1.0 }, ".coverage circle"),
    (Player { crowding: 1.0 }, ".crowding circle"),
  )
  tab = open_with(board_of(1, player.play(1)))
  for axis in ["cx", "cy"] {
    expect (number(tab, ".you", axis) - number(tab, mark, axis)).abs() < 1.0
  }
}

test "the box round the player is the margin of error" {
  var tallies = Player {}.play(1)
  tallies[0].poured = 400
  tab = open_with(board_of(1, tallies))

  // Each effect is 0.0208 ± 0.0358, at 130 to a doubling.
  expect number(tab, ".margin", "width").is_near(9.32, 0.01)
  expect (number(tab, ".margin", "x") + 7.37).abs() < 0.05
  expect (number(tab, ".margin", "y") + 1.95).abs() < 0.05
}

test "only the grain plot slopes for someone who matches coverage" {
  tab = open_with(
    board_of(1, play_by(1, order => F64(order.asked()) / F64(order.look.grain.step).exp2()))
  )
  ends = [1, 2, 3]
    .map(n => ".finding:nth-child({n}) .fit")
    .map(line => (number(tab, line, "y1").round(), number(tab, line, "y2").round()))
  expect ends == [(-72.0, 72.0), (0.0, 0.0), (0.0, 0.0)]

  // The first order has longer grains, so it's in the right column, at half.
  first = ".finding:first-child circle:first-of-type"
  expect number(tab, first, "cx") > 220.0 and number(tab, first, "cy") == 72.0
  expect tab.count(css(".finding:first-child circle")) == 64
}

test "someone who hands in one grain every time isn't drawn on the mark for number" {
  tab = open_with(board_of(1, play_by(1, _ => 1.0)))
  expect tab.texts(css(".verdict h2")) == ["I can’t tell what you judge by."]
  expect tab.count(css(".map .you")) == 0
  expect tab.texts(css(".ways small"))
    == ["Each judge would call the two heaps equal. The clerk can’t place you among them."]
}

// The judge whose mark is nearest to the player's, if the map has one for them.
fn judge_on_map(tab: BrowserTab) -> Judge? {
  if tab.count(css(".map :is(.you, .your-name, .margin)")) == 0 { return none }
  (x, y) = (number(tab, ".you", "cx"), number(tab, ".you", "cy"))
  Judge.all.filter(judge => not judge.goes_by_square()).min_by(judge => {
    mark = ".{judge.name} circle"
    (number(tab, mark, "cx") - x).hypot(number(tab, mark, "cy") - y).to_int_clamped()
  })
}

test "the map puts a player by the judge that the clerk names, and nowhere if he names none" {
  set_time_limit(120s)
  tallies = match each(0..9) {
    0 => Player { wobble: 0.25 }.play(1)
    1 => Player { coverage: 0.7, crowding: 0.3, wobble: 0.25 }.play(1)
    2 => Player { coverage: -0.7, wobble: 0.25 }.play(1)
    3 => Player { crowding: 0.6, wobble: 0.35 }.play(1)
    4 => Player { crowding: -0.8, wobble: 0.25 }.play(1)
    5 => Player { wobble: 0.7 }.play(1)
    6 => play_by(1, _ => 100.0)
    7 => play_by(1, _ => 400.0)
    else => play_by_stopwatch(1, _ => 3.0)
  }

  tab = open_with(board_of(1, tallies))
  headline = tab.texts(css(".verdict h2")).join("")
  expect judge_on_map(tab) == Judge.all.first_where(judge => headline.ends_with("by {judge.name}."))
}

// Whether a box on the map is wholly within the borders that are drawn round a judge.
fn is_in_region(box: BoundingBox, judge: Judge) -> Bool {
  [box.x, box.x + box.width].all(x => [box.y, box.y + box.height].all(y => match judge {
    :coverage => x >= max(65.0, y.abs())
    :fineness => -x >= max(65.0, y.abs())
    :crowding => -y >= max(65.0, x.abs())
    :breadth => y >= max(65.0, x.abs())
    else => max(x.abs(), y.abs()) <= 65.0
  }))
}

test "a name is in its region and clear of the mark, wherever that lands and however wide its margin" {
  // 0.34 is the widest margin of a reading that has a mark.
  margin = each(0.0, 0.1, 0.34)
  for across in -40..=40 {
    for up in -40..=40 {
      mark = area_of_mark(
        Effect { size: F64(across) / 25.0, margin },
        Effect { size: F64(up) / 25.0, margin },
      )
      for judge in Judge.all.filter(it => not it.goes_by_square()) {
        Layout { x, y, .. } = layout_of(judge, mark)
        expect (x - mark.x).abs() >= 80.0 or mark.bottom < y - 18.0 or mark.top > y + 20.0
        expect is_in_region(
          BoundingBox { x: x - 62.0, y: y - 16.0, width: 124.0, height: 36.0 },
          judge,
        )
      }
    }
  }
}

// Takes a box on the screen to the map's own units, by the square in its middle.
fn on_map(box: BoundingBox, home: BoundingBox) -> BoundingBox {
  scale = 130.0 / home.width
  BoundingBox {
    x: (box.x - home.x) * scale - 65.0,
    y: (box.y - home.y) * scale - 65.0,
    width: box.width * scale,
    height: box.height * scale,
  }
}

fn expect_readable_names(tab: BrowserTab) {
  home = tab.bounding_box(css(".map .home"))
  others = tab.bounding_boxes(css(".map :is(.you, .your-name, .heap rect)"))
  words = tab.bounding_boxes(css(".map :is(.name, .motto)"))
  expect others.size == 12 and words.size == 10
  for i, box in words {
    expect is_in_region(on_map(box, home), Judge.all[i / 2])
    expect not others.any(other => other.overlaps(box))
    expect not words[i / 2 * 2 + 2..].any(other => other.overlaps(box))
  }
}

test "at grain −13% and spacing −18%, Number is in the middle region, and You doesn't cover it" {
  tab = open_with(board_of(1, Player { coverage: 0.2, crowding: -0.286 }.play(1)))
  tab.resize(each(360, 1280), 800)
  expect tab.texts(css(".finding strong")) == ["−13%", "−18%", "0%"]
  expect_readable_names(tab)
}

test "a wide margin doesn't carry You onto a name that has moved" {
  tab = open_with(board_of(1, Player { crowding: -0.5, wobble: 0.58 }.play(1)[..16]))
  tab.click("Early reading")
  expect number(tab, ".you", "cy") > 19.0 and number(tab, ".margin", "y") < -10.0
  expect_readable_names(tab)
}

test "as they're drawn, no name or motto leaves its region, or meets the mark, a name or a heap" {
  set_time_limit(120s)
  tab = open_with(board_of(1, Player {}.play(1)))
  tab.resize(each(360, 1280), 800)

  // The first is grain −13% and spacing −18%, and the others land on or beside each name.
  places = [
    (0.2, -0.286), (0.0, -0.45), (1.0, -0.35), (-1.0, -0.4), (0.5, -0.4), (0.1, -1.3), (-0.1, 1.4),
  ]
  for (coverage, crowding) in places {
    player = Player { coverage, crowding, wobble: 0.1, bias: -0.3 }
    store_board(tab, board_of(1, player.play(1)))
    expect_readable_names(tab)
  }
}

test "the archive's chart follows each figure and its range, and its line skips an unjudged board" {
  var one_miss = Player {}.play(1)
  one_miss[0].poured = 100
  boards = [
    board_at(0.6, 2),
    board_of(3, play_by(3, _ => 100.0)),
    board_at(1.3, 4),
    board_of(1, one_miss),
  ]
  tab = open_with(Board(5), archived: boards)
  tab.click("The archive")
  grain = ".trends figure:first-child"
  expect tab.texts(css("{grain} text")) == ["−50%", "0%", "+50%", "1", "2", "3", "4"]

  // The scale's 1.585 doublings are 180 high, and −40% and +30% are −0.737 and 0.379 doublings.
  dots = [1, 2, 3, 4].map(n => "{grain} g:nth-of-type({n}) circle")
  expect dots.map(dot => number(tab, dot, "cy").round()) == [84.0, 0.0, -43.0, 2.0]
  expect dots.map(dot => number(tab, dot, "cx")) == [85.5, 144.5, 203.5, 262.5]
  course = tab.attribute(css("{grain} .course"), "points") else ""
  expect course.words().list().map(corner => Text(corner.cut(',').0)) == ["85.5", "203.5", "262.5"]
  expect tab.count(css("{grain} .unjudged")) == 1
    and tab.count(css("{grain} g:nth-of-type(2).unjudged")) == 1

  // The one miss makes each effect 0.0208 ± 0.0358, upward for spacing alone.
  bars = [1, 2, 3].map(n => ".trends figure:nth-child({n}) g:nth-of-type(4) line")
  expect bars.map(bar => ["y1", "y2"].map(end => number(tab, bar, end).to_fixed(1)).join(" "))
    == ["-1.7 6.4", "-6.4 1.7", "-1.7 6.4"]
}

test "of 13 boards, each chart numbers every third, counting back from the newest" {
  set_time_limit(120s)
  tab = open_with(Board(0), archived: List.filled_by(14, i => board_at(1.0, i + 1)))
  tab.click("The archive")
  strike_board(tab, 9)
  for n in 1..=3 {
    expect tab.texts(css(".trends figure:nth-child({n}) .board-number"))
      == ["1", "4", "7", "11", "14"]
  }

  expect tab.texts(css(".eyebrow")) == ["The joint verdict, from boards 10 to 14"]
}
