// These read the canvas back, pixel by pixel.
import test_tabs { BrowserTab, TestColor, css, wait }
import ../paint/stage { Square }
import ../playing { announced_count, hold_key, open_with, pour_grains, tap_keys }
import ../rules/board { Board, BoardId, Turn }
import ../rules/grain { Grain }
import ../rules/players { board_of_counts }
import ../rules/round { Round, tap_to }
import ../rules/rows { Rows }

with test_tabs

type Paint = rice | surplus | outline | wood

fn stage_of(tab: BrowserTab, round: Round) -> Stage {
  box = tab.bounding_box(css("canvas"))
  Stage.fit(box.width, box.height, round.order.look)
}

fn paint_at(tab: BrowserTab, square: Square, grain: Grain) -> Paint {
  point = square.point_of(grain.center)
  color: TestColor = tab.color_at(css("canvas"), point.x, point.y)
  if color.r < 200 {
    return if color.b > 120 { :outline } else { :wood }
  }

  if color.b > 170 { :rice } else { :surplus }
}

fn times(count: Int, paint: Paint) -> List<Paint> { List.filled(count, paint) }

// The first round of board 1, with some grains poured. The page's land in the same places.
fn holding(count: Int) -> Round {
  var round = Turn { board: BoardId { seed: 1 }, position: 0 }.round()
  _ = tap_to(edit round, count)
  round
}

test "the canvas shows the clerk's grains and those that were poured, and not one taken back" {
  tab = open_with(Board(1))
  (width, height, ratio) = each((1280, 800, 1.0), (390, 760, 3.0))
  tab.resize(width, height, pixel_ratio: ratio)
  var round = holding(0)
  tap_keys(tab, tap_to(edit round, 12))
  grains = copy round.poured.grains
  tap_keys(tab, tap_to(edit round, 11))
  wait(1s)
  stage = stage_of(tab, round)
  expect round.sample.grains.map(grain => paint_at(tab, stage.sample, grain)) == times(25, :rice)
  expect grains.map(grain => paint_at(tab, stage.poured, grain))
    == times(11, :rice) + times(1, :wood)
}

// A grain that's moved by some percent of its own half-length and half-width.
fn nudged(grain: Grain, along: Int, across: Int) -> Grain {
  var moved = grain
  moved.center.x += (grain.along.x * along + grain.across.x * across) / 100
  moved.center.y += (grain.along.y * along + grain.across.y * across) / 100
  moved
}

test "a grain is drawn at its own size and angle, inside the box that keeps it from the others" {
  tab = open_with(Board(1))
  tab.resize(1280, 800, pixel_ratio: 3.0)
  pour_grains(tab, 4)
  wait(1s)
  round = holding(4)
  square = stage_of(tab, round).poured
  for grain in round.poured.grains {
    seen = [(75, 0), (-75, 0), (0, 60), (100, 0), (-100, 0), (0, 110), (0, -110)].map(
      ((along, across)) => paint_at(tab, square, nudged(grain, along, across))
    )
    expect seen == times(3, :rice) + times(4, :wood)
  }
}

test "the rows hold just the number that's announced, with any surplus in another color" {
  set_time_limit(120s)
  tab = open_with(Board(1))
  tab.set_frame_rate(10)
  (seconds, is_over) = each((1, false), (7, true))
  hold_key(tab, "space", 1s * seconds)
  count = announced_count(tab)
  expect (count > 200) == is_over and count < 400

  (stage, rows) = (stage_of(tab, holding(0)), Rows(max(count, 200), :high))
  seen = List
    .filled_by(count + 1, place => place)
    .map(place => paint_at(tab, stage.poured, rows.grain_at(place)))
  expect seen
    == times(min(count, 200), :rice) + times(max(0, count - 200), :surplus) + times(1, :wood)
}

test "the clerk's grains are counted too, and each missing grain is outlined" {
  tab = open_with(Board(1))
  tab.resize(1280, 800, pixel_ratio: 3.0)
  tab.set_reduced_motion(true)
  pour_grains(tab, 2)
  tab.press("enter")
  wait(100ms)
  stage = stage_of(tab, holding(0))
  clerks = List.filled_by(26, place => Rows(25, :low).grain_at(place))
  expect clerks.map(grain => paint_at(tab, stage.sample, grain))
    == times(25, :rice) + times(1, :wood)
  edges = [2, 3, 199].map(place => nudged(Rows(200, :high).grain_at(place), 0, 92))
  expect edges.map(edge => paint_at(tab, stage.poured, edge)) == times(3, :outline)
}

test "the canvas keeps its size from the order to the tally, and the controls stay in view" {
  tab = open_with(Board(1))
  (width, height) = each((1280, 720), (360, 640), (844, 390))
  tab.resize(width, height)
  tab.press("space")
  (canvas, button) = (tab.bounding_box(css("canvas")), tab.bounding_box("Hand it in"))
  expect button.y + button.height <= F64(height) and not tab.overflows_horizontally(css("html"))
  _ = announced_count(tab)
  expect tab.bounding_box(css("canvas")) == canvas
}

test "the rice stays in view when the canvas changes size by less than a pixel" {
  tab = open_with(Board(1))
  tab.resize(544, 700)
  before = tab.bounding_box(css("canvas"))

  // A test's window has whole pixels, but the page's margins change between these two widths.
  tab.resize(565, 704)
  after = tab.bounding_box(css("canvas"))
  expect 0.0 < after.width - before.width < 0.5 and after.height == before.height

  wait(1s)
  round = holding(0)
  square = stage_of(tab, round).sample
  expect round.sample.grains.map(grain => paint_at(tab, square, grain)) == times(25, :rice)
}

test "the board's buttons don't push the controls out of a wide, low window" {
  tab = open_with(board_of_counts(1, List.filled(20, 100)))
  tab.resize(1280, 500)
  button = tab.bounding_box("Hand it in")
  expect button.y + button.height <= 500.0
}
