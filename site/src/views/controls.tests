import test_tabs { BrowserTab, css, open_blank_tab, open_tab, wait }
import ../playing {
  announced_count, heading, hold_key, is_rice_in_view, open_with, pour_grains, store_board,
  stored_board, tap_key,
}
import ../rules/board { Board }
import ../rules/players { board_of_counts }

with test_tabs

test "taps pour or take back at the jar's pace, by key, button or canvas" {
  set_time_limit(120s)

  // Taps of 0.439 move 8 grains in 18 and 3 in the next 6. Taps of 1.582 move 28 and 10.
  (position, left) = each((0, 5), (8, 18))
  tab = open_with(board_of_counts(2, List.filled(position, 100)))
  for _ in 0..6 {
    tab.press("space")
    tab.click("Hold to pour")
    tab.click(css("canvas"))
  }

  for _ in 0..3 {
    tab.click("Take back")
    tab.press("backspace")
  }

  expect announced_count(tab) == left
}

test "a twentieth of a second is only a tap on the fastest order, however slow the frames are" {
  set_time_limit(120s)
  tab = open_with(board_of_counts(2, List.filled(8, 100)))
  tab.set_reduced_motion(true)
  tab.set_frame_rate(each(60, 10))
  for key in List.filled(7, "space") + List.filled(3, "backspace") {
    hold_key(tab, key, 50ms)
    wait(20ms)
  }

  // Taps of 1.582 move 11 grains in 7, and 5 in the next 3.
  expect announced_count(tab) == 6
}

test "holding pours a stream, which stops on letting go" {
  tab = open_tab("/")
  hold_key(tab, "space", 1s)
  wait(20s)
  expect 8 < announced_count(tab) < 140
}

test "an empty square can't be handed in" {
  tab = open_tab("/")
  tab.press("enter")
  tap_key(tab, "space", 2)
  expect tab.is_enabled("Hand it in")
  hold_key(tab, "backspace", 2s)
  tab.press("enter")
  expect tab.is_disabled("Hand it in") and heading(tab).starts_with("Here lie 25.")
}

test "nothing on the page gives the count away during a pour" {
  tab = open_tab("/")
  tab.press("space")
  before = tab.screen()
  hold_key(tab, "space", 1s)
  expect tab.screen() == before
}

test "the pour stops if the pointer is let go somewhere else" {
  tab = open_tab("/")
  tab.point_at("Hold to pour", 10.0, 10.0)
  tab.pointer_down()
  tab.point_at("Hold to pour", 10.0, -400.0)
  expect tab.count(css(".held")) == 1
  tab.pointer_up()
  expect tab.count(css(".held")) == 0
}

test "the pour stops if a touch is canceled or the tab is hidden" {
  tab = open_blank_tab()
  tab.add_touch_screen()
  tab.visit("/")
  tab.finger_down(css("canvas"), 50.0, 50.0)
  expect tab.count(css(".held")) == 1
  tab.cancel_touch()
  expect tab.count(css(".held")) == 0
  tab.key_down("space")
  tab.hide()
  tab.show()
  expect tab.count(css(".held")) == 0
}

test "with two keys down the later one counts, and then the other again" {
  tab = open_tab("/")
  tab.key_down("space")
  tab.key_down("backspace")
  expect tab.name_of(css(".held")) == "Take back"
  tab.key_up("backspace")
  expect tab.name_of(css(".held")) == "Hold to pour"
}

test "Space works the button that has the focus, and Enter there hands in" {
  tab = open_with(Board(1))
  pour_grains(tab, 3)
  tab.press_in("Take back", "space")
  tab.press("enter")
  wait(3s)
  expect heading(tab).starts_with("You poured 2.")
}

test "a reading isn't offered once another tab has swept its board away" {
  tab = open_with(board_of_counts(1, List.filled(15, 100)))
  tab.press("space")
  _ = announced_count(tab)
  expect tab.is_enabled("How am I doing?")
  store_board(tab, Board(2))
  expect tab.is_disabled("How am I doing?")
}

test "a button that offers a reading opens one, whatever another tab has done to the board" {
  set_time_limit(120s)
  (seed, size) = each((1, 17), (2, 3), (2, 16))
  button = each("How am I doing?", "Early reading")
  tab = open_with(board_of_counts(1, List.filled(15, 100)))
  tab.set_reduced_motion(true)
  tab.press("space")
  tab.press("enter")
  store_board(tab, board_of_counts(seed, List.filled(size, 100)))
  is_offered = tab.is_visible(button) and tab.is_enabled(button)
  expect is_offered == (size >= 16)
  if is_offered {
    tab.click(button)
    expect tab.is_visible("An early reading, from 16 orders")
  }
}

test "Space at the foot of the page brings the squares into view, and pours until it's let go" {
  tab = open_with(board_of_counts(1, List.filled(20, 100)))
  tab.resize(360, 640)
  tab.scroll_by(css("canvas"), 0.0, 2000.0)
  expect not is_rice_in_view(tab, 640)
  tab.key_down("space")
  expect is_rice_in_view(tab, 640)
  wait(2s)
  expect tab.name_of(css(".held")) == "Hold to pour"
  tab.key_up("space")
  expect tab.count(css(".held")) == 0 and announced_count(tab) > 10
}

// A finger needs its button on the screen, so it's tried with just the clerk's words scrolled off.
table Press       | scroll: F64 | held: Str? {
  space           | 2000.0      | "Hold to pour"
  backspace       | 2000.0      | "Take back"
  space_on_button | 2000.0      | "Take back"
  finger_pouring  | 100.0       | "Hold to pour"
  finger_lifting  | 100.0       | "Take back"
  finger_on_rice  | 100.0       | "Hold to pour"
  mouse_pouring   | 100.0       | "Hold to pour"
  enter           | 2000.0      | none
  tap_hand_in     | 100.0       | none
}

fn begin(tab: BrowserTab, press: Press) {
  match press {
    :space | :space_on_button => tab.key_down("space")
    :backspace => tab.key_down("backspace")
    :finger_pouring => tab.finger_down("Hold to pour", 20.0, 20.0)
    :finger_lifting => tab.finger_down("Take back", 20.0, 20.0)
    :finger_on_rice => tab.finger_down(css("canvas"), 100.0, 150.0)
    :mouse_pouring => {
      tab.point_at("Hold to pour", 20.0, 20.0)
      tab.pointer_down()
    }
    :enter => tab.press("enter")
    :tap_hand_in => tab.tap("Hand it in")
  }
}

test "however the page is scrolled, each press shows the rice that it moves, and carries on" {
  set_time_limit(120s)
  (width, height) = each((992, 700), (360, 640), (844, 390))
  press = Press.all[each(0..Press.all.size)]
  tab = open_with(board_of_counts(1, List.filled(20, 100)))
  tab.resize(width, height)
  tab.set_frame_rate(10)
  hold_key(tab, "space", 2s)
  if press == :space_on_button { tab.focus("Take back") }
  tab.scroll_by(css("canvas"), 0.0, press.scroll)
  expect not is_rice_in_view(tab, height)

  begin(tab, press)
  expect is_rice_in_view(tab, height)
  wait(500ms)
  expect is_rice_in_view(tab, height)
  if press.held is some(name) {
    expect tab.name_of(css(".held")) == name
  } else {
    expect stored_board(tab).poured.size == 21
  }
}

test "rice that's running can't be scrolled out of view, and rice at rest can" {
  tab = open_with(board_of_counts(1, List.filled(20, 100)))
  tab.resize(360, 640)
  tab.key_down("space")
  tab.scroll_by(css("canvas"), 0.0, 2000.0)
  wait(50ms)
  expect is_rice_in_view(tab, 640)
  tab.key_up("space")
  tab.scroll_by(css("canvas"), 0.0, 2000.0)
  wait(1s)
  expect not is_rice_in_view(tab, 640)
}

test "a key with Ctrl, Alt or Meta held moves no rice, and hands nothing in" {
  set_time_limit(120s)
  key = each("space", "backspace", "enter")
  tab = open_with(Board(1))
  pour_grains(tab, 10)
  for modifier in ["ctrl", "alt", "meta"] { tap_key(tab, "{modifier}+{key}", 3) }

  expect stored_board(tab) == Board(1) and announced_count(tab) == 10
}
