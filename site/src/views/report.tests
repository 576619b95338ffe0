import test_tabs { BrowserTab, css, open_tab, wait }
import ../playing {
  announced_count, comparison, go_to_report_of, heading, open_with, pour_grains, store_board,
  tap_key,
}
import ../rules/board { BoardId }
import ../rules/players {
  Player, as_count, board_at, board_of, board_of_counts, play_at, play_by, poured_on,
}
import ../rules/tally { Tally }

with test_tabs

fn verdict(tab: BrowserTab) -> List<Text> { tab.texts(css(".verdict h2")) }

test "someone who matches coverage is told so, with each figure" {
  // They pour half with longer grains, and double with shorter ones.
  tab = open_with(
    board_of(1, play_by(1, order => F64(order.asked()) / F64(order.look.grain.step).exp2()))
  )
  expect verdict(tab) == ["You judge by coverage."]
  expect tab.texts(css(".finding strong")) == ["−50%", "0%", "0%"]
  expect tab.texts(css(".finding p")) == [
    "When your grains are twice the size of mine, what would have been 200 becomes 100.",
    "I find no clear change when your scatter has twice the room of mine.",
    "I find no clear change when your square is a quarter wider than mine.",
  ]

  // The eight requests add up to 878. Each is poured at half three times, at double three times,
  // and exactly twice, which makes 9.5 times as much.
  expect tab.texts(css(".figures dd")) == ["16 of 64", "0%", "7,024", "8,341"]
  expect tab.count(css(".chessboard .exact")) == 16 and tab.count(css(".chessboard .over")) == 24
}

test "spacing and the square each get their own figure" {
  tab = open_with(board_of(1, Player { crowding: 0.8, frame: -0.15 }.play(1)))
  expect verdict(tab) == ["You judge by crowding."]
  expect tab.texts(css(".finding strong")) == ["0%", "+74%", "−10%"]
}

test "pouring half of every order is a bias, and no distortion" {
  tab = open_with(board_of(1, play_by(1, order => F64(order.asked() / 2))))
  expect verdict(tab) == ["You judge by number."]
  expect tab.texts(css(".figures dd")) == ["0 of 64", "−50%", "7,024", "3,512"]
}

test "a smaller pull is named after the main one" {
  tab = open_with(board_of(1, Player { coverage: 0.2, crowding: -0.3 }.play(1)))
  expect tab.texts(css(".explanation")) == [
    "Change the grains or the scatter, and you still go mostly by how many there are. You also lean "
      + "toward coverage (long looks like more) and breadth (wide looks like more).",
  ]
}

test "one miss in a perfect board gives the range that's worked out by hand" {
  // The slope is -1/48. The fit leaves 1 - 1/8 - 3/48 of the miss's square, over 53 degrees of
  // freedom, so the margin is 2.006 × 0.1238 / √48, or 0.0358.
  var tallies = Player {}.play(1)
  tallies[0].poured = 100
  tab = open_with(board_of(1, tallies))
  expect tab.texts(css(".finding > small"))
    == ["95% range: −4% to +1%", "95% range: −1% to +4%", "95% range: −4% to +1%"]
}

test "one pour that empties the jar makes a perfect board's ranges only rough" {
  var tallies = Player {}.play(1)
  tallies[0].poured = 400
  tab = open_with(board_of(1, tallies))
  why = "It can’t allow for 1 pour that emptied the jar or missed fourfold."
  expect tab.texts(css(".finding > small"))
    == ["−1% to +4%", "−4% to +1%", "−1% to +4%"].map(range => "Rough range: {range}. {why}")
}

test "the sixteenth order brings an early reading, and the game goes on from there" {
  tab = open_with(board_of(1, Player {}.play(1)[..15]))
  expect not tab.is_visible("Early reading")
  tab.press("space")
  _ = announced_count(tab)
  expect tab.is_visible("Early reading")
  tab.click("How am I doing?")
  expect tab.texts(css(".eyebrow")) == ["An early reading, from 16 orders"]
  tab.click("Carry on pouring")
  expect tab.is_visible("Order 17 of 64")
}

test "a stopwatch that happens to look steady for 16 orders isn't told that it judges by number" {
  tab = open_with(board_of_counts(2, [
    120, 36, 166, 49, 29, 176, 55, 80, 70, 84, 84, 58, 114, 146, 63, 62,
  ]))
  tab.click("Early reading")
  expect verdict(tab) == ["I can’t tell what you judge by."]
  expect tab.has_text(css(".explanation"), "Were you counting seconds?")
}

test "a stopwatch is known by a repeat's own paces, on the table and in the archive" {
  paces = BoardId { seed: 1, repeat_seed: 7 }.first_paces()
  var tallies = Player {}.play(1)
  for i in 0..64 {
    tallies[i].poured = as_count(F64(tallies[i].poured) * paces[i].exp2())
  }

  tab = open_with(poured_on(Board(1).repeated(7), tallies))
  expect tab.has_text(css(".explanation"), "Were you counting seconds?")
  go_to_report_of(tab, 1)
  expect tab.has_text(css(".explanation"), "Were you counting seconds?")
}

test "a very unsteady player isn't asked about counting seconds" {
  tab = open_with(board_of(1, Player { wobble: 0.7 }.play(1)))
  expect verdict(tab) == ["I can’t tell what you judge by."]
  expect tab.texts(css(".explanation")) == [
    "Your pours stray too far from my orders to show a pattern. Take your time, and keep your eyes "
      + "on the rice.",
  ]
}

test "a steady player who's off the scale too often is told that, and not to look at the rice" {
  tab = open_with(board_of(1, play_by(1, order => {
    F64(order.asked()) * F64(order.look.spread.step - order.look.grain.step).exp2()
  })))

  expect verdict(tab) == ["I can’t tell what you judge by."]
  expect tab.texts(css(".finding strong")) == ["−48%", "+93%", "+4%"]
  expect tab.texts(css(".explanation")) == [
    "17 of the 64 pours emptied the jar or missed fourfold. That’s over a quarter, and my scale "
      + "stops there, so I can’t name a judge.",
  ]
}

test "pouring treble is called off the scale, but pouring 100 each time shows no pattern" {
  (tallies, said) = each(
    (play_by(1, order => 3.0 * F64(order.asked())), "24 of the 64 pours emptied the jar"),
    (play_by(1, _ => 100.0), "Your pours stray too far from my orders to show a pattern."),
  )
  tab = open_with(board_of(1, tallies))
  expect verdict(tab) == ["I can’t tell what you judge by."]
  expect tab.has_text(css(".explanation"), said)
}

test "a look at the reading leaves a pour as it was, and keys there don't pour" {
  tab = open_with(board_of(1, Player {}.play(1)[..20]))
  pour_grains(tab, 3)
  tab.click("Early reading")
  tap_key(tab, "space", 3)
  tab.press("enter")
  expect tab.texts(css(".figures dd"))[0] == "16 of 16"
  tab.click("Carry on pouring")
  expect announced_count(tab) == 3
}

test "a whole board of single grains ends in a verdict that doesn't flatter" {
  set_time_limit(120s)
  tab = open_tab("/")
  tab.set_reduced_motion(true)
  tab.resize(400, 600)
  for _ in 0..63 {
    tab.press("space")
    tap_key(tab, "enter", 2)
  }

  tab.press("space")
  tab.press("enter")
  tab.click("Hear the verdict")
  expect verdict(tab) == ["I can’t tell what you judge by."]
  expect tab.texts(css(".figures dd"))[3] == "64"
}

test "the result can be copied, with the first rank at the bottom" {
  var tallies = Player {}.play(1)[..16].list()
  tallies[0].poured = 400
  tallies[1].poured += 1
  tab = open_with(board_of(1, tallies))
  tab.click("Early reading")
  tab.click("Copy the result")
  expect tab.copied() == """
    Pour Me Two Hundred: “You judge by number.”
    🟨🟨🟨🟨🟨🟨🟨🟨
    🟧⬜🟨🟨🟨🟨🟨🟨
    Grain size +6% · Spacing −6% · The square +6%
    """
}

test "a short pour is copied in blue, and the page says that the result was copied" {
  var tallies = Player {}.play(1)[..16].list()
  tallies[0].poured = 100
  tab = open_with(board_of(1, tallies))
  tab.click("Early reading")
  tab.click("Copy the result")
  expect tab.is_visible("Copied. Paste it to a friend.")
  expect (tab.copied() else "").lines()[2..]
    == ["🟦🟨🟨🟨🟨🟨🟨🟨", "Grain size −6% · Spacing +6% · The square −6%"]
}

test "a new board has to be confirmed" {
  tab = open_with(board_of(1, Player {}.play(1)))
  tab.click("New board")
  tab.press("escape")
  expect verdict(tab) == ["You judge by number."]
  tab.click("New board")
  tab.click("Sweep the board")
  expect heading(tab).ends_with("pour me two hundred.")
  tab.press("space")
  tab.press("enter")
  tab.reload()
  expect tab.is_visible("Order 2 of 64")
}

test "when another tab pours the last order, this one shows the verdict" {
  tab = open_with(board_of(1, Player {}.play(1)[..63]))
  store_board(tab, board_of(1, Player {}.play(1)))
  expect verdict(tab) == ["You judge by number."]
}

test "a range that the jar has cut short isn't called a 95% range" {
  // Longer grains halve this player's pours, but nine of the others need more than the jar holds.
  tab = open_with(board_of(1, Player { coverage: 1.0, bias: 0.6 }.play(1)))
  expect tab.texts(css(".finding strong"))[0] == "−47%"
  expect tab.texts(css(".finding > small"))[0]
    == "Rough range: −49% to −46%. It can’t allow for 9 pours that emptied the jar or missed fourfold."
}

// Pours `times` what's asked on a larger square, and that much less on a smaller one.
fn by_the_square(times: F64) -> List<Tally> {
  play_by(1, order => F64(order.asked()) * times.powi(order.look.square.step))
}

test "someone who pours more on a larger square, or less, is told that they judge by the square" {
  (times, figure, way) = each((1.5625, "+56%", "more"), (0.64, "−36%", "less"))
  tab = open_with(board_of(1, by_the_square(times)))
  expect tab.texts(css(".finding strong")) == ["0%", "0%", figure]
  expect verdict(tab) == ["You judge by the square."]
  expect tab.has_text(css(".explanation"), "you pour {way} on a larger square")
  expect tab.count(css(".map :is(.you, .your-name, .margin)")) == 0
  expect tab.count(css(".map .landmark")) == 5
  expect tab.texts(css(".ways small")) == [
    "Each judge would call the two heaps equal. The map has no place for the square, so it has no "
      + "mark for you.",
  ]
  tab.click("Copy the result")
  expect (tab.copied() else "").starts_with("Pour Me Two Hundred: “You judge by the square.”\n")
}

test "a slight pull of the square is only a leaning, and with none it isn't mentioned" {
  (times, figure, aside) = each(
    (1.15, "+15%", " You also lean toward the square (you pour more on a larger one)."),
    (0.87, "−13%", " You also lean toward the square (you pour less on a larger one)."),
    (1.0, "0%", ""),
  )
  tab = open_with(board_of(1, by_the_square(times)))
  expect tab.texts(css(".finding strong")) == ["0%", "0%", figure]
  expect verdict(tab) == ["You judge by number."]
  expect tab.texts(css(".explanation"))
    == ["Change the grains or the scatter, and you still go mostly by how many there are.{aside}"]
  expect tab.texts(css(".map .your-name")) == ["You"]
  expect tab.texts(css(".ways small"))
    == ["Each judge would call the two heaps equal. The box around you is the margin of error."]
}

test "someone who goes by coverage and by the square is still told coverage" {
  tab = open_with(board_of(1, play_by(1, order => {
    F64(order.asked()) / F64(order.look.grain.step).exp2() * 1.5625.powi(order.look.square.step)
  })))

  expect verdict(tab) == ["You judge by coverage."]
  expect tab.has_text(css(".explanation"), "the square (you pour more on a larger one)")
  expect tab.texts(css(".map .your-name")) == ["You"]
}

test "each board is compared with the one before it, on the table and in the archive" {
  boards = [board_at(0.6, 1), board_at(0.8, 2), board_at(1.25, 3)]
  tab = open_with(board_at(0.5, 4), archived: boards)
  expect comparison(tab) == [
    "Compared with board 3",
    "Grain size seems to fool you the other way now, from +25% to −50%.",
    "Spacing seems to show no clear change. Any difference could be chance.",
    "The square seems to show no clear change. Any difference could be chance.",
  ]

  unchanged = ["Spacing", "The square"].map(
    it => "{it} shows no clear change. Any difference could be chance."
  )
  go_to_report_of(tab, 3)
  expect comparison(tab)
    == ["Compared with board 2", "Grain size fools you the other way now, from −20% to +25%."]
      + unchanged
  go_to_report_of(tab, 2)
  expect comparison(tab)
    == ["Compared with board 1", "Grain size fools you less than on board 1, from −40% to −20%."]
      + unchanged
  go_to_report_of(tab, 1)
  expect comparison(tab).is_empty()
}

test "a board that the clerk can't judge compares nothing, and is passed over" {
  boards = [board_at(0.6, 1), board_at(0.8, 2), board_of(3, play_by(3, _ => 100.0))]
  tab = open_with(board_at(0.8, 4), archived: boards)
  expect comparison(tab)[0] == "Compared with board 2"
  expect comparison(tab).count(line => line.contains("no clear change")) == 3
  go_to_report_of(tab, 3)
  expect verdict(tab) == ["I can’t tell what you judge by."] and comparison(tab).is_empty()
}

test "an early reading compares nothing" {
  tab = open_with(board_of(2, play_at(0.8, 2)[..48]), archived: [board_at(0.6, 1)])
  tab.click("Early reading")
  expect verdict(tab) == ["You judge by number."] and comparison(tab).is_empty()
}
