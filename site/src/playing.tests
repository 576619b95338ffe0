// Steps that the page tests share.
import json
import test_tabs { BrowserTab, css, open_blank_tab, wait }
import ./rules/board { Board }
import ./rules/round { Hand, tap_to }
import ./rules/tally { Tally }

// Opens the page with a board that's partly poured.
pub fn open_board(seed: Int, poured: [Int]) -> BrowserTab {
  tab = open_blank_tab()
  tab.store(:local, "board", saved_board(seed, poured))
  tab.visit("/")
  tab
}

pub fn open_played(tallies: [Tally]) -> BrowserTab {
  open_board(1, tallies.map(tally => Int(tally.poured)))
}

pub fn saved_board(seed: Int, poured: [Int]) -> Text {
  "\{\"seed\":{seed},\"poured\":[{poured.map(count => "{count}").join(",")}]}"
}

pub fn tap_key(tab: BrowserTab, key: Str, times: Int) {
  for _ in 0..times { tab.press(key) }
}

pub fn tap_keys(tab: BrowserTab, taps: [Hand]) {
  for hand in taps {
    tab.press(if hand == :pouring { "space" } else { "backspace" })
  }
}

// Pours just `count` grains for the saved board's next order. The page doesn't tell how many it
// has, so the taps are found on a round like its own.
pub fn pour_grains(tab: BrowserTab, count: Int) {
  var round = json.decode<Board>(tab.stored(:local, "board") else "").turn().round()
  tap_keys(tab, tap_to(edit round, count))
}

pub fn hold_key(tab: BrowserTab, key: Str, time: Duration) {
  tab.key_down(key)
  wait(time)
  tab.key_up(key)
}

pub fn heading(tab: BrowserTab) -> Text { tab.texts(css(".speech h2")).join("") }

// Hands the square in, and returns the number that the clerk announces.
pub fn announced_count(tab: BrowserTab) -> Int {
  tab.click("Hand it in")
  wait(3s)
  number = heading(tab).words().list().filter_map(word => word.replace(".", "").to_int()).first()
  number else panic("the clerk gave no count")
}
