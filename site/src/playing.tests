// Steps that the page tests share.
import json
import test_tabs { BrowserTab, css, open_blank_tab, wait }
import ./rules/archive { Archive, Entry, archive_of }
import ./rules/board { Board }
import ./rules/players { board_of, board_of_counts, play_at }
import ./rules/round { Hand, tap_to }

// Opens the page with one board on the table, and any others in the archive.
pub fn open_with(table: Board, archived: [Board] = []) -> BrowserTab {
  archive = if archived.is_empty() { none } else { json.encode(archive_of(archived)) }
  open_with_text(json.encode(table), archive: archive)
}

// Opens the page with these texts saved, which needn't be readable.
pub fn open_with_text(table: Str, archive: Str? = none) -> BrowserTab {
  tab = open_blank_tab()
  tab.store(:local, "board", table)
  if archive is some(text) { tab.store(:local, "archive", text) }
  tab.visit("/")
  tab
}

// Saves a board as another tab would.
pub fn store_board(tab: BrowserTab, board: Board, is_heard: Bool = true) {
  tab.store(:local, "board", json.encode(board), is_heard: is_heard)
}

// Puts all but the last order of a board on the table, as another tab might, and hands that one in.
pub fn finish(tab: BrowserTab, board: Board) {
  store_board(tab, board_of_counts(board.seed, board.poured[..63].map(count => Int(count))))
  pour_grains(tab, board.poured[63])
  tab.click("Hand it in")
}

// Every tap takes a test some time. This seed's last order needs about 25, and this board's one.
pub const quick_seed = 22

pub fn quick_board(seed: Int) -> Board {
  var tallies = play_at(1.0, seed)
  tallies[63].poured = 1
  board_of(seed, tallies)
}

pub fn stored_entries(tab: BrowserTab) -> List<Entry> {
  json.decode<Archive>(tab.stored(:local, "archive") else return []).kept()
}

pub fn stored_board(tab: BrowserTab) -> Board {
  text = tab.stored(:local, "board") else panic("no board is saved")
  board = json.decode<Board>(text)
  expect text == json.encode(board)
  board
}

pub fn all_stored(tab: BrowserTab) -> List<Text?> {
  tab.stored_keys(:local).map(key => tab.stored(:local, key))
}

pub fn go_to_report_of(tab: BrowserTab, number: Int) {
  tab.click("The archive")
  tab.click("Board {number}")
}

// What the clerk says will become of the board, which is then left on the table.
pub fn sweep_warning(tab: BrowserTab) -> Text {
  tab.click("New board")
  warning = tab.texts(css("dialog.confirm p")).first() else ""
  tab.click("Cancel")
  warning
}

pub fn comparison(tab: BrowserTab) -> List<Text> { tab.texts(css(".comparison :is(h3, p)")) }

// The archive has to be open.
pub fn strike_board(tab: BrowserTab, number: Int) {
  tab.click("Strike out board {number}")
  tab.click("Strike it out")
}

pub fn start_new_board(tab: BrowserTab) {
  tab.click("New board")
  tab.click("Sweep the board")
}

pub fn tap_key(tab: BrowserTab, key: Str, times: Int) {
  for _ in 0..times { tab.press(key) }
}

pub fn tap_keys(tab: BrowserTab, taps: [Hand]) {
  for hand in taps {
    tab.press(if hand == :pouring { "space" } else { "backspace" })
  }
}

// Pours just `count` grains for the saved board's next order. The page doesn't tell how many it
// has, so the taps are found on a round like its own.
pub fn pour_grains(tab: BrowserTab, count: Int) {
  var round = stored_board(tab).turn().round()
  tap_keys(tab, tap_to(edit round, count))
}

pub fn hold_key(tab: BrowserTab, key: Str, time: Duration) {
  tab.key_down(key)
  wait(time)
  tab.key_up(key)
}

pub fn heading(tab: BrowserTab) -> Text { tab.texts(css(".speech h2")).join("") }

// Hands the square in, and returns the number that the clerk announces.
pub fn announced_count(tab: BrowserTab) -> Int {
  tab.click("Hand it in")
  wait(3s)
  number = heading(tab).words().list().filter_map(word => word.replace(".", "").to_int()).first()
  number else panic("the clerk gave no count")
}

// Whether the clerk's words and the canvas, which has both squares, are wholly in the window.
pub fn is_rice_in_view(tab: BrowserTab, window_height: Int) -> Bool {
  tab.bounding_boxes(css(".speech :is(h2, p), canvas"))
    .all(box => box.y >= 0.0 and box.y + box.height <= F64(window_height))
}
