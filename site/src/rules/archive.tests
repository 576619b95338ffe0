import ./players { board_at, board_of, play_at, repeat_at }

pub fn archive_of(boards: [Board]) -> Archive {
  var archive = Archive()
  for board in boards { _ = archive.enter(board, none) }

  archive
}

fn numbers(archive: Archive) -> List<Int> { archive.kept().map(entry => entry.number) }

test "a finished board is entered once, and an unfinished one never" {
  (finished, unfinished) = (board_at(0.6, 1), board_of(2, play_at(0.6, 2)[..63]))
  var archive = Archive()
  expect archive.standing_of(finished) == :missing
  expect archive.enter(finished, Date.of(2027, 3, 1))
  expect not archive.enter(finished, none) and not archive.enter(unfinished, none)
  expect archive.kept() == [Entry { number: 1, board: finished, date: Date.of(2027, 3, 1) }]
  expect archive.standing_of(unfinished) == :unfinished
}

test "two boards that share a seed but not their tallies are both kept" {
  expect numbers(archive_of([board_at(0.6, 1), board_at(0.8, 1)])) == [1, 2]
}

test "a repeat is a board of its own, even with the same tallies as one that's kept or struck out" {
  (first, second, third) = (board_at(0.6, 1), repeat_at(0.6, 1, 7), repeat_at(0.6, 1, 8))
  var archive = archive_of([first, second])
  expect archive.strike_out(second) and archive.enter(third, none)
  archive = json.decode<Archive>(json.encode(archive))
  expect archive.kept() == [Entry { number: 1, board: first }, Entry { number: 3, board: third }]
}

test "a board that's struck out doesn't come back, and nor does its number" {
  var archive = archive_of([board_at(0.6, 1), board_at(0.8, 2)])
  expect archive.strike_out(board_at(0.8, 2)) and not archive.strike_out(board_at(0.8, 2))
  archive = json.decode<Archive>(json.encode(archive))
  expect not archive.enter(board_at(0.8, 2), none)
  expect archive.standing_of(board_at(0.8, 2)) == :struck
  expect archive.enter(board_at(0.8, 3), none) and numbers(archive) == [1, 3]
}

test "a save with a board twice, a wrong number or an unfinished board can't be read" {
  good = json.encode(archive_of([board_at(1.0, 1), board_at(1.0, 2)]))
  (first, second) = (json.encode(board_at(1.0, 1)), json.encode(board_at(1.0, 2)))
  expect json.try_decode<Archive>(good) is not none
  bad = each(
    good.replace(second, first),
    good.replace(`"number":2`, `"number":1`),
    good.replace(second, json.encode(Board(2))),
    "\{}",
  )
  expect json.try_decode<Archive>(bad) is none
}
