fn row_lengths(count: Int) -> List<Int> {
  rows = Rows(count, :high)
  var lengths = List<Int>()
  for place in 0..count {
    here = rows.grain_at(place).center
    is_next_in_row = place > 0
      and rows.grain_at(place - 1).center.y == here.y
      and rows.grain_at(place - 1).center.x < here.x
    if is_next_in_row { lengths[lengths.size - 1] += 1 } else { lengths.push(1) }
  }

  lengths
}

test "every row has ten grains, and the last has what's left over" {
  for count in 1..=400 {
    left_over: List<Int> = if count % 10 == 0 { [] } else { [count % 10] }
    expect row_lengths(count) == List.filled(count / 10, 10) + left_over
  }
}

test "the highest ten grains make the first row, from the left" {
  still = Vector { x: 0, y: 0 }
  grains =
    List.filled_by(12, i => Grain { center: Vector { x: i, y: -i }, along: still, across: still })
  expect marching_order(grains).map(grain => grain.center.x)
    == [2, 3, 4, 5, 6, 7, 8, 9, 10, 11, 0, 1]
}
