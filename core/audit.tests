import ../test/support/model

const fano: Layout = [[0, 1, 3], [1, 2, 4], [2, 3, 5], [3, 4, 6], [4, 5, 0], [5, 6, 1], [6, 0, 2]]

fn balance_of(item_count: Int, layout: Layout) -> Balance {
  shape = Shape(item_count, layout[0].size, layout.size)
  judge(shape, layout, Tally.of(shape, layout))
}

test "each kind of unfair layout is rejected" {
  shape = Shape(4, 2, 3)
  expect is_fair(shape, [[0, 1], [2, 3], [0, 2]])
  expect not is_fair(shape, [[0, 1], [2, 3]])
  expect not is_fair(shape, [[0, 1], [2, 3], [0]])
  expect not is_fair(shape, [[0, 1], [2, 3], [0, 0]])
  expect not is_fair(shape, [[0, 1], [2, 3], [0, 4]])
  expect not is_fair(shape, [[0, 1], [0, 2], [0, 3]])
  expect not is_fair(shape, [[0, 1], [1, 2], [0, 2]])
}

test "it agrees with the model on every layout of three pairs" {
  shape = Shape(each(2..=4), 2, 3)
  for code in 0..4096 {
    seats = List.filled_by(6, seat => Size((code >> (2 * seat)) & 3))
    layout: Layout = [copy seats[..2], copy seats[2..4], copy seats[4..]]
    expect is_fair(shape, layout) == model.is_fair(shape, layout)
  }
}

test "a design is perfect when every pair meets equally often" {
  expect balance_of(7, fano) == :perfect(1)
  expect balance_of(7, fano + fano) == :perfect(2)
}

test "a near miss is neither perfect nor impossible" {
  var layout = copy fano
  (layout[0][0], layout[1][1]) = (2, 0)
  expect balance_of(7, layout) == :not_found
}

test "pairs that never meet count against balance" {
  expect balance_of(4, [[0, 1], [2, 3]]) == :impossible(:uneven_meetings)
}
