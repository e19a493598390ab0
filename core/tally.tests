type Item = Int where 0 <= it < 5

const dense = Shape { item_count: 5, panel_size: 3, panel_count: 4 }
const sparse = Shape { item_count: 1_000_000, panel_size: 3, panel_count: 4 }

test "only a shape with many meetings gets a full table" {
  expect Tally(dense).rows.size == 5
  expect Tally(sparse).rows.is_empty()
}

test "a pair is counted once for each panel that it shares, in either order" {
  tally = Tally.of(each(dense, sparse), [[0, 1, 2], [2, 1, 3]])
  expect tally.get(1, 2) == 2 and tally.get(2, 1) == 2
  expect tally.get(0, 2) == 1 and tally.get(0, 3) == 0
}

test "both kinds of storage follow a simple table" (steps: List<(Item, Item, Bool)>) {
  var tally = Tally(each(dense, sparse)), model = [[0; 5]; 5]
  for (a, b, is_joining) in steps {
    if a == b { continue }
    change = if is_joining or model[a][b] == 0 { 1 } else { -1 }
    tally.add(a, b, change)
    model[a][b] += change
    model[b][a] += change
    expect tally.get(a, b) == model[a][b]
  }

  var visited = [[0; 5]; 5]
  tally.each_met((low, high, count) => {
    expect low < high and count > 0
    visited[low][high] += count
    visited[high][low] += count
  })

  expect visited == model
}

test "the pairs that have met are listed in order, without any that have parted" {
  var tally = Tally.of(each(dense, sparse), [[4, 2, 3], [3, 0, 2]])
  tally.add(4, 2, -1)
  expect tally.met_pairs() == [(0, 2, 1), (0, 3, 1), (2, 3, 2), (3, 4, 1)]
}
