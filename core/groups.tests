import ../test/support/model

type Item = Int where 0 <= it < 60

test "a chain connects items that never meet" {
  expect find(4, [[0, 1], [3, 2], [1, 2]]) == [[0, 1, 2, 3]]
}

test "the largest group is first, and an item with no panel is alone" {
  expect find(9, [[7, 1], [5, 2], [2, 8], [3, 4]]) == [[2, 5, 8], [1, 7], [3, 4], [0], [6]]
}

test "any panels give the groups that chains reach, with ties in the items' order" (
  drawn: List<(Item, Item, Item)>,
) {
  layout: Layout = drawn.map(((a, b, c)) => [Size(a), Size(b), Size(c)])
  expect find(60, layout) == model.groups(60, layout)
}
