import ../test/support/model { Small }

test "the panels are fair for any shape" (small: Small, seed: Int) {
  var rng = random.new(seed)
  expect model.is_fair(small.shape(), build(small.shape(), edit rng))
}

test "rounds may end inside almost every panel" {
  shape = Shape(each(6, 7, 9), 5, 23)
  var rng = random.new(each(0..5))
  expect model.is_fair(shape, build(shape, edit rng))
}

test "few pairs meet twice when there's room to avoid it" {
  shape = Shape(60, 4, 90)
  var rng = random.new(each(0..5))

  // Dealing at random would repeat about 65 pairs.
  expect model.pair_counts(shape, build(shape, edit rng)).count(count => count > 1) <= 15
}
