// Proves that a shape which meets the counting conditions takes a whole number of copies of its
// exact design. None of this is compiled. The letters are those of core/necessity.stet.
part of catalog

spec fn turns_of(v: Int, k: Int, b: Int) -> Int {
  opaque

  claim if meets_conditions(v, k, b) { v * result == k * b }

  if v < 2 { 0 } else { k * b / v }
}

spec fn lambda_of(v: Int, k: Int, b: Int) -> Int {
  opaque

  claim if meets_conditions(v, k, b) { result * (v - 1) == turns_of(v, k, b) * (k - 1) }

  if v < 2 { 0 } else { turns_of(v, k, b) * (k - 1) / (v - 1) }
}

// If copies of a design give each item its turns, they also give the right number of panels.
proof fn copies_fit(shape: Shape, turns: Int, copies: Int, base: [List<Size>]) {
  require is_regular(shape.item_count, shape.panel_size, turns, base)
  require shape.panel_size * shape.panel_count == copies * (shape.item_count * turns)
  claim is_base(shape, base)

  items = shape.items()
  appearances_add_up(items, shape.panel_size, base)
  sum_bounds(items, a => appearances(base, a), turns, turns)
}

proof fn combinations_fit(shape: Shape, base: [List<Size>]) {
  spec v = shape.item_count
  spec k = shape.panel_size

  require is_regular(v, k, combinations.choose(v - 1, k - 1), base)
  require shape.panel_count % combinations.choose(v, k) == 0

  claim is_base(shape, base)

  combinations.choose_a_leader(v, k)
  copies_fit(
    shape,
    combinations.choose(v - 1, k - 1),
    shape.panel_count / combinations.choose(v, k),
    base,
  )
}

proof fn triple_system_fits(shape: Shape, base: [List<Size>]) {
  spec v = shape.item_count
  spec fold = triples.fold(v)

  require shape.panel_size == 3, meets_conditions(v, 3, shape.panel_count)
  require is_regular(v, 3, fold * (v - 1) / 2, base)

  claim is_base(shape, base)

  r = turns_of(v, 3, shape.panel_count)
  lambda = lambda_of(v, 3, shape.panel_count)
  triple_turns_divide(v, shape.panel_count, r, lambda)
  copies_fit(shape, fold * (v - 1) / 2, lambda / fold, base)
}

proof fn triple_turns_divide(v: Int, b: Int, r: Int, lambda: Int) {
  require v >= 3, b >= 1, v * r == 3 * b, lambda * (v - 1) == r * 2
  claim r == lambda / triples.fold(v) * (triples.fold(v) * (v - 1) / 2)

  prove lambda % triples.fold(v) == 0
}

// In a plane, an item has just enough turns to meet each other item once.
proof fn plane_fits(shape: Shape, turns: Int, base: [List<Size>]) {
  spec v = shape.item_count
  spec k = shape.panel_size

  require meets_conditions(v, k, shape.panel_count),
    is_regular(v, k, turns, base),
    turns * (k - 1) == v - 1

  claim is_base(shape, base)

  lambda = lambda_of(v, k, shape.panel_count)
  prove turns_of(v, k, shape.panel_count) == lambda * turns
  copies_fit(shape, turns, lambda, base)
}
