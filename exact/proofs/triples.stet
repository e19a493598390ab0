// Counts how often the triple systems use each item. None of this is compiled.
//
// Each system goes through the cells (x, y) of a Latin square of size n, a row at a time. A cell
// uses three numbers: x, y and its symbol.
part of triples

// Any panels that were added are triples of different items, all under `limit`.
spec fn adds_triples(before: [List<Size>], after: [List<Size>], limit: Int) -> Bool {
  every item_count: Int {
    if item_count >= limit and are_panels(item_count, 3, before) {
      are_panels(item_count, 3, after)
    }
  }
}

// Whether the item is at one of `count` levels of column x, going up from `first`.
spec fn is_in_levels(a: Int, x: Int, first: Int, count: Int) -> Bool {
  3 * x <= a < 3 * x + 3 and wrapped(a - 3 * x - first, 3) < count
}

// The remainder of a number that's at most one n out of range.
spec fn wrapped(number: Int, n: Int) -> Int {
  if number < 0 { number + n } else if number >= n { number - n } else { number }
}

// The remainder of x + y in the cells whose `midpoint` is c.
spec fn sum_at(c: Int, n: Int) -> Int {
  if 2 * c < n { 2 * c } else { 2 * c - n + 1 - n % 2 }
}

// How often the first y cells of row x use c, in `midpoint`'s square.
spec fn midpoint_uses_in_row(c: Int, x: Int, y: Int, n: Int) -> Int {
  if c >= n { return 0 }
  (if c == x { y } else { 0 }) + Int(c < y) + Int(wrapped(sum_at(c, n) - x, n) < y)
}

// The same for the first x rows, each of which stops before the diagonal.
spec fn midpoint_uses(c: Int, x: Int, n: Int) -> Int {
  (if c < x { x - 1 } else { 0 })
    + pairs_with_sum(sum_at(c, n), x)
    + pairs_with_sum(sum_at(c, n) + n, x)
}

// How many pairs of different numbers under `limit` have this sum.
spec fn pairs_with_sum(sum: Int, limit: Int) -> Int { max(0, min(limit - 1, sum) - sum / 2) }

// The y for which `third(x, y, n)` is c.
spec fn partner(x: Int, c: Int, n: Int) -> Int {
  claim if 0 <= x < n and 0 <= c < n and c != x and n >= 3 { 0 <= result < n and result != x }

  if n % 2 == 1 { return wrapped(2 * c - x, n) }
  last = n - 1
  if x == last { return wrapped(c + n / 2, last) }
  if c == last { return wrapped(x + 1, last) }
  y = wrapped(2 * c - x, last)
  if y == wrapped(x + 1, last) { last } else { y }
}

// How often the first y cells of row x use c, in `third`'s square, leaving out the diagonal.
spec fn third_uses_in_row(c: Int, x: Int, y: Int, n: Int) -> Int {
  if c >= n { 0 } else if c == x { y - Int(x < y) } else { Int(c < y) + Int(partner(x, c, n) < y) }
}

// The same for the first x rows.
spec fn third_uses(c: Int, x: Int, n: Int) -> Int {
  if c < x { n - 1 + 2 * (x - 1) } else { 2 * x }
}
