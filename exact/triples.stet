// Triple systems: perfect designs with panels of three, for any number of items.
//
// Most of the constructions put the items in columns of three levels, with at most one left over.
// They follow Lindner and Rodger, "Design Theory", chapters 1 and 2.
import ../core/rules { appearances, are_panels, is_regular }
import ../core/tally { Layout }

part proofs/triples

// How often each pair meets in the smallest system.
pub spec fn fold(item_count: Int) -> Int {
  match item_count % 6 {
    1 | 3 => 1
    0 | 4 => 2
    5 => 3
    else => 6
  }
}

// Builds the system with the fewest panels that the counting conditions allow.
pub fn build(item_count: Size) -> Layout {
  require item_count >= 3
  claim is_regular(item_count, 3, fold(item_count) * (item_count - 1) / 2, result)

  match item_count % 6 {
    1 => skolem(item_count / 3)
    3 => bose(item_count / 3)
    0 | 4 => twofold(item_count)
    5 => threefold(item_count)
    else => sixfold(item_count)
  }
}

// Every pair meets once. There's an odd number of columns.
fn bose(columns: Size) -> Layout {
  proved require columns % 2 == 1
  claim is_regular(3 * columns, 3, (3 * columns - 1) / 2, result)

  var layout = Layout()
  for x in 0..columns {
    invariant every a: Size {
      a >= 3 * columns
        or appearances(layout, a) == Int(a / 3 < x) + midpoint_uses(a / 3, x, columns)
    }

    add_column(edit layout, x)
    add_midpoint_crossings(edit layout, x, columns)
  }

  layout
}

// Every pair meets once. There's an even number of columns, and one item left over.
fn skolem(columns: Size) -> Layout {
  proved require columns % 2 == 0
  claim is_regular(3 * columns + 1, 3, 3 * columns / 2, result)

  var layout = Layout()
  half = columns / 2
  for x in 0..half {
    invariant every a: Size {
      appearances(layout, a)
        == if a == 3 * columns { 3 * x } else { 2 * Int(a / 3 < x) + Int(half <= a / 3 < half + x) }
    }

    add_column(edit layout, x)
    add_spokes(edit layout, 3 * columns, x + half, x)
  }

  spec start = layout
  for x in 0..columns {
    invariant are_panels(3 * columns + 1, 3, layout)
    invariant every a: Size {
      appearances(layout, a)
        == appearances(start, a)
          + if a < 3 * columns { midpoint_uses(a / 3, x, columns) } else { 0 }
    }

    add_midpoint_crossings(edit layout, x, columns)
  }

  layout
}

// Two columns are too few for `third`, so this system is written out.
const twofold_of_six: Layout = [
  [0, 1, 2],
  [0, 1, 3],
  [0, 2, 4],
  [0, 3, 5],
  [0, 4, 5],
  [1, 2, 5],
  [1, 3, 4],
  [1, 4, 5],
  [2, 3, 4],
  [2, 3, 5],
]

// Every pair meets twice.
fn twofold(item_count: Size) -> Layout {
  proved require item_count % 6 == 0 or item_count % 6 == 4
  claim is_regular(item_count, 3, item_count - 1, result)

  if item_count == 6 { return twofold_of_six }
  var layout = Layout()
  columns = item_count / 3
  for x in 0..columns {
    invariant are_panels(item_count, 3, layout)
    invariant every a: Size {
      a >= item_count
        or appearances(layout, a)
          == if a == 3 * columns {
            3 * x
          } else {
            third_uses(a / 3, x, columns) + if a / 3 < x { 2 + item_count % 3 } else { 0 }
          }
    }

    add_column(edit layout, x)
    if item_count % 3 == 0 {
      add_column(edit layout, x)
    } else {
      add_spokes(edit layout, 3 * columns, x, x)
    }

    spec start = layout
    for y in 0..columns {
      invariant every a: Size {
        appearances(layout, a) == appearances(start, a) + third_uses_in_row(a / 3, x, y, columns)
      }

      if y != x { add_crossings(edit layout, x, y, third(x, y, columns)) }
    }
  }

  layout
}

// Every pair meets three times. There's an odd number of items.
fn threefold(item_count: Size) -> Layout {
  proved require item_count % 2 == 1
  claim is_regular(item_count, 3, 3 * (item_count - 1) / 2, result)

  var layout = Layout()
  for x in 0..item_count {
    invariant are_panels(item_count, 3, layout)
    invariant every a: Size {
      a >= item_count or appearances(layout, a) == midpoint_uses(a, x, item_count)
    }

    spec start = layout
    for y in 0..x {
      invariant every a: Size {
        appearances(layout, a) == appearances(start, a) + midpoint_uses_in_row(a, x, y, item_count)
      }

      add_triple(edit layout, x, y, midpoint(x, y, item_count))
    }
  }

  layout
}

// Every pair meets six times.
fn sixfold(item_count: Size) -> Layout {
  proved require item_count >= 3
  claim is_regular(item_count, 3, 3 * (item_count - 1), result)

  var layout = Layout()
  for x in 0..item_count {
    invariant are_panels(item_count, 3, layout)
    invariant every a: Size {
      a >= item_count or appearances(layout, a) == third_uses(a, x, item_count)
    }

    spec start = layout
    for y in 0..item_count {
      invariant every a: Size {
        appearances(layout, a) == appearances(start, a) + third_uses_in_row(a, x, y, item_count)
      }

      if y != x { add_triple(edit layout, x, y, third(x, y, item_count)) }
    }
  }

  layout
}

// The level above the top one is the bottom one.
fn item(x: Size, level: Size) -> Size { 3 * x + level % 3 }

fn add_triple(edit layout: Layout, x: Size, y: Size, z: Size) {
  proved require x != y, x != z, y != z
  claim adds_triples(old layout, layout, max(x, max(y, z)) + 1)
  claim every a: Size {
    appearances(layout, a) == appearances(old layout, a) + Int(a == x) + Int(a == y) + Int(a == z)
  }

  layout.push([x, y, z])
}

fn add_column(edit layout: Layout, x: Size) {
  claim adds_triples(old layout, layout, 3 * x + 3)
  claim every a: Size {
    appearances(layout, a) == appearances(old layout, a) + Int(a / 3 == x)
  }

  add_triple(edit layout, item(x, 0), item(x, 1), item(x, 2))
}

// At each level, joins the leftover item and column x with the item a level higher in column z.
fn add_spokes(edit layout: Layout, leftover: Size, x: Size, z: Size) {
  proved require leftover / 3 > max(x, z)
  claim adds_triples(old layout, layout, leftover + 1)
  claim every a: Size {
    appearances(layout, a)
      == appearances(old layout, a) + 3 * Int(a == leftover) + Int(a / 3 == x) + Int(a / 3 == z)
  }

  for level in 0..3 {
    invariant every a: Size {
      appearances(layout, a)
        == appearances(old layout, a)
          + (if a == leftover { level } else { 0 })
          + Int(is_in_levels(a, x, 0, level))
          + Int(is_in_levels(a, z, 1, level))
    }

    add_triple(edit layout, leftover, item(x, level), item(z, level + 1))
  }
}

// Joins column x with each earlier one.
fn add_midpoint_crossings(edit layout: Layout, x: Size, columns: Size) {
  proved require x < columns
  claim adds_triples(old layout, layout, 3 * columns)
  claim every a: Size {
    appearances(layout, a)
      == appearances(old layout, a) + midpoint_uses_in_row(a / 3, x, x, columns)
  }

  for y in 0..x {
    invariant every a: Size {
      appearances(layout, a)
        == appearances(old layout, a) + midpoint_uses_in_row(a / 3, x, y, columns)
    }

    add_crossings(edit layout, x, y, midpoint(x, y, columns))
  }
}

// At each level, joins columns x and y with the item a level higher in column z.
fn add_crossings(edit layout: Layout, x: Size, y: Size, z: Size) {
  proved require x != y
  claim adds_triples(old layout, layout, 3 * max(x, max(y, z)) + 3)
  claim every a: Size {
    appearances(layout, a)
      == appearances(old layout, a) + Int(a / 3 == x) + Int(a / 3 == y) + Int(a / 3 == z)
  }

  for level in 0..3 {
    invariant every a: Size {
      appearances(layout, a)
        == appearances(old layout, a)
          + Int(is_in_levels(a, x, 0, level))
          + Int(is_in_levels(a, y, 0, level))
          + Int(is_in_levels(a, z, 1, level))
    }

    add_triple(edit layout, item(x, level), item(y, level), item(z, level + 1))
  }
}

// A symmetric Latin square. Its diagonal counts up from 0, once if n is odd and twice if it's even.
fn midpoint(x: Size, y: Size, n: Size) -> Size {
  proved require x + y < 3 * n
  claim result < n and sum_at(result, n) == wrapped(wrapped(x + y, n), n)

  sum = (x + y) % n
  prove sum == wrapped(wrapped(x + y, n), n)
  if sum % 2 == 0 { sum / 2 } else { (sum + n) / 2 }
}

// A Latin square whose diagonal counts up from 0, so that the result is neither x nor y.
fn third(x: Size, y: Size, n: Size) -> Size {
  require x != y, n >= 3
  proved require x < n, y < n
  claim result < n and result != x and result != y
  claim every c in 0..n { (result == c) == (c != x and y == partner(x, c, n)) }

  if n % 2 == 1 { return midpoint(x, y, n) }

  // Take the odd square that's one smaller. The cells just right of its diagonal get the new
  // symbol, and their old symbols move to the new row and column.
  last = n - 1
  if y == last { return midpoint(x, x + 1, last) }
  if x == last { return midpoint(y + last - 1, y, last) }
  if y == (x + 1) % last { last } else { midpoint(x, y, last) }
}
