// Triple systems: perfect designs with panels of three, for any number of items.
//
// Most of the constructions put the items in columns of three levels, with at most one left over.
// They follow Lindner and Rodger, "Design Theory", chapters 1 and 2.
import ../core/tally { Layout }

// Builds the system with the fewest panels that the counting conditions allow.
pub fn build(item_count: Size) -> Layout {
  require item_count >= 3

  match item_count % 6 {
    1 => skolem(item_count / 3)
    3 => bose(item_count / 3)
    0 | 4 => twofold(item_count)
    5 => threefold(item_count)
    else => sixfold(item_count)
  }
}

// Every pair meets once. There's an odd number of columns.
fn bose(columns: Size) -> Layout {
  var layout = Layout()
  for x in 0..columns {
    layout.push(column(x))
    for y in 0..x { add_crossings(edit layout, x, y, midpoint(x, y, columns)) }
  }

  layout
}

// Every pair meets once. There's an even number of columns, and one item left over.
fn skolem(columns: Size) -> Layout {
  var layout = Layout()
  half = columns / 2
  for x in 0..half {
    layout.push(column(x))
    for level in 0..3 {
      layout.push([3 * columns, item(x + half, level), item(x, level + 1)])
    }
  }

  for x in 0..columns {
    for y in 0..x { add_crossings(edit layout, x, y, midpoint(x, y, columns)) }
  }

  layout
}

// Two columns are too few for `third`, so this system is written out.
const twofold_of_six: Layout = [
  [0, 1, 2],
  [0, 1, 3],
  [0, 2, 4],
  [0, 3, 5],
  [0, 4, 5],
  [1, 2, 5],
  [1, 3, 4],
  [1, 4, 5],
  [2, 3, 4],
  [2, 3, 5],
]

// Every pair meets twice.
fn twofold(item_count: Size) -> Layout {
  if item_count == 6 { return twofold_of_six }
  var layout = Layout()
  columns = item_count / 3
  for x in 0..columns {
    layout.push(column(x))
    if item_count % 3 == 0 {
      layout.push(column(x))
    } else {
      for level in 0..3 {
        layout.push([3 * columns, item(x, level), item(x, level + 1)])
      }
    }

    for y in 0..columns {
      if y != x { add_crossings(edit layout, x, y, third(x, y, columns)) }
    }
  }

  layout
}

// Every pair meets three times. There's an odd number of items.
fn threefold(item_count: Size) -> Layout {
  var layout = Layout()
  for x in 0..item_count {
    for y in 0..x { layout.push([x, y, midpoint(x, y, item_count)]) }
  }

  layout
}

// Every pair meets six times.
fn sixfold(item_count: Size) -> Layout {
  var layout = Layout()
  for x in 0..item_count {
    for y in 0..item_count {
      if y != x { layout.push([x, y, third(x, y, item_count)]) }
    }
  }

  layout
}

// The level above the top one is the bottom one.
fn item(x: Size, level: Size) -> Size { 3 * x + level % 3 }

fn column(x: Size) -> List<Size> { [item(x, 0), item(x, 1), item(x, 2)] }

// At each level, joins columns x and y with the item a level higher in column z.
fn add_crossings(edit layout: Layout, x: Size, y: Size, z: Size) {
  for level in 0..3 {
    layout.push([item(x, level), item(y, level), item(z, level + 1)])
  }
}

// A symmetric Latin square. Its diagonal counts up from 0, once if n is odd and twice if it's even.
fn midpoint(x: Size, y: Size, n: Size) -> Size {
  sum = (x + y) % n
  if sum % 2 == 0 { sum / 2 } else { (sum + n) / 2 }
}

// A Latin square whose diagonal counts up from 0, so that the result is neither x nor y.
fn third(x: Size, y: Size, n: Size) -> Size {
  require x != y, n >= 3

  if n % 2 == 1 { return midpoint(x, y, n) }

  // Take the odd square that's one smaller. The cells just right of its diagonal get the new
  // symbol, and their old symbols move to the new row and column.
  last = n - 1
  if y == last { return midpoint(x, x + 1, last) }
  if x == last { return midpoint(y + last - 1, y, last) }
  if y == (x + 1) % last { last } else { midpoint(x, y, last) }
}
