// Finite planes. The items are points and the panels are lines, so every pair meets once.
import ../core/numbering { numbers_from }
import ../core/rules { appearances, are_panels, has_no_repeats, is_regular }
import ../core/tally { Layout }
import ./field { Field, one_sum_gives, sums_are_elements }

// For a field of order q, there are q * q points, and q * q + q lines of q points each. Parallel
// lines come together, q at a time.
pub fn affine(field: Field) -> Layout {
  claim is_regular(field.order * field.order, field.order, field.order + 1, result)
  claim result.size == field.order * (field.order + 1)

  first_lines(field, field.order * (field.order + 1))
}

// The first lines of the affine plane. Each set of parallels goes through every point once, so no
// point gets two lines ahead of another.
pub fn first_lines(field: Field, count: Size) -> Layout {
  spec q = field.order

  proved require count <= q * (q + 1)
  claim result.size == count and are_panels(q * q, q, result)
  claim every a: Size {
    a >= q * q or count / q <= appearances(result, a) <= count / q + Int(count % q != 0)
  }

  var lines = Layout()
  for slope in 0..count / field.order {
    invariant is_regular(q * q, q, slope, lines) and lines.size == q * slope

    add_parallels(edit lines, field, slope, field.order)
  }

  if lines.size < count {
    add_parallels(edit lines, field, count / field.order, count % field.order)
  }

  lines
}

// Adds a point where each set of parallel lines meets, and a line through those. That makes
// q * q + q + 1 points, and as many lines of q + 1 points each.
pub fn projective(field: Field) -> Layout {
  claim is_regular(
    field.order * field.order + field.order + 1,
    field.order + 1,
    field.order + 1,
    result,
  )

  var lines = affine(field)
  q = field.order
  horizon = numbers_from(q * q, q + 1)
  spec before = lines
  for at, edit line in lines { line.push(horizon[at / q]) }

  proof directions_are_counted(q, before, lines)
  lines.push(horizon)
  lines
}

// Adds lines of one slope, where the field's order stands for vertical. No two of them share a
// point, and all of them together go through every point.
fn add_parallels(edit lines: Layout, field: Field, slope: Size, count: Size) {
  spec q = field.order

  proved require slope <= q, count <= q, are_panels(q * q, q, lines)
  claim are_panels(q * q, q, lines) and lines.size == old lines.size + count
  claim every a: Size {
    a >= q * q or Int(count == q) <= appearances(lines, a) - appearances(old lines, a) <= 1
  }

  for offset in 0..count {
    invariant are_panels(q * q, q, lines) and lines.size == old lines.size + offset
    invariant every a: Size {
      a >= q * q
        or appearances(lines, a)
          == appearances(old lines, a)
            + if slope < q { lines_through(field, slope, offset, a) } else { Int(a < offset * q) }
    }

    lines.push(
      if slope < field.order {
        sloping_line(field, slope, offset)
      } else {
        numbers_from(offset * field.order, field.order)
      }
    )
  }

  prove every a: Size {
    if a < q * q and slope < q {
      Int(count == q) <= lines_through(field, slope, count, a) <= 1
    }
  } by {
    one_line_per_slope(field, slope, a)
  }
}

fn sloping_line(field: Field, slope: Size, offset: Size) -> List<Size> {
  proved require slope < field.order, offset < field.order
  claim result.size == field.order and has_no_repeats(result)
  claim every a: Size { result.has(a) == is_on_line(field, slope, offset, a) }

  q = field.order
  line = List.filled_by(q, x => Size(x * q + field.add(field.multiply(slope, x), offset)))
  prove every x in 0..q {
    line[x] / q == x and line[x] % q == field.sum(field.multiply(slope, x), offset)
  } by {
    sums_are_elements(field, field.multiply(slope, x))
  }

  line
}

// The point at (x, y) has the number x * q + y.
spec fn is_on_line(field: Field, slope: Size, offset: Int, point: Size) -> Bool {
  q = field.order
  slope < q and point / q < q and field.sum(field.multiply(slope, point / q), offset) == point % q
}

// How many of the first `count` lines of this slope go through the point.
spec fn lines_through(field: Field, slope: Size, count: Int, point: Size) -> Int {
  range_list(0, count).count(offset => is_on_line(field, slope, offset, point))
}

proof fn one_line_per_slope(field: Field, slope: Size, point: Size) {
  require slope < field.order, point < field.order * field.order
  claim lines_through(field, slope, field.order, point) == 1

  q = field.order
  rise = field.multiply(slope, point / q)
  y = point % q
  one_sum_gives(field, rise, y)
}

// Each of the points from q * q on is added to q lines in a row.
proof fn directions_are_counted(q: Int, before: [List<Size>], after: [List<Size>]) {
  require q >= 1, before.size == after.size, are_panels(q * q, q, before)
  require every i, line in after {
    line.size == q + 1 and line[..q] == before[i] and line[q] == q * q + i / q
  }

  decreases after.size
  claim every a: Size {
    appearances(after, a)
      == if a < q * q {
        appearances(before, a)
      } else {
        max(0, min(q, after.size - (a - q * q) * q))
      }
  }

  if after.size > 0 {
    last = after.size - 1
    directions_are_counted(q, before[..last], after[..last])
  }
}
