// Finite planes. The items are points and the panels are lines, so every pair meets once.
import ../core/tally { Layout }
import ./field { Field }

// For a field of order q, there are q * q points, and q * q + q lines of q points each. Parallel
// lines come together, q at a time.
pub fn affine(field: Field) -> Layout {
  var lines = Layout()
  q = field.order
  for slope in 0..q {
    for offset in 0..q {
      lines.push(List.filled_by(q, x => Size(x * q + field.add(field.multiply(slope, x), offset))))
    }
  }

  for x in 0..q { lines.push(List.filled_by(q, y => Size(x * q + y))) }
  lines
}

// Adds a point where each set of parallel lines meets, and a line through those. That makes
// q * q + q + 1 points, and as many lines of q + 1 points each.
pub fn projective(field: Field) -> Layout {
  var lines = affine(field)
  q = field.order
  horizon = List.filled_by(q + 1, direction => Size(q * q + direction))
  for at, edit line in lines { line.push(horizon[at / q]) }
  lines.push(horizon)
  lines
}
