import ../core/shape { Shape }
import ../test/support/model

test "both planes of each small order are perfect" {
  q = each(2, 3, 4, 5, 7, 8, 9, 11, 13, 16)
  field = Field.of_order(q) else panic("no field")
  expect model.is_perfect(Shape(q * q, q, q * q + q), affine(field))
  expect model.is_perfect(Shape(q * q + q + 1, q + 1, q * q + q + 1), projective(field))
}

test "the first lines are those of the whole plane, and are fair" {
  q = each(2, 3, 4, 5)
  field = Field.of_order(q) else panic("no field")
  for count in 1..=q * q + q {
    lines = first_lines(field, count)
    expect lines == affine(field)[..count] and model.is_fair(Shape(q * q, q, count), lines)
  }
}
