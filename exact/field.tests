test "only the powers of primes have a field" {
  orders = List.filled_by(33, order => order).filter(order => Field.of_order(order) is not none)
  expect orders == [2, 3, 4, 5, 7, 8, 9, 11, 13, 16, 17, 19, 23, 25, 27, 29, 31, 32]
}

test "the arithmetic is a field's" {
  field = Field.of_order(each(2, 3, 4, 7, 8, 9, 16, 25, 27)) else panic("no field")
  all = List.filled_by(field.order, element => Size(element))
  for a in all {
    expect field.add(a, 0) == a and field.multiply(a, 1) == a
    expect all.map(b => field.add(a, b)).sorted() == all
    expect a == 0 or all.map(b => field.multiply(a, b)).sorted() == all
    for b in all {
      for c in all {
        expect field.multiply(a, field.add(b, c))
          == field.add(field.multiply(a, b), field.multiply(a, c))
      }
    }
  }
}

// A whole plane of order q has over q^3 seats, and 1626^3 is over 2^32. test/fields.stet tries the
// higher orders that part of one can have.
test "the search for a field ends well for every order that a plane can have" {
  for order in 2..=1625 {
    primes = List.filled_by(order - 1, at => at + 2).filter(n => order % n == 0 and is_prime(n))
    expect (Field.of_order(order) is not none) == (primes.size == 1)
  }
}

fn is_prime(number: Int) -> Bool {
  every divisor in 2..number { number % divisor != 0 }
}
