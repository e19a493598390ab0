// Facts about adding digits with no carries. None of this is compiled.
part of field

spec fn is_power(number: Int, base: Int) -> Bool {
  decreases max(number, 0)
  claim if result { base >= 2 and number >= 1 }

  if base < 2 or number < 1 { return false }
  number == 1 or (number % base == 0 and is_power(number / base, base))
}

spec fn digit_sum(a: Int, b: Int, factor: Int, base: Int) -> Int {
  decreases max(a + b, 0)
  claim result >= 0

  if base < 2 or factor < 0 or min(a, b) < 0 or max(a, b) == 0 { return 0 }
  (a + b * factor) % base + base * digit_sum(a / base, b / base, factor, base)
}

proof fn next_digit(a: Int, b: Int, factor: Int, base: Int, place: Int) {
  require a >= 0, b >= 0, factor >= 0, base >= 2, place >= 1
  claim place * digit_sum(a / place, b / place, factor, base)
    == (a / place + b / place * factor) % base * place
      + place * base * digit_sum(a / (place * base), b / (place * base), factor, base)

  prove a / (place * base) == a / place / base
  prove b / (place * base) == b / place / base
}

proof fn digit_sum_is_small(a: Int, b: Int, factor: Int, base: Int, limit: Int) {
  require is_power(limit, base), 0 <= a < limit, 0 <= b < limit, factor >= 0
  decreases limit
  claim digit_sum(a, b, factor, base) < limit

  if limit > 1 {
    digit_sum_is_small(a / base, b / base, factor, base, limit / base)
  }
}

proof fn digit_sums_differ(a: Int, b: Int, c: Int, base: Int) {
  require a >= 0, b >= 0, c >= 0, base >= 2
  decreases b + c
  claim b == c or digit_sum(a, b, 1, base) != digit_sum(a, c, 1, base)

  if b != c {
    digit_sums_differ(a / base, b / base, c / base, base)
    prove digit_sum(a, b, 1, base) / base == digit_sum(a / base, b / base, 1, base)
    prove digit_sum(a, c, 1, base) / base == digit_sum(a / base, c / base, 1, base)
  }
}

pub proof fn sums_are_elements(field: Field, a: Int) {
  require 0 <= a < field.order
  claim every b in 0..field.order { 0 <= field.sum(a, b) < field.order } by {
    digit_sum_is_small(a, b, 1, field.prime, field.order)
  }
}

// Exactly one element can be added to `a` to give `total`.
pub proof fn one_sum_gives(field: Field, a: Int, total: Int) {
  require 0 <= a < field.order, 0 <= total < field.order
  claim range_list(0, field.order).count(b => field.sum(a, b) == total) == 1

  elements = range_list(0, field.order)
  sums_are_elements(field, a)
  prove every b in 0..field.order {
    every c in 0..field.order { b == c or field.sum(a, b) != field.sum(a, c) }
  } by {
    digit_sums_differ(a, b, c, field.prime)
  }

  pigeonhole_in_range(elements, b => field.sum(a, b), 0, field.order)
}
