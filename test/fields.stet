// Looks for a field of every order that part of a plane can have. One panel of q takes only q * q
// items, so that's up to 2^16, which takes too long in an ordinary test.
import ../exact/field { Field }

const max_order = 1 << 16

fn main() {
  var prime_factors = List.filled(max_order + 1, 0)
  for order in 2..=max_order {
    if prime_factors[order] == 0 {
      for multiple in order..=max_order by order { prime_factors[multiple] += 1 }
    }

    if (Field.of_order(order) is not none) != (prime_factors[order] == 1) {
      panic("expected a field just for a prime power, at order {order}")
    }
  }
}
