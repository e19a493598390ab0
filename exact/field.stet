// Arithmetic in a finite field. An element is a polynomial in x, whose coefficients are the digits
// of a number in a prime base. Plain remainders would only give the fields of prime order.

part proofs/field

// A plane has at least the square of its order as items, and a Shape has at most 2^32 of those.
const max_order = 1 << 16

// Every element but 0 is a power of x, so elements are multiplied by adding their logarithms.
pub type Field { pub readonly order: Size, prime: Size, powers: List<Size>, logarithms: List<Size> }
  claim 2 <= @prime <= @order <= max_order and is_power(@order, @prime)
  claim @powers.size == @order - 1 and every power in @powers { power < @order }
  claim @logarithms.size == @order

// A field exists exactly when its order is a power of a prime.
pub fn Field.of_order(order: Size) -> Field? {
  proved require order <= max_order
  claim if result is some(field) { field.order == order }

  prime = try prime_base(order)
  for overflow in 1..order {
    powers = powers_of_x(order, prime, overflow) else continue
    var logarithms = List.filled(order, Size(0))
    for exponent, power in powers { logarithms[power] = exponent }
    return Field { order, prime, powers, logarithms }
  }

  panic("every finite field has a primitive polynomial")
}

pub fn Field.add(self, a: Size, b: Size) -> Size {
  proved require a < @order, b < @order
  claim result == @sum(a, b)

  add_multiple(a, b, 1, @prime)
}

pub spec fn Field.sum(self, a: Int, b: Int) -> Int { digit_sum(a, b, 1, @prime) }

pub fn Field.multiply(self, a: Size, b: Size) -> Size {
  proved require a < @order, b < @order
  claim result < @order
  claim never panics

  if a == 0 or b == 0 { 0 } else { @powers[(@logarithms[a] + @logarithms[b]) % @powers.size] }
}

// The prime that the number is a power of.
fn prime_base(number: Size) -> Size? {
  claim if result is some(base) { 2 <= base <= number and is_power(number, base) }

  if number < 2 { return none }
  var prime: Size = 2, rest = number
  while number % prime != 0 {
    decreases number - prime

    prime += 1
  }

  while rest % prime == 0 { rest /= prime }

  if rest == 1 { prime } else { none }
}

// Lists the powers of x, given that the first one too high to be an element equals `overflow`. It's
// none unless they run through every element but 0, which makes the arithmetic a field's.
fn powers_of_x(order: Size, prime: Size, overflow: Size) -> List<Size>? {
  proved require prime <= order <= max_order, is_power(order, prime), overflow < order
  claim if result is some(found) {
    found.size == order - 1 and every element in found { element < order }
  }

  var powers = List<Size>(), power: Size = 1
  for _ in 1..order {
    if power == 1 and not powers.is_empty() { return none }
    powers.push(power)
    shifted = power * prime
    proof digit_sum_is_small(shifted % order, overflow, shifted / order, prime, order)
    power = add_multiple(shifted % order, overflow, shifted / order, prime)
  }

  if power == 1 { powers } else { none }
}

// Works out a + b * factor on each digit, with no carries.
fn add_multiple(a: Size, b: Size, factor: Size, prime: Size) -> Size {
  proved require 2 <= prime <= max_order, max(a, b) < max_order, factor < prime
  claim result == digit_sum(a, b, factor, prime) and result < max_order * max_order
  claim never panics

  var sum: Size = 0, place: Size = 1
  while place <= max(a, b) {
    invariant sum < place <= max_order * max_order
    invariant sum + place * digit_sum(a / place, b / place, factor, prime)
      == digit_sum(a, b, factor, prime)

    proof next_digit(a, b, factor, prime, place)
    sum += (a / place + b / place * factor) % prime * place
    place *= prime
  }

  prove a / place == 0 and b / place == 0
  sum
}
