// Arithmetic in a finite field. An element is a polynomial in x, whose coefficients are the digits
// of a number in a prime base. Plain remainders would only give the fields of prime order.

// Every element but 0 is a power of x, so elements are multiplied by adding their logarithms.
pub type Field { pub readonly order: Size, prime: Size, powers: List<Size>, logarithms: List<Size> }

// A field exists exactly when its order is a power of a prime.
pub fn Field.of_order(order: Size) -> Field? {
  prime = try prime_base(order)
  for overflow in 1..order {
    powers = powers_of_x(order, prime, overflow) else continue
    var logarithms = List.filled(order, Size(0))
    for exponent, power in powers { logarithms[power] = exponent }
    return Field { order, prime, powers, logarithms }
  }

  panic("every finite field has a primitive polynomial")
}

pub fn Field.add(self, a: Size, b: Size) -> Size { add_multiple(a, b, 1, @prime) }

pub fn Field.multiply(self, a: Size, b: Size) -> Size {
  if a == 0 or b == 0 { 0 } else { @powers[(@logarithms[a] + @logarithms[b]) % @powers.size] }
}

// The prime that the number is a power of.
fn prime_base(number: Size) -> Size? {
  if number < 2 { return none }
  var prime: Size = 2, rest = number
  while number % prime != 0 { prime += 1 }
  while rest % prime == 0 { rest /= prime }
  if rest == 1 { prime } else { none }
}

// Lists the powers of x, given that the first one too high to be an element equals `overflow`. It's
// none unless they run through every element but 0, which makes the arithmetic a field's.
fn powers_of_x(order: Size, prime: Size, overflow: Size) -> List<Size>? {
  var powers = List<Size>(), power: Size = 1
  for _ in 1..order {
    if power == 1 and not powers.is_empty() { return none }
    powers.push(power)
    shifted = power * prime
    power = add_multiple(shifted % order, overflow, shifted / order, prime)
  }

  if power == 1 { powers } else { none }
}

// Works out a + b * factor on each digit, with no carries.
fn add_multiple(a: Size, b: Size, factor: Size, prime: Size) -> Size {
  var sum: Size = 0, place: Size = 1
  while place <= max(a, b) {
    sum += (a / place + b / place * factor) % prime * place
    place *= prime
  }

  sum
}
