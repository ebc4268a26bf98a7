// The arithmetic of the check words: a Reed-Solomon code over the integers modulo a prime.
//
// A message is a row of digits, each below the prime. It's valid when both of these sums are
// multiples of the prime:
//
//   plain      d[0] + d[1] + d[2] + …
//   weighted          d[1] + 2 * d[2] + …
//
// Two equations fix any two unknown digits, so valid messages differ in at least three places. One
// digit that's off by e adds e to the plain sum and place * e to the weighted one, which shows both
// where it is and how to mend it.

pub const check_digits = 2
pub const max_size = 8

// The smallest prime that divides no distance between two places, and the largest that fits a u16.
pub const min_prime = 11
pub const max_prime = 65_521

pub type Place = Int where 0 <= it < max_size
pub type Digit = u16

// A shorter message is padded with zeros, which add nothing to either sum.
pub type Digits = [Digit; max_size]

pub type MessageSize = Int where check_digits < it <= max_size
pub type Prime = Int where min_prime <= it <= max_prime

// The only divisors that the code ever needs are distances between places, so these are the only
// factors that it has to rule out.
pub type Code { pub readonly prime: Prime, pub readonly size: MessageSize }
  where prime % 2 != 0, prime % 3 != 0, prime % 5 != 0, prime % 7 != 0

// Returns the code with the smallest prime that has at least `count` messages of this size, or none
// if max_prime is too small.
pub fn Code.smallest(count: Int, size: MessageSize) -> Code? {
  for prime in min_prime..=max_prime {
    // A power that overflows is more than any count.
    is_enough = match prime.checked_pow(size - check_digits) {
      some(messages) => messages >= count
      none => true
    }

    if is_enough and is_prime(prime) { return Code { prime, size } }
  }

  none
}

fn is_prime(n: Prime) -> Bool {
  for factor in 2..=n.isqrt() {
    if n % factor == 0 { return false }
  }

  true
}

// Writes a number in base `prime`, highest digit first, and adds the check digits.
pub fn Code.encode(self, number: Int) -> Digits {
  require number >= 0

  var digits: Digits = [0; max_size], rest = number
  for place in reverse 0..@size - check_digits {
    digits[place] = u16(rest % @prime)
    rest /= @prime
  }

  if rest > 0 { panic("the number has more digits than the code holds") }
  @fill(digits, @size - 2, @size - 1)
}

// Returns the number that a message stands for, or none if it's too large for an Int.
pub fn Code.number(self, digits: Digits) -> Int? {
  var number = 0
  for digit in digits[..@size - check_digits] {
    number = try (try number.checked_mul(@prime)).checked_add(digit)
  }

  number
}

// Returns the valid message that has these digits everywhere but at two places.
pub fn Code.fill(self, digits: Digits, low: Place, high: Place) -> Digits {
  require low < high

  var filled = digits
  filled[low] = 0
  filled[high] = 0
  plain = plain_sum(filled)

  // Subtracting `low` times the first equation from the second leaves only the digit at `high`.
  at_high = @divide(low * plain - weighted_sum(filled), high - low)
  filled[high] = at_high
  filled[low] = u16((-plain - at_high).floor_mod(@prime))
  filled
}

// Returns the first place at which changing a digit could make the message valid.
pub fn Code.find_wrong(self, digits: Digits) -> Place? {
  plain = plain_sum(digits)
  weighted = weighted_sum(digits)
  for place in 0..@size {
    if (place * plain - weighted) % @prime == 0 { return place }
  }

  none
}

// Divides modulo the prime, by adding the prime until the division is exact.
fn Code.divide(self, dividend: Int, divisor: Int) -> Digit {
  require 1 <= divisor < max_size

  rest = dividend.floor_mod(@prime)
  for times in 0..divisor {
    multiple = rest + times * @prime
    if multiple % divisor == 0 { return u16(multiple / divisor) }
  }

  panic("the prime has no factor below max_size")
}

fn plain_sum(d: Digits) -> Int { Int(d[0]) + d[1] + d[2] + d[3] + d[4] + d[5] + d[6] + d[7] }

fn weighted_sum(d: Digits) -> Int {
  Int(d[1])
    + 2 * Int(d[2])
    + 3 * Int(d[3])
    + 4 * Int(d[4])
    + 5 * Int(d[5])
    + 6 * Int(d[6])
    + 7 * Int(d[7])
}
