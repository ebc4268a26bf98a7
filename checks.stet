// The arithmetic of the check words: a Reed-Solomon code over the integers modulo a prime.
//
// A message is a row of digits, each below the prime. A short message has two check digits, and is
// valid when both of these sums are multiples of the prime:
//
//   plain      d[0] + d[1] +     d[2] + … +     silent[0] +     silent[1]
//   weighted          d[1] + 2 * d[2] + … + 8 * silent[0] + 9 * silent[1]
//
// Two equations fix any two unknown digits, so valid messages differ in at least three places. One
// digit that's off by e adds e to the plain sum and place * e to the weighted one, which shows both
// where it is and how to mend it.
//
// The two silent digits are never read out, since both ends should know them. They have the places
// 8 and 9, past the end of any message, so one that differs isn't taken for a wrong word.
//
// A third and a fourth check digit go on the end of a short message. They're these sums of it,
// modulo the prime, in which a digit is multiplied by place² and by 2520 / (place + 1):
//
//   squared                          d[1] +   4 * d[2] + … +  64 * silent[0] +  81 * silent[1]
//   reciprocal  2520 * d[0] + 1260 * d[1] + 840 * d[2] + … + 280 * silent[0] + 252 * silent[1]
//
// Sums of consecutive powers of the place fix as many unknown digits as there are sums. From
// reciprocal to plain to weighted to squared, each has one more power, so that holds with either
// extra digit or both. Cubes would leave a hole in the powers whenever the third digit was lost.
// The reciprocal is of place + 1 since a place may be 0, and 2520 makes it a whole number.

part restore, proofs/checks, proofs/restore, proofs/silent_digits

pub const min_checks = 2
pub const max_checks = 4
pub const max_size = 8

// The smallest prime that divides no distance between two places, and the largest that fits a u16.
pub const min_prime = 11
pub const max_prime = 65_521

pub type Place = Int where 0 <= it < max_size
pub type Digit = u16

// A shorter message is padded with zeros, which add nothing to either sum.
pub type Digits = [Digit; max_size]

pub type CheckDigits = Int where min_checks <= it <= max_checks
pub type MessageSize = Int where min_checks < it <= max_size
pub type Prime = Int where min_prime <= it <= max_prime

// The only divisors that the code ever needs are distances between places, so these are the only
// factors that it has to rule out.
pub type Code {
  pub readonly prime: Prime,
  pub readonly size: MessageSize,
  pub readonly check_digits: CheckDigits,
  pub readonly silent: [Digit; 2],
} where check_digits < size, prime % 2 != 0, prime % 3 != 0, prime % 5 != 0, prime % 7 != 0

// How many digits come before the check digits.
pub fn Code.location_digits(self) -> Int { @size - @check_digits }

// How many digits come before the extra check digits.
pub fn Code.short_size(self) -> Int { @location_digits() + min_checks }

pub spec fn Code.is_short_message(self, d: Digits) -> Bool {
  @has_digits(d, @short_size()) and @plain_sum(d) % @prime == 0 and @weighted_sum(d) % @prime == 0
}

pub spec fn Code.is_message(self, d: Digits) -> Bool {
  short = @shortened(d)
  @has_digits(d, @size)
    and @is_short_message(short)
    and (@check_digits < 3 or d[@short_size()] == @squared_sum(short) % @prime)
    and (@check_digits < 4 or d[@short_size() + 1] == @reciprocal_sum(short) % @prime)
}

// Whether there are this many digits below the prime, and then only padding.
pub spec fn Code.has_digits(self, d: Digits, count: Int) -> Bool {
  every place in 0..max_size {
    if place < count { d[place] < @prime } else { d[place] == 0 }
  }
}

pub spec fn Code.covers(self, a: Int, b: Int) -> Bool {
  @silent[0] == a.floor_mod(@prime) and @silent[1] == b.floor_mod(@prime)
}

// How many messages there are.
pub spec fn Code.capacity(self) -> Int { @prime.power(@location_digits()) }

pub spec fn Code.is_smallest_for(self, count: Int) -> Bool {
  is_prime(@prime) and count <= @capacity() and every smaller in min_prime..@prime {
    not is_prime(smaller) or smaller.power(@location_digits()) < count
  }
}

// The number that a message stands for: its digits before the check digits, in base `prime`.
pub spec fn Code.value(self, d: Digits) -> Int { @followed_by(0, d[..@location_digits()]) }

// The number that's written as `start`, with these digits after it.
pub spec fn Code.followed_by(self, start: Int, digits: [Digit]) -> Int {
  claim if start >= 0 { result >= start }

  if digits.size == 0 { start } else { @followed_by(start * @prime + digits[0], digits[1..]) }
}

pub spec fn same_except(a: Digits, b: Digits, i: Int, j: Int) -> Bool {
  every place in 0..max_size { place == i or place == j or a[place] == b[place] }
}

// Whether the two sums are off by what a wrong digit at this place would add.
pub spec fn Code.explains(self, d: Digits, place: Int) -> Bool {
  (place * @plain_sum(d) - @weighted_sum(d)) % @prime == 0
}

// Returns the code with the smallest prime that has at least `count` messages of this size, or none
// if max_prime is too small. Its silent digits stand for the two `covered` numbers.
pub fn Code.smallest(
  count: Int,
  size: MessageSize,
  covered: (Int, Int) = (0, 0),
  check_digits: CheckDigits = min_checks,
) -> Code? {
  require check_digits < size

  claim if result is some(code) { code.check_digits == check_digits }
  claim if result is some(code) { code.size == size and count <= code.capacity() }
  claim if result is some(code) {
    code.covers(covered.0, covered.1) and code.is_smallest_for(count)
  }

  for prime in min_prime..=max_prime {
    // A power that overflows is more than any count.
    is_enough = match prime.checked_pow(size - check_digits) {
      some(messages) => messages >= count
      none => true
    }

    if is_enough and is_prime(prime) {
      silent = [u16(covered.0.floor_mod(prime)), u16(covered.1.floor_mod(prime))]
      return Code { prime, size, check_digits, silent }
    }
  }

  none
}

fn is_prime(n: Prime) -> Bool {
  for factor in 2..=n.isqrt() {
    if n % factor == 0 { return false }
  }

  true
}

// Writes a number in base `prime`, highest digit first, and adds the check digits.
pub fn Code.encode(self, number: Int) -> Digits {
  require number >= 0
  proved require number < @capacity()

  claim never panics
  claim @is_message(result)
  claim @value(result) == number

  var digits: Digits = [0; max_size], rest = number
  for place in reverse 0..@location_digits() {
    invariant 0 <= rest < @prime.power(place)
    invariant @followed_by(rest, digits[place..@location_digits()]) == number

    digits[place] = u16(rest % @prime)
    rest /= @prime
  }

  if rest > 0 { panic("the number has more digits than the code holds") }
  short = @fill(digits, @short_size() - 2, @short_size() - 1)

  // Even with nothing to add, the call would make encoding a third slower.
  if @check_digits == min_checks { short } else { @lengthened(short) }
}

// Adds the extra check digits, if there are any, to a short message.
fn Code.lengthened(self, short: Digits) -> Digits {
  claim never panics
  claim if @is_short_message(short) { @is_message(result) and @shortened(result) == short }

  var digits = short
  if @check_digits > 2 { digits[@short_size()] = u16(@squared_sum(short) % @prime) }
  if @check_digits > 3 {
    digits[@short_size() + 1] = u16(@reciprocal_sum(short) % @prime)
  }

  digits
}

pub fn Code.shortened(self, digits: Digits) -> Digits {
  var short = digits
  if @check_digits > 2 { short[@short_size()] = 0 }
  if @check_digits > 3 { short[@short_size() + 1] = 0 }
  short
}

// Returns the number that a message stands for, or none if it's too large for an Int.
pub fn Code.number(self, digits: Digits) -> Int? {
  claim if result is some(number) {
    number == @value(digits)
  } else {
    @value(digits) > Int.max_value()
  }

  var number = 0
  for digit in digits[..@location_digits()] {
    number = try (try number.checked_mul(@prime)).checked_add(digit)
  }

  number
}

// Returns the valid short message that has these digits everywhere but at two places.
pub fn Code.fill(self, digits: Digits, low: Place, high: Place) -> Digits {
  require low < high

  claim same_except(result, digits, low, high)
  claim result[low] < @prime and result[high] < @prime
  claim @plain_sum(result) % @prime == 0 and @weighted_sum(result) % @prime == 0

  var filled = digits
  filled[low] = 0
  filled[high] = 0
  plain = @plain_sum(filled)
  spec blank = filled

  // Subtracting `low` times the first equation from the second leaves only the digit at `high`.
  at_high = @divide(low * plain - @weighted_sum(filled), high - low)
  filled[high] = at_high
  filled[low] = u16((-plain - at_high).floor_mod(@prime))

  proof sums_differ(self, filled, blank, low, high)
  filled
}

// Returns the first place at which changing a digit could make a short message valid.
pub fn Code.find_wrong(self, digits: Digits) -> Place? {
  claim if result is some(place) {
    place < @size and @explains(digits, place)
  } else {
    every place in 0..@size { not @explains(digits, place) }
  }

  plain = @plain_sum(digits)
  weighted = @weighted_sum(digits)
  for place in 0..@size {
    if (place * plain - weighted) % @prime == 0 { return place }
  }

  none
}

// Divides modulo the prime, by adding the prime until the division is exact.
fn Code.divide(self, dividend: Int, divisor: Int) -> Digit {
  require 1 <= divisor < max_size

  claim never panics
  claim result < @prime and (Int(result) * divisor - dividend) % @prime == 0

  rest = dividend.floor_mod(@prime)
  proof some_sum_divides(self, rest, divisor)
  for times in 0..divisor {
    invariant times <= times_to_add(rest % divisor, @prime % divisor, divisor)

    multiple = rest + times * @prime
    if multiple % divisor == 0 { return u16(multiple / divisor) }
  }

  panic("the prime has no factor below max_size")
}

fn Code.plain_sum(self, d: Digits) -> Int {
  Int(d[0]) + d[1] + d[2] + d[3] + d[4] + d[5] + d[6] + d[7] + @silent[0] + @silent[1]
}

fn Code.weighted_sum(self, d: Digits) -> Int {
  Int(d[1])
    + 2 * Int(d[2])
    + 3 * Int(d[3])
    + 4 * Int(d[4])
    + 5 * Int(d[5])
    + 6 * Int(d[6])
    + 7 * Int(d[7])
    + 8 * Int(@silent[0])
    + 9 * Int(@silent[1])
}

fn Code.squared_sum(self, d: Digits) -> Int {
  Int(d[1])
    + 4 * Int(d[2])
    + 9 * Int(d[3])
    + 16 * Int(d[4])
    + 25 * Int(d[5])
    + 36 * Int(d[6])
    + 49 * Int(d[7])
    + 64 * Int(@silent[0])
    + 81 * Int(@silent[1])
}

// 2520 is the least number that 1 to 10 all divide, so it has no factor in common with the prime.
fn Code.reciprocal_sum(self, d: Digits) -> Int {
  2520 * Int(d[0])
    + 1260 * Int(d[1])
    + 840 * Int(d[2])
    + 630 * Int(d[3])
    + 504 * Int(d[4])
    + 420 * Int(d[5])
    + 360 * Int(d[6])
    + 315 * Int(d[7])
    + 280 * Int(@silent[0])
    + 252 * Int(@silent[1])
}
