// The number theory behind checks.stet.

part of checks

// A difference between two digits, times a distance between two places, is no multiple of the
// prime.
proof fn product_is_not_a_multiple(code: Code, distance: Int, difference: Int, times: Int) {
  require 1 <= distance <= max_size + 1, -code.prime < difference < code.prime
  require distance * difference == times * code.prime

  claim difference == 0

  prove -max_size <= times <= max_size by { cases distance }
  prove difference == 0 by { cases times }
}

// How many times `step` has to be added to `start` to reach a multiple of a small divisor.
spec fn times_to_add(start: Int, step: Int, divisor: Int) -> Int {
  require divisor > 0

  if start % divisor == 0 { return 0 }
  if (start + step) % divisor == 0 { return 1 }
  if (start + 2 * step) % divisor == 0 { return 2 }
  if (start + 3 * step) % divisor == 0 { return 3 }
  if (start + 4 * step) % divisor == 0 { return 4 }
  if (start + 5 * step) % divisor == 0 { 5 } else { 6 }
}

// A step that shares no factor with the divisor passes through every remainder.
proof fn some_small_sum_divides(start: Int, step: Int, divisor: Int) {
  require 1 <= divisor < max_size, 0 <= start < divisor, 0 <= step < divisor
  require step > 0 or divisor == 1, divisor % 2 != 0 or step % 2 != 0, divisor != 6 or step != 3

  spec times = times_to_add(start, step, divisor)

  claim times < divisor and (start + times * step) % divisor == 0
}

proof fn some_sum_divides(code: Code, rest: Int, divisor: Int) {
  require 1 <= divisor < max_size, rest >= 0

  spec start = rest % divisor
  spec step = code.prime % divisor
  spec needed = times_to_add(start, step, divisor)

  claim 0 <= needed < divisor and (rest + needed * code.prime) % divisor == 0

  some_small_sum_divides(start, step, divisor)
}

// How the two sums differ between rows of digits that differ at only two places.
proof fn sums_differ(code: Code, a: Digits, b: Digits, low: Place, high: Place) {
  require low < high, same_except(a, b, low, high)

  spec at_low = Int(a[low]) - b[low]
  spec at_high = Int(a[high]) - b[high]

  claim code.plain_sum(a) - code.plain_sum(b) == at_low + at_high

  claim code.weighted_sum(a) - code.weighted_sum(b) == low * at_low + high * at_high
}

proof fn numerals_are_unique(code: Code, a: Int, after_a: [Digit], b: Int, after_b: [Digit]) {
  require after_a.size == after_b.size, code.followed_by(a, after_a) == code.followed_by(b, after_b)
  require every digit in after_a { digit < code.prime }
  require every digit in after_b { digit < code.prime }
  require a >= 0, b >= 0

  claim a == b and after_a == after_b

  if after_a.size > 0 {
    spec next_a = a * code.prime + after_a[0]
    spec next_b = b * code.prime + after_b[0]
    numerals_are_unique(code, next_a, after_a[1..], next_b, after_b[1..])
  }
}

proof fn same_prime_gives_same_value(a: Code, b: Code, start: Int, digits: [Digit]) {
  require a.prime == b.prime

  claim a.followed_by(start, digits) == b.followed_by(start, digits)
}
