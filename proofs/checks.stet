// Why the check digits keep messages apart, and then the number theory behind that.

part of checks

// Two short messages that agree everywhere else can't differ at just two places.
pub proof fn two_places_are_fixed(code: Code, a: Digits, b: Digits, low: Place, high: Place) {
  require code.is_short_message(a),
    code.is_short_message(b),
    low < high,
    same_except(a, b, low, high)

  claim a == b

  spec at_low = Int(a[low]) - b[low]
  spec at_high = Int(a[high]) - b[high]
  spec plain = code.plain_sum(a) / code.prime - code.plain_sum(b) / code.prime
  spec weighted = code.weighted_sum(a) / code.prime - code.weighted_sum(b) / code.prime
  prove at_low + at_high == plain * code.prime
  product_is_not_a_multiple(code, high - low, at_high, weighted - low * plain)
}

// Adding check digits changes none of the earlier digits.
pub proof fn longer_message_begins_with_shorter(shorter: Code, longer: Code, a: Digits, b: Digits) {
  require shorter.is_extended_by(longer), shorter.is_message(a), longer.is_message(b)
  require shorter.value(a) == longer.value(b)

  claim every place in 0..shorter.size { a[place] == b[place] }

  spec count = shorter.location_digits()
  same_prime_gives_same_value(shorter, longer, 0, b[..count])
  numerals_are_unique(shorter, 0, a[..count], 0, b[..count])
  two_places_are_fixed(shorter, shorter.shortened(a), longer.shortened(b), count, count + 1)
}

pub spec fn Code.is_extended_by(self, longer: Code) -> Bool {
  @prime == longer.prime
    and @silent[0] == longer.silent[0]
    and @silent[1] == longer.silent[1]
    and @location_digits() == longer.location_digits()
    and @check_digits < longer.check_digits
}

pub spec fn differences(a: Digits, b: Digits) -> Places {
  [
    a[0] != b[0],
    a[1] != b[1],
    a[2] != b[2],
    a[3] != b[3],
    a[4] != b[4],
    a[5] != b[5],
    a[6] != b[6],
    a[7] != b[7],
  ]
}

// Two messages differ in more places than there are check digits.
pub proof fn messages_are_apart(code: Code, a: Digits, b: Digits) {
  require code.is_message(a), code.is_message(b), a != b

  claim differences(a, b).count(differs => differs) > code.check_digits

  spec lost = differences(a, b)
  if lost.count(is_lost => is_lost) <= code.check_digits {
    // Restoring those places would have to give both messages.
    prove is_only_lost(a, a, lost, code.size) and code.restore(a, lost) == a
    prove is_only_lost(a, b, lost, code.size) and code.restore(a, lost) == b  // So a is b.
  }
}

// No two messages stand for the same number.
pub proof fn value_fixes_message(code: Code, a: Digits, b: Digits) {
  require code.is_message(a), code.is_message(b), code.value(a) == code.value(b)

  claim a == b

  spec count = code.location_digits()
  numerals_are_unique(code, 0, a[..count], 0, b[..count])
  two_places_are_fixed(code, code.shortened(a), code.shortened(b), count, count + 1)
}

// The sums point to a digit that's wrong, and to no other.
pub proof fn one_place_explains(
  code: Code,
  sent: Digits,
  heard: Digits,
  wrong: Place,
  place: Place,
) {
  require code.is_short_message(sent),
    same_except(heard, sent, wrong, wrong),
    heard[wrong] < code.prime

  claim code.explains(heard, place) == (place == wrong or heard[wrong] == sent[wrong])

  spec error = Int(heard[wrong]) - sent[wrong]
  spec base = place * (code.plain_sum(sent) / code.prime) - code.weighted_sum(sent) / code.prime
  spec gap = place * code.plain_sum(heard) - code.weighted_sum(heard)
  prove code.plain_sum(heard) == code.plain_sum(sent) + error
  prove gap == base * code.prime + (place - wrong) * error
  if code.explains(heard, place) and place != wrong {
    spec times = gap / code.prime - base
    if place > wrong {
      product_is_not_a_multiple(code, place - wrong, error, times)
    } else {
      product_is_not_a_multiple(code, wrong - place, error, -times)
    }
  }
}

// A code's prime has no factor in common with any size.
pub proof fn word_count_fixes_shape(a: Code, b: Code) {
  require a.prime * a.size == b.prime * b.size

  claim a.size == b.size and a.prime == b.prime

  prove a.size == b.size by { cases a.size }
}

// A difference between two digits, times a distance between two places, is no multiple of the
// prime.
proof fn product_is_not_a_multiple(code: Code, distance: Int, difference: Int, times: Int) {
  require 1 <= distance <= max_size + 1, -code.prime < difference < code.prime
  require distance * difference == times * code.prime

  claim difference == 0

  prove -max_size <= times <= max_size by { cases distance }
  prove difference == 0 by { cases times }
}

// How many times `step` has to be added to `start` to reach a multiple of a small divisor.
spec fn times_to_add(start: Int, step: Int, divisor: Int) -> Int {
  require divisor > 0

  if start % divisor == 0 { return 0 }
  if (start + step) % divisor == 0 { return 1 }
  if (start + 2 * step) % divisor == 0 { return 2 }
  if (start + 3 * step) % divisor == 0 { return 3 }
  if (start + 4 * step) % divisor == 0 { return 4 }
  if (start + 5 * step) % divisor == 0 { 5 } else { 6 }
}

// A step that shares no factor with the divisor passes through every remainder.
proof fn some_small_sum_divides(start: Int, step: Int, divisor: Int) {
  require 1 <= divisor < max_size, 0 <= start < divisor, 0 <= step < divisor
  require step > 0 or divisor == 1, divisor % 2 != 0 or step % 2 != 0, divisor != 6 or step != 3

  spec times = times_to_add(start, step, divisor)

  claim times < divisor and (start + times * step) % divisor == 0
}

proof fn some_sum_divides(code: Code, rest: Int, divisor: Int) {
  require 1 <= divisor < max_size, rest >= 0

  spec start = rest % divisor
  spec step = code.prime % divisor
  spec needed = times_to_add(start, step, divisor)

  claim 0 <= needed < divisor and (rest + needed * code.prime) % divisor == 0

  some_small_sum_divides(start, step, divisor)
}

// How the two sums differ between rows of digits that differ at only two places.
proof fn sums_differ(code: Code, a: Digits, b: Digits, low: Place, high: Place) {
  require low < high, same_except(a, b, low, high)

  spec at_low = Int(a[low]) - b[low]
  spec at_high = Int(a[high]) - b[high]

  claim code.plain_sum(a) - code.plain_sum(b) == at_low + at_high

  claim code.weighted_sum(a) - code.weighted_sum(b) == low * at_low + high * at_high
}

proof fn numerals_are_unique(code: Code, a: Int, after_a: [Digit], b: Int, after_b: [Digit]) {
  require after_a.size == after_b.size, code.followed_by(a, after_a) == code.followed_by(b, after_b)
  require every digit in after_a { digit < code.prime }
  require every digit in after_b { digit < code.prime }
  require a >= 0, b >= 0

  claim a == b and after_a == after_b

  if after_a.size > 0 {
    spec next_a = a * code.prime + after_a[0]
    spec next_b = b * code.prime + after_b[0]
    numerals_are_unique(code, next_a, after_a[1..], next_b, after_b[1..])
  }
}

proof fn same_prime_gives_same_value(a: Code, b: Code, start: Int, digits: [Digit]) {
  require a.prime == b.prime

  claim a.followed_by(start, digits) == b.followed_by(start, digits)
}
