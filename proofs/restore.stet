// Why the sums fix as many unknown digits as there are check digits.
//
// The proofs work on errors, which are the differences between two rows of digits. There's one for
// each place, and then one for each silent digit.

part of checks

spec fn errors_between(ours: Code, a: Digits, theirs: Code, b: Digits) -> [Int] {
  claim result.size == 10
    and every place in 0..max_size { result[place] == Int(a[place]) - b[place] }

  [
    Int(a[0]) - b[0],
    Int(a[1]) - b[1],
    Int(a[2]) - b[2],
    Int(a[3]) - b[3],
    Int(a[4]) - b[4],
    Int(a[5]) - b[5],
    Int(a[6]) - b[6],
    Int(a[7]) - b[7],
    Int(ours.silent[0]) - theirs.silent[0],
    Int(ours.silent[1]) - theirs.silent[1],
  ]
}

spec data Sums { reciprocal: Int, plain: Int, weighted: Int, squared: Int }

spec fn sums_of(e: [Int]) -> Sums {
  require e.size == 10

  Sums {
    reciprocal: 2520 * e[0]
      + 1260 * e[1]
      + 840 * e[2]
      + 630 * e[3]
      + 504 * e[4]
      + 420 * e[5]
      + 360 * e[6]
      + 315 * e[7]
      + 280 * e[8]
      + 252 * e[9],
    plain: e[0] + e[1] + e[2] + e[3] + e[4] + e[5] + e[6] + e[7] + e[8] + e[9],
    weighted: e[1]
      + 2 * e[2]
      + 3 * e[3]
      + 4 * e[4]
      + 5 * e[5]
      + 6 * e[6]
      + 7 * e[7]
      + 8 * e[8]
      + 9 * e[9],
    squared: e[1]
      + 4 * e[2]
      + 9 * e[3]
      + 16 * e[4]
      + 25 * e[5]
      + 36 * e[6]
      + 49 * e[7]
      + 64 * e[8]
      + 81 * e[9],
  }
}

// Each error, times its distance past this place.
spec fn scaled(e: [Int], place: Int) -> [Int] {
  claim result.size == e.size and every at in 0..e.size { result[at] == (at - place) * e[at] }

  range_list(0, e.size).map(at => (at - place) * e[at])
}

spec fn Code.is_multiple(self, n: Int) -> Bool {
  opaque
  n % @prime == 0
}

// Whether these are the errors' sums, modulo the prime. That's only known of the first `powers` of
// the plain, weighted and squared sums, and of the reciprocal one if `has_reciprocal`.
spec fn Code.are_sums(self, lack: Lack, e: [Int], has_reciprocal: Bool, powers: Int) -> Bool {
  e.size == 10
    and (not has_reciprocal or @is_multiple(lack.reciprocal - sums_of(e).reciprocal))
    and (powers < 1 or @is_multiple(lack.plain - sums_of(e).plain))
    and (powers < 2 or @is_multiple(lack.weighted - sums_of(e).weighted))
    and (powers < 3 or @is_multiple(lack.squared - sums_of(e).squared))
}

proof fn multiples_add_up(code: Code, a: Int, x: Int, b: Int, y: Int, total: Int) {
  require code.is_multiple(x), code.is_multiple(y), total == a * x + b * y

  claim code.is_multiple(total)
}

proof fn small_factor_cancels(code: Code, factor: Int, n: Int) {
  require 1 <= factor <= max_size + 1, code.is_multiple(factor * n)

  claim code.is_multiple(n)

  spec times = factor * n / code.prime - factor * (n / code.prime)
  product_is_not_a_multiple(code, factor, n % code.prime, times)
}

proof fn small_multiple_is_zero(code: Code, n: Int) {
  require code.is_multiple(n), -code.prime < n < code.prime

  claim n == 0
}

proof fn quotient_is_found(code: Code, dividend: Int, divisor: Int, quotient: Int) {
  require 1 <= divisor < max_size, Int.min_value() <= dividend <= Int.max_value()
  require code.is_multiple(dividend - divisor * quotient)

  spec found = Int(code.divide(dividend, divisor))

  claim code.is_multiple(found - quotient)

  small_factor_cancels(code, divisor, found - quotient)
}

proof fn sums_are_scaled(e: [Int], place: Int) {
  require e.size == 10, 0 <= place < 10

  spec before = sums_of(e)
  spec after = sums_of(scaled(e, place))

  claim after.reciprocal == 2520 * before.plain - (place + 1) * before.reciprocal
  claim after.plain == before.weighted - place * before.plain
  claim after.weighted == before.squared - place * before.weighted
}

// `rest` is what `Lack.without` gives, but the place may be a silent digit's.
proof fn a_place_drops_out(
  code: Code,
  lack: Lack,
  rest: Lack,
  e: [Int],
  place: Int,
  has_reciprocal: Bool,
  powers: Int,
) {
  require code.are_sums(lack, e, has_reciprocal, powers), 0 <= place < 10, 1 <= powers <= 3
  require rest.reciprocal == 2520 * lack.plain - (place + 1) * lack.reciprocal
  require rest.plain == lack.weighted - place * lack.plain
  require rest.weighted == lack.squared - place * lack.weighted

  claim code.are_sums(rest, scaled(e, place), has_reciprocal, powers - 1)

  spec before = sums_of(e)
  spec after = sums_of(scaled(e, place))
  spec plain = lack.plain - before.plain
  spec weighted = lack.weighted - before.weighted
  sums_are_scaled(e, place)
  if has_reciprocal {
    // Each new sum is a combination of two old ones.
    multiples_add_up(
      code,
      2520,
      plain,
      -place - 1,
      lack.reciprocal - before.reciprocal,
      rest.reciprocal - after.reciprocal,
    )
  }

  if powers > 1 {
    multiples_add_up(code, 1, weighted, -place, plain, rest.plain - after.plain)
  }
}

proof fn sums_of_one_error(e: [Int], place: Int) {
  require e.size == 10, 0 <= place < 10, every at in 0..10 { at == place or e[at] == 0 }

  claim sums_of(e).plain == e[place]
  claim (place + 1) * sums_of(e).reciprocal == 2520 * e[place]
}

proof fn reciprocal_is_undone(code: Code, term: Int, e: [Int], place: Place) {
  require e.size == 10, every at in 0..10 { at == place or e[at] == 0 }
  require code.is_multiple(term - sums_of(e).reciprocal), -(1 << 56) < term < 1 << 56

  claim code.is_multiple(code.undo_reciprocal(term, place) - e[place])

  spec whole = term * (place + 1)
  spec off = term - sums_of(e).reciprocal
  multiples_add_up(code, place + 1, off, 0, off, whole - 3 * (840 * e[place]))
  quotient_is_found(code, whole, 3, 840 * e[place])
  spec by_3 = code.divide(whole, 3)
  quotient_is_found(code, by_3, 4, 210 * e[place])
  spec by_4 = code.divide(by_3, 4)
  quotient_is_found(code, by_4, 5, 42 * e[place])
  spec by_5 = code.divide(by_4, 5)
  quotient_is_found(code, by_5, 6, 7 * e[place])
  quotient_is_found(code, code.divide(by_5, 6), 7, e[place])
}

// An extra digit that was heard right gives one more of the errors' sums.
proof fn lack_has_the_sums(
  code: Code,
  sent: Digits,
  digits: Digits,
  place: Place,
  has_reciprocal: Bool,
  powers: Int,
) {
  spec end = code.short_size()

  require code.is_message(sent), code.check_digits > 2
  require powers < 3 or digits[end] == sent[end]
  require not has_reciprocal or (code.check_digits > 3 and digits[end + 1] == sent[end + 1])

  spec e = errors_at(code, sent, digits, place)

  claim code.are_sums(code.lack(digits, place), e, has_reciprocal, powers)

  spec short = code.shortened(sent)
  spec lack = code.lack(digits, place)
  prove lack.plain - sums_of(e).plain == -code.plain_sum(short)
  prove lack.weighted - sums_of(e).weighted == -code.weighted_sum(short)
  prove lack.squared - sums_of(e).squared == digits[end] - code.squared_sum(short)
  prove not has_reciprocal
    or lack.reciprocal - sums_of(e).reciprocal == digits[end + 1] - code.reciprocal_sum(short)
}

// The errors that `Code.lack` sees, which include the whole digit at this place.
spec fn errors_at(code: Code, sent: Digits, digits: Digits, place: Place) -> [Int] {
  var short = code.shortened(digits)
  short[place] = 0
  errors_between(code, code.shortened(sent), code, short)
}

proof fn fourth_digit_is_found(
  code: Code,
  sent: Digits,
  digits: Digits,
  a: Place,
  b: Place,
  c: Place,
  d: Place,
) {
  require code.is_message(sent), code.check_digits == 4, a < b < c < d < code.short_size()
  require every at in 0..max_size {
    at == a or at == b or at == c or at == d or digits[at] == sent[at]
  }

  claim code.fourth_digit(digits, a, b, c, d) == sent[d]

  spec lack = code.lack(digits, d)
  spec e = errors_at(code, sent, digits, d)
  lack_has_the_sums(code, sent, digits, d, true, 3)
  prove e[d] == sent[d]
    and every at in 0..10 { at == a or at == b or at == c or at == d or e[at] == 0 }

  spec three = scaled(e, a)
  spec two = scaled(three, b)
  spec one = scaled(two, c)
  spec rest = lack.without(a).without(b).without(c)
  a_place_drops_out(code, lack, lack.without(a), e, a, true, 3)
  a_place_drops_out(code, lack.without(a), lack.without(a).without(b), three, b, true, 2)
  a_place_drops_out(code, lack.without(a).without(b), rest, two, c, true, 1)
  reciprocal_is_undone(code, rest.reciprocal, one, d)

  spec multiple = code.undo_reciprocal(rest.reciprocal, d)
  quotient_is_found(code, multiple, d - c, two[d])
  quotient_is_found(code, code.divide(multiple, d - c), d - b, three[d])
  quotient_is_found(code, code.divide(code.divide(multiple, d - c), d - b), d - a, e[d])
  small_multiple_is_zero(code, code.fourth_digit(digits, a, b, c, d) - e[d])
}

proof fn third_digit_is_found(
  code: Code,
  sent: Digits,
  digits: Digits,
  a: Place,
  b: Place,
  c: Place,
  by_reciprocal: Bool,
) {
  spec unused = if by_reciprocal { code.short_size() } else { code.short_size() + 1 }

  require code.is_message(sent),
    code.check_digits > 2 + Int(by_reciprocal),
    a < b < c < code.short_size()
  require every at in 0..max_size {
    at == a or at == b or at == c or (at == unused and at < code.size) or digits[at] == sent[at]
  }

  claim code.third_digit(digits, a, b, c, by_reciprocal) == sent[c]

  spec powers = if by_reciprocal { 2 } else { 3 }
  spec lack = code.lack(digits, c)
  spec e = errors_at(code, sent, digits, c)
  lack_has_the_sums(code, sent, digits, c, by_reciprocal, powers)
  prove e[c] == sent[c] and every at in 0..10 { at == a or at == b or at == c or e[at] == 0 }

  spec two = scaled(e, a)
  spec one = scaled(two, b)
  spec rest = lack.without(a).without(b)
  a_place_drops_out(code, lack, lack.without(a), e, a, by_reciprocal, powers)
  a_place_drops_out(code, lack.without(a), rest, two, b, by_reciprocal, powers - 1)
  if by_reciprocal {
    reciprocal_is_undone(code, rest.reciprocal, one, c)
  } else {
    sums_of_one_error(one, c)
  }

  spec multiple = if by_reciprocal { code.undo_reciprocal(rest.reciprocal, c) } else { rest.plain }
  quotient_is_found(code, multiple, c - b, two[c])
  quotient_is_found(code, code.divide(multiple, c - b), c - a, e[c])
  small_multiple_is_zero(code, code.third_digit(digits, a, b, c, by_reciprocal) - e[c])
}

const no_lack = Lack { reciprocal: 0, plain: 0, weighted: 0, squared: 0 }

proof fn messages_lack_nothing(
  theirs: Code,
  ours: Code,
  sent: Digits,
  found: Digits,
  has_reciprocal: Bool,
  powers: Int,
) {
  spec end = ours.short_size()

  require ours.prime == theirs.prime, ours.size == theirs.size
  require ours.check_digits == theirs.check_digits, ours.check_digits > 2
  require theirs.is_message(sent), ours.is_message(found)
  require powers < 3 or found[end] == sent[end]
  require not has_reciprocal or (ours.check_digits > 3 and found[end + 1] == sent[end + 1])

  spec a = ours.shortened(found)
  spec b = theirs.shortened(sent)
  spec e = errors_between(ours, a, theirs, b)

  claim ours.are_sums(no_lack, e, has_reciprocal, powers)

  same_remainders(ours, theirs.plain_sum(b), ours.plain_sum(a), -sums_of(e).plain)
  same_remainders(ours, theirs.weighted_sum(b), ours.weighted_sum(a), -sums_of(e).weighted)
  if powers > 2 {
    same_remainders(ours, theirs.squared_sum(b), ours.squared_sum(a), -sums_of(e).squared)
  }

  if has_reciprocal {
    same_remainders(ours, theirs.reciprocal_sum(b), ours.reciprocal_sum(a), -sums_of(e).reciprocal)
  }
}

proof fn same_remainders(code: Code, a: Int, b: Int, difference: Int) {
  require a % code.prime == b % code.prime, difference == a - b

  claim code.is_multiple(difference)
}

// If more sums are multiples of the prime than there are other errors, this error is one too.
proof fn error_is_a_multiple(
  code: Code,
  e: [Int],
  others: [Int],
  place: Int,
  has_reciprocal: Bool,
  powers: Int,
) {
  require code.are_sums(no_lack, e, has_reciprocal, powers), 0 <= place < 10, 0 <= powers <= 3
  require others.size < Int(has_reciprocal) + powers
  require every other in others { 0 <= other < 10 and other != place }
  require every at in 0..10 { e[at] == 0 or at == place or others.has(at) }
  decreases others.size

  claim code.is_multiple(e[place])

  if others.size > 0 {
    spec distance = place - others[0]
    spec rest = scaled(e, others[0])
    a_place_drops_out(code, no_lack, no_lack, e, others[0], has_reciprocal, powers)
    error_is_a_multiple(code, rest, others[1..], place, has_reciprocal, powers - 1)

    // The sign of their distance makes no difference.
    multiples_add_up(code, distance.sign(), rest[place], 0, rest[place], distance.abs() * e[place])

    // Dropping the other place multiplied this error by their distance, which the prime doesn't
    // divide.
    small_factor_cancels(code, distance.abs(), e[place])
  } else if powers == 0 {
    // Just the reciprocal sum is left, and 2520 is 5 * 7 * 8 * 9.
    sums_of_one_error(e, place)
    small_factor_cancels(code, 5, 504 * e[place])
    small_factor_cancels(code, 7, 72 * e[place])
    small_factor_cancels(code, 8, 9 * e[place])  // The prime is odd.
    small_factor_cancels(code, 9, e[place])
  }
}
