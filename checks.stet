// The arithmetic of the check words: a Reed-Solomon code over the integers modulo a prime.
//
// A message is a row of digits, each below the prime. A short message has two check digits, and is
// valid when both of these sums are multiples of the prime:
//
//   plain      d[0] + d[1] +     d[2] + … +     silent[0] +     silent[1]
//   weighted          d[1] + 2 * d[2] + … + 8 * silent[0] + 9 * silent[1]
//
// Two equations fix any two unknown digits, so valid messages differ in at least three places. One
// digit that's off by e adds e to the plain sum and place * e to the weighted one, which shows both
// where it is and how to mend it.
//
// The two silent digits are never read out, since both ends should know them. They have the places
// 8 and 9, past the end of any message, so one that differs isn't taken for a wrong word.
//
// A third and a fourth check digit go on the end of a short message. They're these sums of it,
// modulo the prime, in which a digit is multiplied by place² and by 2520 / (place + 1):
//
//   squared                         d[1] +   4 * d[2] + … +  64 * silent[0] +  81 * silent[1]
//   shared     2520 * d[0] + 1260 * d[1] + 840 * d[2] + … + 280 * silent[0] + 252 * silent[1]
//
// From shared to plain to weighted to squared, each sum has one more power of the place. So with
// either extra digit or both, the sums fix as many unknown digits as there are check digits.

part restore, proofs/checks, proofs/restore

pub const min_checks = 2
pub const max_checks = 4
pub const max_size = 8

// The smallest prime that divides no distance between two places, and the largest that fits a u16.
pub const min_prime = 11
pub const max_prime = 65_521

pub type Place = Int where 0 <= it < max_size
pub type Digit = u16

// A shorter message is padded with zeros, which add nothing to either sum.
pub type Digits = [Digit; max_size]

pub type CheckDigits = Int where min_checks <= it <= max_checks
pub type MessageSize = Int where min_checks < it <= max_size
pub type Prime = Int where min_prime <= it <= max_prime

// The only divisors that the code ever needs are distances between places, so these are the only
// factors that it has to rule out.
pub type Code {
  pub readonly prime: Prime,
  pub readonly size: MessageSize,
  pub readonly check_digits: CheckDigits,
  pub readonly silent: [Digit; 2],
} where check_digits < size, prime % 2 != 0, prime % 3 != 0, prime % 5 != 0, prime % 7 != 0

// How many digits come before the check digits.
pub fn Code.location_digits(self) -> Int { @size - @check_digits }

// How many digits come before the extra check digits.
pub fn Code.short_size(self) -> Int { @location_digits() + min_checks }

pub spec fn Code.is_short_message(self, d: Digits) -> Bool {
  @has_digits(d, @short_size()) and @plain_sum(d) % @prime == 0 and @weighted_sum(d) % @prime == 0
}

pub spec fn Code.is_message(self, d: Digits) -> Bool {
  short = @shortened(d)
  @has_digits(d, @size)
    and @is_short_message(short)
    and (@check_digits < 3 or d[@short_size()] == @squared_sum(short) % @prime)
    and (@check_digits < 4 or d[@short_size() + 1] == @shared_sum(short) % @prime)
}

// Whether there are this many digits below the prime, and then only padding.
pub spec fn Code.has_digits(self, d: Digits, count: Int) -> Bool {
  every place in 0..max_size {
    if place < count { d[place] < @prime } else { d[place] == 0 }
  }
}

pub spec fn Code.covers(self, a: Int, b: Int) -> Bool {
  @silent[0] == a.floor_mod(@prime) and @silent[1] == b.floor_mod(@prime)
}

// How many messages there are.
pub spec fn Code.capacity(self) -> Int { @prime.power(@location_digits()) }

pub spec fn Code.is_smallest_for(self, count: Int) -> Bool {
  is_prime(@prime) and count <= @capacity() and every smaller in min_prime..@prime {
    not is_prime(smaller) or smaller.power(@location_digits()) < count
  }
}

// The number that a message stands for: its digits before the check digits, in base `prime`.
pub spec fn Code.value(self, d: Digits) -> Int { @followed_by(0, d[..@location_digits()]) }

// The number that's written as `start`, with these digits after it.
pub spec fn Code.followed_by(self, start: Int, digits: [Digit]) -> Int {
  claim if start >= 0 { result >= start }

  if digits.size == 0 { start } else { @followed_by(start * @prime + digits[0], digits[1..]) }
}

pub spec fn same_except(a: Digits, b: Digits, i: Int, j: Int) -> Bool {
  every place in 0..max_size { place == i or place == j or a[place] == b[place] }
}

// Whether the two sums are off by what a wrong digit at this place would add.
pub spec fn Code.explains(self, d: Digits, place: Int) -> Bool {
  (place * @plain_sum(d) - @weighted_sum(d)) % @prime == 0
}

// Returns the code with the smallest prime that has at least `count` messages of this size, or none
// if max_prime is too small. Its silent digits stand for the two `covered` numbers.
pub fn Code.smallest(
  count: Int,
  size: MessageSize,
  covered: (Int, Int) = (0, 0),
  check_digits: CheckDigits = min_checks,
) -> Code? {
  require check_digits < size

  claim if result is some(code) { code.check_digits == check_digits }
  claim if result is some(code) { code.size == size and count <= code.capacity() }
  claim if result is some(code) {
    code.covers(covered.0, covered.1) and code.is_smallest_for(count)
  }

  for prime in min_prime..=max_prime {
    // A power that overflows is more than any count.
    is_enough = match prime.checked_pow(size - check_digits) {
      some(messages) => messages >= count
      none => true
    }

    if is_enough and is_prime(prime) {
      silent = [u16(covered.0.floor_mod(prime)), u16(covered.1.floor_mod(prime))]
      return Code { prime, size, check_digits, silent }
    }
  }

  none
}

fn is_prime(n: Prime) -> Bool {
  for factor in 2..=n.isqrt() {
    if n % factor == 0 { return false }
  }

  true
}

// Writes a number in base `prime`, highest digit first, and adds the check digits.
pub fn Code.encode(self, number: Int) -> Digits {
  require number >= 0
  proved require number < @capacity()

  claim never panics
  claim @is_message(result)
  claim @value(result) == number

  var digits: Digits = [0; max_size], rest = number
  for place in reverse 0..@location_digits() {
    invariant 0 <= rest < @prime.power(place)
    invariant @followed_by(rest, digits[place..@location_digits()]) == number

    digits[place] = u16(rest % @prime)
    rest /= @prime
  }

  if rest > 0 { panic("the number has more digits than the code holds") }
  short = @fill(digits, @short_size() - 2, @short_size() - 1)

  // Even with nothing to add, the call would make encoding a third slower.
  if @check_digits == min_checks { short } else { @lengthened(short) }
}

// Adds the extra check digits, if there are any, to a short message.
fn Code.lengthened(self, short: Digits) -> Digits {
  claim never panics
  claim if @is_short_message(short) { @is_message(result) and @shortened(result) == short }

  var digits = short
  if @check_digits > 2 { digits[@short_size()] = u16(@squared_sum(short) % @prime) }
  if @check_digits > 3 { digits[@short_size() + 1] = u16(@shared_sum(short) % @prime) }
  digits
}

pub fn Code.shortened(self, digits: Digits) -> Digits {
  var short = digits
  if @check_digits > 2 { short[@short_size()] = 0 }
  if @check_digits > 3 { short[@short_size() + 1] = 0 }
  short
}

// Returns the number that a message stands for, or none if it's too large for an Int.
pub fn Code.number(self, digits: Digits) -> Int? {
  claim if result is some(number) {
    number == @value(digits)
  } else {
    @value(digits) > Int.max_value()
  }

  var number = 0
  for digit in digits[..@location_digits()] {
    number = try (try number.checked_mul(@prime)).checked_add(digit)
  }

  number
}

// Returns the valid short message that has these digits everywhere but at two places.
pub fn Code.fill(self, digits: Digits, low: Place, high: Place) -> Digits {
  require low < high

  claim same_except(result, digits, low, high)
  claim result[low] < @prime and result[high] < @prime
  claim @plain_sum(result) % @prime == 0 and @weighted_sum(result) % @prime == 0

  var filled = digits
  filled[low] = 0
  filled[high] = 0
  plain = @plain_sum(filled)
  spec blank = filled

  // Subtracting `low` times the first equation from the second leaves only the digit at `high`.
  at_high = @divide(low * plain - @weighted_sum(filled), high - low)
  filled[high] = at_high
  filled[low] = u16((-plain - at_high).floor_mod(@prime))

  proof sums_differ(self, filled, blank, low, high)
  filled
}

// Returns the first place at which changing a digit could make a short message valid.
pub fn Code.find_wrong(self, digits: Digits) -> Place? {
  claim if result is some(place) {
    place < @size and @explains(digits, place)
  } else {
    every place in 0..@size { not @explains(digits, place) }
  }

  plain = @plain_sum(digits)
  weighted = @weighted_sum(digits)
  for place in 0..@size {
    if (place * plain - weighted) % @prime == 0 { return place }
  }

  none
}

// Divides modulo the prime, by adding the prime until the division is exact.
fn Code.divide(self, dividend: Int, divisor: Int) -> Digit {
  require 1 <= divisor < max_size

  claim never panics
  claim result < @prime and (Int(result) * divisor - dividend) % @prime == 0

  rest = dividend.floor_mod(@prime)
  proof some_sum_divides(self, rest, divisor)
  for times in 0..divisor {
    invariant times <= times_to_add(rest % divisor, @prime % divisor, divisor)

    multiple = rest + times * @prime
    if multiple % divisor == 0 { return u16(multiple / divisor) }
  }

  panic("the prime has no factor below max_size")
}

fn Code.plain_sum(self, d: Digits) -> Int {
  Int(d[0]) + d[1] + d[2] + d[3] + d[4] + d[5] + d[6] + d[7] + @silent[0] + @silent[1]
}

fn Code.weighted_sum(self, d: Digits) -> Int {
  Int(d[1])
    + 2 * Int(d[2])
    + 3 * Int(d[3])
    + 4 * Int(d[4])
    + 5 * Int(d[5])
    + 6 * Int(d[6])
    + 7 * Int(d[7])
    + 8 * Int(@silent[0])
    + 9 * Int(@silent[1])
}

fn Code.squared_sum(self, d: Digits) -> Int {
  Int(d[1])
    + 4 * Int(d[2])
    + 9 * Int(d[3])
    + 16 * Int(d[4])
    + 25 * Int(d[5])
    + 36 * Int(d[6])
    + 49 * Int(d[7])
    + 64 * Int(@silent[0])
    + 81 * Int(@silent[1])
}

// 2520 is the least number that 1 to 10 all divide, so it has no factor in common with the prime.
fn Code.shared_sum(self, d: Digits) -> Int {
  2520 * Int(d[0])
    + 1260 * Int(d[1])
    + 840 * Int(d[2])
    + 630 * Int(d[3])
    + 504 * Int(d[4])
    + 420 * Int(d[5])
    + 360 * Int(d[6])
    + 315 * Int(d[7])
    + 280 * Int(@silent[0])
    + 252 * Int(@silent[1])
}

// Two short messages that agree everywhere else can't differ at just two places.
pub proof fn two_places_are_fixed(code: Code, a: Digits, b: Digits, low: Place, high: Place) {
  require code.is_short_message(a),
    code.is_short_message(b),
    low < high,
    same_except(a, b, low, high)

  claim a == b

  spec at_low = Int(a[low]) - b[low]
  spec at_high = Int(a[high]) - b[high]
  spec plain = code.plain_sum(a) / code.prime - code.plain_sum(b) / code.prime
  spec weighted = code.weighted_sum(a) / code.prime - code.weighted_sum(b) / code.prime
  prove at_low + at_high == plain * code.prime
  product_is_not_a_multiple(code, high - low, at_high, weighted - low * plain)
}

// Adding check digits changes none of the earlier digits.
pub proof fn longer_message_begins_with_shorter(shorter: Code, longer: Code, a: Digits, b: Digits) {
  require shorter.is_extended_by(longer), shorter.is_message(a), longer.is_message(b)
  require shorter.value(a) == longer.value(b)

  claim every place in 0..shorter.size { a[place] == b[place] }

  spec count = shorter.location_digits()
  same_prime_gives_same_value(shorter, longer, 0, b[..count])
  numerals_are_unique(shorter, 0, a[..count], 0, b[..count])
  two_places_are_fixed(shorter, shorter.shortened(a), longer.shortened(b), count, count + 1)
}

pub spec fn Code.is_extended_by(self, longer: Code) -> Bool {
  @prime == longer.prime
    and @silent[0] == longer.silent[0]
    and @silent[1] == longer.silent[1]
    and @location_digits() == longer.location_digits()
    and @check_digits < longer.check_digits
}

pub spec fn differences(a: Digits, b: Digits) -> Places {
  [
    a[0] != b[0],
    a[1] != b[1],
    a[2] != b[2],
    a[3] != b[3],
    a[4] != b[4],
    a[5] != b[5],
    a[6] != b[6],
    a[7] != b[7],
  ]
}

// Two messages differ in more places than there are check digits.
pub proof fn messages_are_apart(code: Code, a: Digits, b: Digits) {
  require code.is_message(a), code.is_message(b), a != b

  claim differences(a, b).count(differs => differs) > code.check_digits

  spec lost = differences(a, b)
  if lost.count(is_lost => is_lost) <= code.check_digits {
    // Restoring those places would have to give both messages.
    prove is_only_lost(a, a, lost, code.size) and code.restore(a, lost) == a
    prove is_only_lost(a, b, lost, code.size) and code.restore(a, lost) == b  // So a is b.
  }
}

// No two messages stand for the same number.
pub proof fn value_fixes_message(code: Code, a: Digits, b: Digits) {
  require code.is_message(a), code.is_message(b), code.value(a) == code.value(b)

  claim a == b

  spec count = code.location_digits()
  numerals_are_unique(code, 0, a[..count], 0, b[..count])
  two_places_are_fixed(code, code.shortened(a), code.shortened(b), count, count + 1)
}

// The sums point to a digit that's wrong, and to no other.
pub proof fn one_place_explains(
  code: Code,
  sent: Digits,
  heard: Digits,
  wrong: Place,
  place: Place,
) {
  require code.is_short_message(sent),
    same_except(heard, sent, wrong, wrong),
    heard[wrong] < code.prime

  claim code.explains(heard, place) == (place == wrong or heard[wrong] == sent[wrong])

  spec error = Int(heard[wrong]) - sent[wrong]
  spec base = place * (code.plain_sum(sent) / code.prime) - code.weighted_sum(sent) / code.prime
  spec gap = place * code.plain_sum(heard) - code.weighted_sum(heard)
  prove code.plain_sum(heard) == code.plain_sum(sent) + error
  prove gap == base * code.prime + (place - wrong) * error
  if code.explains(heard, place) and place != wrong {
    spec times = gap / code.prime - base
    if place > wrong {
      product_is_not_a_multiple(code, place - wrong, error, times)
    } else {
      product_is_not_a_multiple(code, wrong - place, error, -times)
    }
  }
}

// No short message is valid with other silent digits. If just one differs, no wrong digit explains
// that.
pub proof fn silent_digits_are_checked(theirs: Code, ours: Code, sent: Digits, place: Place) {
  require theirs.is_short_message(sent), ours.prime == theirs.prime

  spec first = Int(ours.silent[0]) - theirs.silent[0]
  spec second = Int(ours.silent[1]) - theirs.silent[1]

  require -ours.prime < first < ours.prime, -ours.prime < second < ours.prime
  require first != 0 or second != 0

  claim not ours.is_short_message(sent)
  claim if first == 0 or second == 0 { not ours.explains(sent, place) }

  spec plain = theirs.plain_sum(sent) / ours.prime
  spec weighted = theirs.weighted_sum(sent) / ours.prime
  prove ours.weighted_sum(sent) == weighted * ours.prime + 8 * first + 9 * second
  if ours.is_short_message(sent) {
    spec more_plain = ours.plain_sum(sent) / ours.prime - plain
    spec more_weighted = ours.weighted_sum(sent) / ours.prime - weighted
    product_is_not_a_multiple(ours, 1, second, more_weighted - 8 * more_plain)

    // The second digits are the same, so the plain sum shows that the first are too.
    product_is_not_a_multiple(ours, 1, first, more_plain)
  }

  if ours.explains(sent, place) {
    spec gap = place * ours.plain_sum(sent) - ours.weighted_sum(sent)
    spec times = place * plain - weighted - gap / ours.prime

    // Neither silent place is this one, so one difference alone can't make this a multiple.
    prove (8 - place) * first + (9 - place) * second == times * ours.prime by { cases place }
    if second == 0 { product_is_not_a_multiple(ours, 8 - place, first, times) }
    if first == 0 { product_is_not_a_multiple(ours, 9 - place, second, times) }
  }
}

// With extra check digits, other silent digits can't be taken for wrong words that are few enough
// to mend.
pub proof fn extra_digits_check_the_silent_ones(
  theirs: Code,
  ours: Code,
  sent: Digits,
  found: Digits,
) {
  require ours.prime == theirs.prime, ours.size == theirs.size
  require ours.check_digits == theirs.check_digits, ours.check_digits > 2
  require theirs.is_message(sent), ours.is_message(found)
  require every n in 0..2 {
    ours.silent[n] < ours.prime and theirs.silent[n] < ours.prime
  }

  require ours.silent[0] != theirs.silent[0] or ours.silent[1] != theirs.silent[1]

  claim 2 * differences(sent, found).count(differs => differs) > ours.check_digits

  spec differ = differences(sent, found)
  if 2 * differ.count(differs => differs) <= ours.check_digits {
    spec end = ours.short_size()
    spec e = errors_between(ours, ours.shortened(found), theirs, theirs.shortened(sent))
    spec has_shared = ours.check_digits > 3 and not differ[end + 1]
    spec powers = if differ[end] { 2 } else { 3 }
    messages_lack_nothing(theirs, ours, sent, found, has_shared, powers)

    // The errors that aren't silent are at these places, and each takes one sum to drop.
    spec low = next_lost(differ, 0, end)
    spec high = next_lost(differ, min(low + 1, end), end)
    prove every at in 0..max_size { e[at] == 0 or (at < end and (at == low or at == high)) }
    prove Int(has_shared) + powers >= 2 + Int(low < end) + Int(high < end)
    spec wrong: [Int] =
      (if low < end { [low] } else { [] }) + (if high < end { [high] } else { [] })
    error_is_a_multiple(ours, e, wrong + [8], 9, has_shared, powers)
    error_is_a_multiple(ours, e, wrong + [9], 8, has_shared, powers)
    small_multiple_is_zero(ours, e[8])
    small_multiple_is_zero(ours, e[9])
  }
}

// A code's prime has no factor in common with any size.
pub proof fn word_count_fixes_shape(a: Code, b: Code) {
  require a.prime * a.size == b.prime * b.size

  claim a.size == b.size and a.prime == b.prime

  prove a.size == b.size by { cases a.size }
}
