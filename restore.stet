// Fills in as many lost digits as a message has check digits.

part of checks

// Which places of a message are meant.
pub type Places = [Bool; max_size]

// What the lost digits have to add to each sum, modulo the prime.
data Lack { shared: Int, plain: Int, weighted: Int, squared: Int }

// Returns a valid message. If there's one that has these digits wherever they aren't lost, it's
// that one.
pub fn Code.restore(self, digits: Digits, lost: Places) -> Digits {
  require lost.count(is_lost => is_lost) <= @check_digits

  // These four places cover the lost ones. An extra digit that the code doesn't have counts as
  // lost.
  end = @short_size()
  a = next_lost(lost, 0, end - 2)
  b = next_lost(lost, a + 1, end - 1)
  c = next_lost(lost, b + 1, end)
  d = next_lost(lost, c + 1, end + 1)

  // Each extra digit that isn't lost gives one more of the others, until just two are left.
  var known = digits
  if d < end { known[d] = @fourth_digit(known, a, b, c, d) }
  if c < end { known[c] = @third_digit(known, a, b, c, by_shares: d == end) }
  @lengthened(@fill(@shortened(known), a, b))
}

// Returns the first lost place from `start` on, or `last` if there's none before that.
fn next_lost(lost: Places, start: Int, last: Int) -> Int {
  for place in start..last {
    if lost[place] { return place }
  }

  last
}

// Returns the digit at `d`, whatever those at `a`, `b` and `c` are. It takes both extra digits.
fn Code.fourth_digit(self, digits: Digits, a: Place, b: Place, c: Place, d: Place) -> Digit {
  lack = @lack(digits, d).without(a).without(b).without(c)
  @divide(@divide(@divide(@unshared(lack.shared, d), d - a), d - b), d - c)
}

// Returns the digit at `c`, whatever those at `a` and `b` are. It takes either extra digit.
fn Code.third_digit(self, digits: Digits, a: Place, b: Place, c: Place, by_shares: Bool) -> Digit {
  lack = @lack(digits, c).without(a).without(b)
  multiple = if by_shares { @unshared(lack.shared, c) } else { lack.plain }
  @divide(@divide(multiple, c - a), c - b)
}

// What the sums lack once the digit at this place is left out.
fn Code.lack(self, digits: Digits, place: Place) -> Lack {
  var short = @shortened(digits)
  short[place] = 0
  Lack {
    shared: if @check_digits > 3 { digits[@short_size() + 1] - @shared_sum(short) } else { 0 },
    plain: -@plain_sum(short),
    weighted: -@weighted_sum(short),
    squared: digits[@short_size()] - @squared_sum(short),
  }
}

// Multiplies each digit by its distance past this place, so that the one at the place drops out.
// Each new sum takes two of the old, so the highest of those that were known is used up.
fn Lack.without(self, place: Place) -> Lack {
  Lack {
    shared: 2520 * @plain - (place + 1) * @shared,
    plain: @weighted - place * @plain,
    weighted: @squared - place * @weighted,
    squared: 0,
  }
}

// Returns the digit that adds this much to the shared sum at this place.
fn Code.unshared(self, share: Int, place: Place) -> Int {
  // 2520 is 3 * 4 * 5 * 6 * 7.
  @divide(@divide(@divide(@divide(@divide(share * (place + 1), 3), 4), 5), 6), 7)
}
