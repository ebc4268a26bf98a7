// Fills in as many lost digits as a message has check digits.

part of checks

// Which places of a message are meant.
pub type Places = [Bool; max_size]

// What the lost digits have to add to each sum, modulo the prime.
data Lack { reciprocal: Int, plain: Int, weighted: Int, squared: Int }

pub spec fn is_only_lost(digits: Digits, sent: Digits, lost: Places, size: Int) -> Bool {
  every place in 0..max_size {
    digits[place] == sent[place] or (lost[place] and place < size)
  }
}

// Returns a valid message. If there's one that has these digits wherever they aren't lost, it's
// that one.
pub fn Code.restore(self, digits: Digits, lost: Places) -> Digits {
  require lost.count(is_lost => is_lost) <= @check_digits

  claim never panics
  claim if @has_digits(digits, @size) { @is_message(result) }
  claim every sent: Digits {
    if @is_message(sent) and is_only_lost(digits, sent, lost, @size) { result == sent }
  }

  // These four places cover the lost ones. An extra digit that the code doesn't have counts as
  // lost.
  end = @short_size()
  a = next_lost(lost, 0, end - 2)
  b = next_lost(lost, a + 1, end - 1)
  c = next_lost(lost, b + 1, end)
  prove c == end or @check_digits > 2
  d = next_lost(lost, c + 1, end + 1)

  prove d == end + 1 or @check_digits > 3
  prove every at in 0..@size { not lost[at] or at == a or at == b or at == c or at == d }

  // Each extra digit that isn't lost gives one more of the others, until just two are left.
  var known = digits
  if d < end { known[d] = @fourth_digit(known, a, b, c, d) }
  spec with_fourth = known
  if c < end {
    known[c] = @third_digit(known, a, b, c, by_reciprocal: d == end)
  }

  short = @fill(@shortened(known), a, b)

  prove every sent: Digits {
    if @is_message(sent) and is_only_lost(digits, sent, lost, @size) { short == @shortened(sent) }
  } by {
    if d < end { fourth_digit_is_found(self, sent, digits, a, b, c, d) }
    if c < end {
      third_digit_is_found(self, sent, with_fourth, a, b, c, d == end)
    }

    two_places_are_fixed(self, short, @shortened(sent), a, b)
  }

  @lengthened(short)
}

// Returns the first lost place from `start` on, or `last` if there's none before that.
fn next_lost(lost: Places, start: Int, last: Int) -> Int {
  proved require 0 <= start <= last, start == last or last <= max_size

  claim never panics
  claim start <= result <= last and (result == last or lost[result])
  claim every place in start..result { not lost[place] }

  for place in start..last {
    if lost[place] { return place }
  }

  last
}

// Returns the digit at `d`, whatever those at `a`, `b` and `c` are. It takes both extra digits.
fn Code.fourth_digit(self, digits: Digits, a: Place, b: Place, c: Place, d: Place) -> Digit {
  proved require @check_digits == 4, a < b < c < d

  claim never panics
  claim result < @prime

  lack = @lack(digits, d).without(a).without(b).without(c)
  @divide(@divide(@divide(@undo_reciprocal(lack.reciprocal, d), d - c), d - b), d - a)
}

// Returns the digit at `c`, whatever those at `a` and `b` are. It takes the squared sum, or
// with `by_reciprocal`, the reciprocal one.
fn Code.third_digit(
  self,
  digits: Digits,
  a: Place,
  b: Place,
  c: Place,
  by_reciprocal: Bool,
) -> Digit {
  proved require @check_digits > 2, a < b < c

  claim never panics
  claim result < @prime

  lack = @lack(digits, c).without(a).without(b)
  multiple = if by_reciprocal { @undo_reciprocal(lack.reciprocal, c) } else { lack.plain }
  @divide(@divide(multiple, c - b), c - a)
}

// What the sums lack once the digit at this place is left out.
fn Code.lack(self, digits: Digits, place: Place) -> Lack {
  var short = @shortened(digits)
  short[place] = 0
  Lack {
    reciprocal: if @check_digits > 3 {
      digits[@short_size() + 1] - @reciprocal_sum(short)
    } else {
      0
    },
    plain: -@plain_sum(short),
    weighted: -@weighted_sum(short),
    squared: digits[@short_size()] - @squared_sum(short),
  }
}

// Multiplies each digit by its distance past this place, so that the one at the place drops out.
// Each new sum takes two of the old, so the highest of those that were known is used up.
fn Lack.without(self, place: Place) -> Lack {
  Lack {
    reciprocal: 2520 * @plain - (place + 1) * @reciprocal,
    plain: @weighted - place * @plain,
    weighted: @squared - place * @weighted,
    squared: 0,
  }
}

// Returns the digit that adds this much to the reciprocal sum at this place.
fn Code.undo_reciprocal(self, term: Int, place: Place) -> Int {
  // 2520 is 3 * 4 * 5 * 6 * 7.
  @divide(@divide(@divide(@divide(@divide(term * (place + 1), 3), 4), 5), 6), 7)
}
