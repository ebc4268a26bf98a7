import random

import ./checks { CheckDigits }

// Every valid message of two digits below 11 and their check digits, straight from the sums.
fn all_messages(check_digits: CheckDigits) -> List<Digits> {
  var found = List<Digits>()
  for n in 0..11 * 11 * 11 * 11 {
    (a, b, c, d) = (n % 11, n / 11 % 11, n / 121 % 11, n / 1331)
    if (a + b + c + d) % 11 == 0 and (b + 2 * c + 3 * d) % 11 == 0 {
      e = if check_digits > 2 { (b + 4 * c + 9 * d) % 11 } else { 0 }
      f = if check_digits > 3 { (2520 * a + 1260 * b + 840 * c + 630 * d) % 11 } else { 0 }
      found.push([u16(a), u16(b), u16(c), u16(d), u16(e), u16(f), 0, 0])
    }
  }

  found
}

const messages_by_extras: List<List<Digits>> = [all_messages(2), all_messages(3), all_messages(4)]

// Each pair is a place and a digit, and no pair is given twice.
fn check_against_search(heard: [(Int, Digit)], check_digits: CheckDigits = 2) {
  size = 2 + check_digits
  code = Code.smallest(1, size, check_digits: check_digits) else panic("no such code")
  var slots = empty_slots(code)
  for (place, digit) in heard { slots[place] = slots[place].adding(digit) }

  messages = messages_by_extras[check_digits - 2]
  fits = messages.map(message => heard.count(((place, digit)) => message[place] == digit))
  best = fits.find_max_by(fit => fit) else panic("no messages")
  missing = size - fits[best]
  stray = heard.size - fits[best]
  is_crowded = heard.any(((place, _)) => heard.count(pair => pair.0 == place) > check_digits)
  if missing + stray <= check_digits and not is_crowded {
    expect solve(code, slots) == messages[best]
    expect fits.count(fit => fit == fits[best]) == 1
  } else {
    expect solve(code, slots) is none
  }
}

test "every hearing with at most a word for each place agrees with a search" {
  for n in 0..12 * 12 * 12 * 12 {
    var heard = List<(Int, Digit)>()
    for place in 0..4 {
      digit = n / 12.pow(place) % 12
      if digit < 11 { heard.push((place, u16(digit))) }
    }

    check_against_search(heard)
  }
}

test "a message with words lost and added agrees with a search" (n: u8, lost: u8, added: List<u8>) {
  check_digits: CheckDigits = each(2..=4)
  size = 2 + check_digits
  sent = messages_by_extras[check_digits - 2][n % 121]
  var heard = List<(Int, Digit)>()
  for place in 0..size {
    if (lost >> place) & 1 == 0 { heard.push((place, sent[place])) }
  }

  for each in added { heard.push_unique((Int(each) % size, u16(each % 11))) }
  check_against_search(heard, check_digits)
}

test "with extra check digits, every pattern of damage agrees with a search" {
  check_digits: CheckDigits = each(3, 4)
  size = 2 + check_digits
  var rng = random.new(1)
  for pattern in 0..5.pow(size) {
    sent = messages_by_extras[check_digits - 2][rng.below(121)]
    var heard = List<(Int, Digit)>()
    for place in 0..size {
      // The place is right, missed, wrong, contested, or has two digits that are both wrong.
      (is_heard, others) =
        [(true, 0), (false, 0), (false, 1), (true, 1), (false, 2)][pattern / 5.pow(place) % 5]
      if is_heard { heard.push((place, sent[place])) }
      step = 1 + rng.below(9)
      for n in 0..others { heard.push((place, u16((sent[place] + step + n) % 11))) }
    }

    check_against_search(heard, check_digits)
  }
}

test "a place may have as many different digits as there are check digits, and no more" {
  check_digits: CheckDigits = each(2..=4)
  code = Code.smallest(1, 2 + check_digits, check_digits: check_digits) else panic("no such code")
  var slots: Slots = [Slot.one(0); max_size]
  for digit in 1..11 {
    slots[1] = slots[1].adding(u16(digit))
    expect (solve(code, slots) is none) == (digit >= check_digits)
  }
}

expect Slot.one(3).adding(3) == :one(3)
expect Slot.two(3, 4).adding(4) == :two(3, 4)
