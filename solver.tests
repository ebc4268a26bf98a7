// Every valid message of four digits below 11, straight from the two equations.
const messages: List<Digits> = all_messages()

fn all_messages() -> List<Digits> {
  var found = List<Digits>()
  for n in 0..11 * 11 * 11 * 11 {
    (a, b, c, d) = (n % 11, n / 11 % 11, n / 121 % 11, n / 1331)
    if (a + b + c + d) % 11 == 0 and (b + 2 * c + 3 * d) % 11 == 0 {
      found.push([u16(a), u16(b), u16(c), u16(d), 0, 0, 0, 0])
    }
  }

  found
}

// Each pair is a place and a digit, and no pair is given twice.
fn check_against_search(heard: [(Int, Digit)]) {
  code = Code.smallest(1, 4) else panic("no such code")
  var slots = empty_slots(code)
  for (place, digit) in heard { slots[place] = slots[place].adding(digit) }

  fits = messages.map(message => heard.count(((place, digit)) => message[place] == digit))
  best = fits.find_max_by(fit => fit) else panic("no messages")
  missing = 4 - fits[best]
  stray = heard.size - fits[best]
  is_crowded = [0, 1, 2, 3].any(place => heard.count(pair => pair.0 == place) > 2)
  if missing + stray <= 2 and not is_crowded {
    expect solve(code, slots) == messages[best]
    expect fits.count(fit => fit == fits[best]) == 1
  } else {
    expect solve(code, slots) is none
  }
}

test "every hearing with at most a word for each place agrees with a search" {
  for n in 0..12 * 12 * 12 * 12 {
    var heard = List<(Int, Digit)>()
    for place in 0..4 {
      digit = n / 12.pow(place) % 12
      if digit < 11 { heard.push((place, u16(digit))) }
    }

    check_against_search(heard)
  }
}

test "a message with words lost and added agrees with a search" (n: u8, lost: u8, added: List<u8>) {
  var heard = List<(Int, Digit)>()
  for place in 0..4 {
    if (lost >> place) & 1 == 0 { heard.push((place, messages[n % 121][place])) }
  }

  for each in added { heard.push_unique((Int(each % 4), u16(each % 11))) }
  check_against_search(heard)
}

expect Slot.one(3).adding(3) == :one(3)
expect Slot.two(3, 4).adding(4) == :two(3, 4)
