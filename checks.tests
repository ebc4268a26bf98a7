fn code_for(count: Int, size: MessageSize, check_digits: CheckDigits = 2) -> Code {
  Code.smallest(count, size, check_digits: check_digits) else panic("no such code")
}

test "the prime is the smallest that holds the count" {
  expect code_for(1, 5).prime == 11
  expect code_for(1331, 5).prime == 11
  expect code_for(1332, 5).prime == 13
  expect code_for(1_000_000, 5).prime == 101
  expect code_for(121, 3).prime == 127
  expect code_for(65_521, 3).prime == 65_521
  expect Code.smallest(65_522, 3) is none
}

test "a message, worked by hand" {
  // 146 is 123 in base 11. Then 1 + 2 + 3 + 6 + 10 is 22, and 2 + 6 + 18 + 40 is 66.
  code = code_for(1331, 5)
  expect code.encode(146) == [1, 2, 3, 6, 10, 0, 0, 0]
  expect code.number([1, 2, 3, 6, 10, 0, 0, 0]) == 146
}

test "a message with silent digits, worked by hand" {
  // They're 1 and 2. Then 1 + 2 + 3 + 9 + 4 + 1 + 2 is 22, and 2 + 6 + 27 + 16 + 8 + 18 is 77.
  expect Code.smallest(1331, 5, (100, 13)).map(code => code.encode(146)) == [1, 2, 3, 9, 4, 0, 0, 0]
}

test "extra check digits, worked by hand" {
  // For 1 2 3 9 4 above, 2 + 12 + 81 + 64 + 64 + 162 is 385, which is 35 * 11. And
  // 2520 + 2520 + 2520 + 5670 + 2016 + 280 + 504 is 16,030, which is 3 more than 1457 * 11.
  expect Code.smallest(1331, 7, (100, 13), 4).map(code => code.encode(146))
    == [1, 2, 3, 9, 4, 0, 3, 0]

  // For 1 2 3 6 10, with silent zeros, 2 + 12 + 54 + 160 is 228, which is 8 more than 20 * 11.
  expect code_for(1331, 6, 3).encode(146) == [1, 2, 3, 6, 10, 8, 0, 0]
}

test "any two messages differ in more places than there are check digits" {
  check_digits: CheckDigits = each(2..=4)
  code = code_for(1, each(check_digits + 1..=max_size), check_digits)

  // The difference between two messages is a message too.
  for number in 1..11.pow(code.location_digits()) {
    expect code.encode(number).count(digit => digit != 0) > check_digits
  }
}

test "a number that's too large for an Int is refused" {
  code = code_for(Int.max_value(), 8)
  top = u16(code.prime - 1)
  expect code.number(code.encode(Int.max_value())) == Int.max_value()
  expect code.number([top; max_size]) is none
}

test "any two digits are filled in" (number: u16, size: MessageSize, noise: Digit) {
  code = code_for(max_prime, size)
  sent = code.encode(number % max_prime)
  expect code.number(sent) == Int(number % max_prime)
  for high in 0..size {
    for low in 0..high {
      var heard = copy sent
      heard[low] = noise
      heard[high] = noise
      expect code.fill(heard, low, high) == sent
    }
  }
}

test "as many lost digits as there are check digits are restored" (
  number: u16,
  noise: u16,
  covered: (Int, Int),
) {
  check_digits: CheckDigits = each(2..=4)
  size = each(check_digits + 1..=max_size)
  code = Code.smallest(max_prime, size, covered, check_digits) else panic("no such code")
  sent = code.encode(number % max_prime)
  for bits in 0..1 << size {
    var heard = copy sent, lost: Places = [false; max_size]
    for place in 0..size {
      lost[place] = (bits >> place) & 1 == 1
      if lost[place] { heard[place] = u16(Int(noise) * (place + 1) % code.prime) }
    }

    if lost.count(is_lost => is_lost) <= check_digits { expect code.restore(heard, lost) == sent }
  }
}

test "any one wrong digit is found" {
  code = code_for(1331, 5)
  for number in 0..1331 {
    for place in 0..5 {
      for error in 1..11 {
        var heard = code.encode(number)
        heard[place] = u16((heard[place] + error) % 11)
        expect code.find_wrong(heard) == place
      }
    }
  }
}
