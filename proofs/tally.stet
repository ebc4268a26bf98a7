// How one more word changes what a slot has to hold.

part of tally

proof fn one_more_heard(heard: [Heard], at: Int, slots: Slots, size: MessageSize) {
  require 0 <= at < heard.size
  require every place in 0..size { holds(slots[place], heard[..at], [], place) }

  claim every place in 0..size {
    if heard[at].guess is some(guess) and guess.place == place {
      holds(slots[place].adding(guess.digit), heard[..at + 1], [], place)
    } else {
      holds(slots[place], heard[..at + 1], [], place)
    }
  }

  prove every place: Place {
    every digit: Digit {
      counts(heard[..at + 1], [], place, digit)
        == (counts(heard[..at], [], place, digit) or heard[at].stands_for(place, digit))
    }
  }

  if heard[at].guess is some(guess) and guess.place < size and slots[guess.place] is :two(a, b) {
    prove counts(heard[..at + 1], [], guess.place, a)
      and counts(heard[..at + 1], [], guess.place, b)
    prove counts(heard[..at + 1], [], guess.place, guess.digit)
  }
}

proof fn one_more_repeated(heard: [Heard], repeated: [Heard], at: Int) {
  require 0 <= at < repeated.size

  claim every place: Place {
    every digit: Digit {
      counts(heard, repeated[..at + 1], place, digit)
        == if repeated[at].guess is some(guess) and guess.place == place {
          guess.digit == digit
        } else {
          counts(heard, repeated[..at], place, digit)
        }
    }
  }
}
