// Measures what each number of check words does on a noisy radio. README.md has the results.

import random
import saywhere { Ask, Codebook, Grid, Options, Repair, Square }

const calls = 1_000_000

// These are percentages of words. A wrong one is any other word of the book.
data Noise { lost: Int, wrong: Int }

data Totals { wrong_squares: Int = 0, calls_with_asking: Int = 0, words_said: Int = 0 }

fn over_radio(edit rng: random.Rng, noise: Noise, book: Codebook, words: [Text]) -> Text {
  var heard = List<Text>()
  for word in words {
    roll = rng.below(100)
    if roll < noise.lost { continue }

    var taken_for = word
    while roll < noise.lost + noise.wrong and taken_for == word {
      taken_for = book.words()[rng.below(book.words().size)]
    }

    heard.push(taken_for)
  }

  heard.join(" ")
}

// Plays one call to its end. The crew makes every request, and the answers are as noisy as the
// call.
fn Totals.add_call(edit self, edit rng: random.Rng, noise: Noise, book: Codebook, confirms: Bool) {
  square = Square { column: rng.below(book.grid.columns), row: rng.below(book.grid.rows) }
  words = book.encode(square)
  var heard = over_radio(edit rng, noise, book, words), repeated = "", said = words.size
  loop {
    ask = match book.decode(heard, repeated) {
      :repeat(request) => request.ask
      :repaired(Repair { confirm: some(number), .. }) if confirms => Ask.word(number)
      :exact(found) | :repaired(Repair { square: found, .. }) => {
        @wrong_squares += Int(found != square)
        break
      }
    }

    if ask is :word(number) {
      repeated.add(" {over_radio(edit rng, noise, book, words[number - 1..number])}")
      said += 1
    } else {
      heard = over_radio(edit rng, noise, book, words)
      repeated = ""
      said += words.size
    }
  }

  @calls_with_asking += Int(said > words.size)
  @words_said += said
}

fn per_call(total: Int, scale: F64, places: u8) -> Text {
  (scale * F64(total) / F64(calls)).to_fixed(places)
}

fn main() {
  var rng = random.new(1)
  for noise in [
    Noise { lost: 5, wrong: 1 },
    Noise { lost: 15, wrong: 5 },
    Noise { lost: 25, wrong: 10 },
  ] {
    for check_words in 2..=4 {
      grid = Grid { columns: 1000, rows: 1000 }
      book = Codebook.new(saywhere.starter_words, grid, Options { check_words })
      for confirms in [false, true] {
        var totals = Totals {}
        for _ in 0..calls { totals.add_call(edit rng, noise, book, confirms) }

        crew = if confirms { "confirms" } else { "doesn't confirm" }
        setting = "{noise.lost}% lost, {noise.wrong}% wrong, {check_words} check words, {crew}"
        wrong = "{totals.wrong_squares} wrong squares in {calls.with_commas()}"
        asking = "asks in {per_call(totals.calls_with_asking, 100.0, 1)}%"
        Console.print(
          "{setting}: {wrong}, {asking}, {per_call(totals.words_said, 1.0, 1)} words a call"
        )
      }
    }
  }
}
