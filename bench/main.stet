// Times the package at full size.

import random
import saywhere { Codebook, Options, Square }
import extra/timing

import ./made_up { grid, list_size }

fn time_setup(name: Str, list: Str, options: Options) -> Codebook {
  start = Clock.monotonic()
  book = Codebook.new(list, grid, options)
  Console.print("{name}: {book.words().size} words in {Clock.monotonic() - start}")
  book
}

// Wrong words that belong to the right places leave no gap, so they take the longest to find.
fn with_wrong_digits(edit rng: random.Rng, book: Codebook, square: Square, count: Int) -> Text {
  var words = book.encode(square), places = List.filled_by(words.size, place => place)
  other = book.encode(Square { column: rng.below(grid.columns), row: rng.below(grid.rows) })
  rng.shuffle(edit places)
  for place in places[..count] { words[place] = other[place] }
  words.join(" ")
}

fn main() {
  var rng = random.new(1)
  list = made_up.list(edit rng)
  book = time_setup("4 location words", list, Options { location_words: 4 })
  _ = time_setup("the same, further apart", list, Options { location_words: 4, separation: 8 })

  // This needs more words than the list can give, so every word is tried.
  start = Clock.monotonic()
  _ = Codebook.new(list, grid, Options { location_words: 3 }) catch e {
    Console.print("3 location words: refused in {Clock.monotonic() - start}, as {e}")
  }

  var squares = List<Square>(), clean = List<Text>(), gaps = List<Text>(), wrong = List<Text>()
  for _ in 0..1000 {
    square = Square { column: rng.below(grid.columns), row: rng.below(grid.rows) }
    var words = book.encode(square)
    squares.push(square)
    clean.push(words.join(" "))
    gaps.push(words[2..].join(" "))
    words[rng.below(words.size)] = made_up.word(rng.below(list_size))
    wrong.push(words.join(" "))
  }

  longest = time_setup("4 check words", list, Options { location_words: 4, check_words: 4 })
  var whole = List<Text>(), repairable = List<Text>(), hopeless = List<Text>()
  for square in squares {
    whole.push(longest.encode(square).join(" "))
    repairable.push(with_wrong_digits(edit rng, longest, square, 2))
    hopeless.push(with_wrong_digits(edit rng, longest, square, 3))
  }

  report = timing.run((edit bench) => {
    bench.time("encode", timing.inputs(squares), square => book.encode(square))
    bench.time("decode, clean", timing.inputs(clean), heard => book.decode(heard))
    bench.time("decode, two missed", timing.inputs(gaps), heard => book.decode(heard))
    bench.time("decode, one wrong", timing.inputs(wrong), heard => book.decode(heard))
    bench.time("4 checks, clean", timing.inputs(whole), heard => longest.decode(heard))
    bench.time("4 checks, two wrong", timing.inputs(repairable), heard => longest.decode(heard))
    bench.time("4 checks, three wrong", timing.inputs(hopeless), heard => longest.decode(heard))
  })

  Console.print(report.text())
}
