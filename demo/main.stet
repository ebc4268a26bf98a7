// A radio drill: one location is read out, and misheard in several ways. To try a hearing of your
// own, give it as the arguments.

import saywhere { Codebook, Grid, Outcome, Square }

fn name_of(square: Square) -> Text { "{square.column.zero_pad(3)} {square.row.zero_pad(3)}" }

fn report(outcome: Outcome) {
  match outcome {
    :exact(square) => Console.print("  EXACT     {name_of(square)}")
    :repeat(request) => Console.print("  REPEAT    {request}")
    :repaired(repair) => {
      warning = if repair.is_checked { "" } else { ", unchecked" }
      Console.print("  REPAIRED  {name_of(repair.square)}{warning}")
      for change in repair.changes { Console.print("            {change}") }
      for word in repair.ignored { Console.print("            \"{word}\" was ignored") }
      if repair.confirm is some(number) { Console.print("            confirm word {number}") }
    }
  }
}

// Plays the crew's side of a call, with a dispatcher who repeats any word that's asked for.
fn drill(book: Codebook, words: [Text], heard: Str) {
  Console.print("\nCrew hears: {heard}")
  var outcome = book.decode(heard), repeated = ""
  report(outcome)
  while outcome is :repeat(request) and request.ask is :word(number) {
    Console.print("Dispatch:   {words[number - 1]}")
    repeated.add(" {words[number - 1]}")
    outcome = book.decode(heard, repeated)
    report(outcome)
  }
}

fn main() {
  // This is 100 km on a side in squares of 100 m, like a six-figure grid reference.
  book = Codebook.new(saywhere.starter_words, Grid { columns: 1000, rows: 1000 })
  given = Env.args().map(arg => "{arg}")
  if not given.is_empty() {
    report(book.decode(given.join(" ")))
    return
  }

  square = Square { column: 417, row: 11 }
  words = book.encode(square)
  Console.print("Dispatch reads out {name_of(square)} as: {words.join(" ")}")
  [a, b, c, d, e] = words else panic("the default is five words")
  drill(book, words, "{a} {b} {c} {d} {e}")
  drill(book, words, "{a} {b} trumpet {d} {e}")
  drill(book, words, "{a} {c} krrsh {e}")
  drill(book, words, "wallet {b} {c} {d} {e}")
  drill(book, words, "{a} ? trumpet {d} {e}")
}
