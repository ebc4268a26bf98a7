# saywhere
A Stet package that turns a map square into a few words that survive a noisy radio. Three words give the square, and two more are Reed-Solomon check words. Any one wrong word, or any two missed words, is repaired exactly. If the words fit several squares equally well, it picks none, and says which word to ask for again.

Add it with `stet add PATH_TO_THIS_FOLDER fire/saywhere`, and then:

```stet
import fire/saywhere { Codebook, Grid, Square }

fn main() {
  // 100 km on a side, in squares of 100 m. Both ends need the same list, grid and options.
  book = Codebook.new(saywhere.starter_words, Grid { columns: 1000, rows: 1000 })
  Console.print(book.encode(Square { column: 417, row: 11 }).join(" "))

  match book.decode("wallet breakfast trumpet picnic granola") {
    :exact(square) => Console.print("go to {square.column} {square.row}")
    :repeat(request) => Console.print("{request}")
    :repaired(repair) => {
      Console.print("REPAIRED to {repair.square.column} {repair.square.row}")
      for change in repair.changes { Console.print("{change}") }
      if not repair.is_checked { Console.print("UNCHECKED: no check word was left") }
      if repair.confirm is some(number) { Console.print("confirm word {number}") }
    }
  }
}
```
```text
walnut breakfast octopus picnic granola
REPAIRED to 417 11
word 1, "walnut", was heard as the similar "wallet"
word 3, "octopus", was wrongly heard as "trumpet"
confirm word 3
```

`stet run demo/main.stet` plays a radio drill, and `stet run demo/main.stet -- walnut octopus picnic` decodes words of your own.

## Calls
| Call | What it does |
|-|-|
| `Codebook.new(words, grid, options)` | Chooses the words. `Options` has `location_words` (1 to 6, normally 3) and `separation`, which is how unlike they must sound. |
| `book.encode(square)` | Returns the words to read out. |
| `book.decode(heard)` | Returns `:exact(square)`, `:repaired(repair)` or `:repeat(request)`. A lost word may be marked with `?` or just left out. |
| `book.decode(heard, repeated)` | The same, with the words that have been said again since. |
| `book.words()` | Returns all of the chosen words. |

The word list is in the format of the CMU Pronouncing Dictionary, with lines such as `tiger T AY1 G ER0`. Words are chosen from the top, so put the ones that you want to say first, and a whole dictionary after them. A listed word that sounds close to a chosen one counts as that word, and any other word is a gap. Each place in a call has its own words, so a crew needn't know which ones it lost.

The starter list is enough for a million squares in five words, or 60 million in six. Its pronunciations were written by hand, and which sounds count as close is a judgment that hasn't been tried on a real radio.

## What two check words can't do
- Two gaps use up both, so a wrong word among the rest can give the wrong square. Such a repair has `is_checked` false, and names a word to confirm.
- Two wrong words usually get a repeat or the right square. With the book above, and wrong words drawn from it at random, under 1% are repaired to a wrong square. So read every repair back.

## What's proved
A word stands for a digit, and these hold for the digits of every grid and length:
- One wrong digit, or any two missed ones, gives exactly the message that was sent.
- A message that's picked has more of the heard digits than any other, so a tie picks none.

And of `decode` itself:
- A square that it returns is on the map.
- Each word of a repair was either heard just as it's spelled, or is named in its changes.

## What's only tested
- Turning squares into digits and words, and gathering heard words into digits. Exact calls, one wrong word and two missed words are tested from end to end.
- That `:exact` is only given for an undamaged call, and which word is asked for.
- Reading the list, keeping words apart and matching sounds. The vector search is compared with a plain edit distance.

Some indexes are checked at run time, and not proved.

## Speed
bench/main.stet uses a made-up list of 135,000 words, and 10 m squares for the whole Earth in six words. On one x86-64 core, making the codebook takes 0.2 s. A decode takes about 1 µs, and 10 µs more for each word that has to be matched by sound. Finding out that such a list is too short for a grid takes up to 8 s.
