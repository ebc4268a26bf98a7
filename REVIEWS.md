# Reviews

## 2027-01-07, of commit 55cd9d4
One bug was found. Examples use the starter list, the default options and 1000 by 1000, unless they say otherwise.

### What was tried
All through a separate project that imports the package. None of this showed a fault:
- 216,000 noisy calls, with repeats, talk and homophones, on 18 small books with 2 to 4 check words. The square, the request, `is_checked` and `confirm` were those of a model that searches the whole map. Those books' words follow the arithmetic in NOTES.md.
- Choosing words and matching by sound, against a plain edit distance, at eight separations.
- Chosen words with the letters and accents of many scripts, heard as they're read out, with their accents split, and in curly quotes.
- Grids from one square to as many as an Int holds, a list of 135,000 words at ten separations (6 s at worst), and hearings of a million words.
- README.md's two programs, and its table of rates.

### Bug: a grid that's off by one column gives a wrong square as exact
- **Input.** A book for 500 by 986 encodes 28 93 as "angel hyena alligator backpack mystery". A book for 501 by 986, with the same list and options, decodes that.
- **Right answer.** A request. The check words are meant to cover the grid, and README.md said that a clean call from another grid "usually gets a request".
- **What it did.** `:exact` for 102 102.

It's no rare accident. These are the wrong squares among 200,000 clean calls for each row:

| Sent from | Decoded on | Check words | Exact | Checked repair |
|-|-|-:|-:|-:|
| 500 by 986 | 501 by 986 | 2 | 18% | 37% |
| 500 by 986 | 501 by 986 | 3 | 3% | 20% |
| 500 by 986 | 501 by 986 | 4 | 0.02% | 24% |
| 500 by 601 | 501 by 601 | 2 | 10% | 58% |
| 300 by 81 | 300 by 82 | 2 | 13% | 44% |
| 955 by 955 | 955 by 956 | 2 | 0 | 40% |

With three or four check words, most of those repairs have none to confirm. With four, 67 98 is "angel teaspoon astronaut mustache mermaid doormat turtleneck", which 501 by 986 repairs to 268 107.

No claim is false. In each pair, one book's `words()` is a little longer than the other's, and rules 8 and 12 in NOTES.md are only proved for equal ones. Few nearby grids are such a pair, but nothing tells a user which. README.md only said that such books can "agree by chance".

### For the owner to decide
These gaps are named in README.md or NOTES.md. Each was tried, and could hurt a crew.
1. **A call sign that's one of the book's words** (the open question in NOTES.md). "Snorkel" is one, and is also a kind of fire truck. With "Snorkel one" listed, these calls for 417 11 go worse than they would without the talk:
   - "Snorkel one, walnut breakfast octopus" has two missed words, and gets a request.
   - "Snorkel one, breakfast octopus" should get a request, and is an unchecked repair to 879 643.
   - In an answer, "Snorkel one" counts as a repeat of word 1, which is then not asked for.
2. **A longer list can change the words.** README.md suggests a whole dictionary after your own words. The one line "caramel(2) K AA1 R M AH0 L" after the starter list moves 431 of the 505 words, with no warning. A radio with that list then gives a request for 96% of the clean calls from one without, and a checked repair to a wrong square for 3.5%. The call for 617 466 gives 892 764.
3. **Other grids, where the words are the same.** The call for 417 11 is exact for 407 10 on 1101 by 899. On 1005 by 996 it's a checked repair to 362 11.
4. **Other `location_words`.** The call for 0 0 on 19 by 19, with three and three words, is exact for 5 0 on 11 by 19, with four and two.
5. **Confirming can end on a square that the dispatcher contradicted.** The call for 417 11 is heard as "tiger camel octopus sparrow library", and each repeat is heard the same way. That's a checked repair to 417 1 with none to confirm, though "octopus" was heard twice and overruled.
6. **Talk with no location in it can give a square.** "smoke from the window, balcony and library" is an unchecked repair to 615 31. So can two gaps and a wrong word: "tiger breakfast octopus" gives 216 1.
7. **An upgraded radio asks for a word that wasn't sent.** With four check words, "tiger lemon octopus sparrow library" gets "say again word 6".
8. **Only spaces and commas separate words.** A whole call that's joined by hyphens, dots or semicolons gets "say again all". "walnut...breakfast octopus sparrow library" uses up both check words.

## 2027-01-07, a second review, of commit b06811c
One small bug was found, and it gave no wrong square. The code is as the review above saw it, so that one's bug and gaps still stand. Examples use the same book as there.

### What was tried
All through a separate project that imports the package, and where the review above didn't look. None of this showed a fault:
- 400,000 noisy calls with repeats, against the code from before procedure words, and from before extra check words. Every answer was the same.
- Whole exchanges with an honest dispatcher, on seven shapes of book, with bursts of noise, and between mixed radios. Each came to an end. An upgraded radio that wanted an unsent word started afresh, as README.md says.
- All million squares, clean and with two words missed, from parallel tasks that share a book made at build time. Also catching each type of failure from outside the package, and the demo.
- Word lists that are doubled, in capitals, with CR LF or tabs, or with the CMU dictionary's odd entries, typed from memory. Also some 20,000 letters and accents, at each end of a chosen word.
- A call that's corrected halfway, two calls in one hearing, a million procedure words, and a word with 200,000 accents.

### Small bug: punctuation in its emoji form costs the word beside it
- **Input.** "tiger lemon pencil bookcase badger‼️". That ends in U+203C and U+FE0F, which is the emoji form of the mark "‼".
- **Right answer.** `:exact` for 0 0, as it is with a plain "‼". NOTES.md says that punctuation around a word makes no difference.
- **What it did.** A repair, in which word 5 "was heard as the unknown word", and is to be confirmed.

That uses up a check word, so "tiger lemon trumpet bookcase badger‼️" gets a request, though it has just one wrong word. "⁉️" after a word and "⚠️" before one do the same. With a space between, the call is a repair that lists an invisible word as ignored.

### For the owner to decide
These follow from what README.md or NOTES.md says, or leaves open. Each was tried, and could hurt a crew.
1. **A word's usual spelling may not be listed, and then it's asked for without end.** The starter list has "jalapeno", "lunchbox" and "theater", but not "jalapeño", "lunch box" or "theatre". A speech recognizer that writes those will do so for each repeat too.
   - "gladiator jalapeño harmonica pajamas centipede" is a repair to 556 325, with word 2 to confirm however often it's repeated. 1% of squares have that word. With seven British spellings as well, it's 8%.
   - "gladiator jalapeño harmonica" gets "say again word 2" after each repeat of it, though word 4 or 5 would give the square.
   - "cereal jalapeño gazelle pyjamas theatre" is a clean call for 5 856, and gives no square even if it's all repeated.
   - The extra check words add "rollercoaster", "fairytale" and "jellybean", which are usually two words.
2. **The starter list has some words of fire radio,** though README.md says that it leaves them out. "Service" is taken for "circus", and "rapid" for "rabbit". So "in service, walnut breakfast trumpet sparrow library" gets a request, and "back in service, breakfast octopus" is an unchecked repair to 35 195. Both can be listed as procedure words, but nothing tells a station to.
3. **Taking a word out of the list moves the later ones.** It's the obvious cure for a word such as "snorkel" or "window". A radio without "window" repairs 4.5% of the clean calls from one with it to a wrong square, as checked. The call for 639 664 gives 68 159. Without "snorkel" it's 0.5%, and 40% still give the right square, which hides the mismatch.
4. **Another `separation`.** At 4, 1.5% of the clean calls from a book at 5 give a wrong square. The call for 969 476 is a checked repair to 217 923.
5. **A damaged call from a nearby grid.** On 1001 by 1000, 99% of calls with two words missed are unchecked repairs to a wrong square. With three check words on 1005 by 996, a single missed word makes 34% of calls a checked repair to one. There, "gumdrop mango harpsichord origami parsley", for 523 922, gives 938 917.
6. **A repair can blame the wrong heard word.** "Engine four, respond to walnut lemon pencil bookcase badger" says that "tiger" was heard as "engine". It lists "walnut" as ignored, though that's a word of place 1, and came just there. The square is right.
7. **A procedure word is spelled with one kind of apostrophe or dash.** With "that's" and "10-4" listed, "that’s" and "10–4" still make a call a repair.
8. **README.md's rates and times don't carry over to other books.** At 15% lost and 5% wrong, it gives a confirming crew one wrong square in a million. In 200,000 calls each, that was about 40 in a million on 36 by 36, and 90 with six location words. And a book of 260,000 words, for 65,000 by 65,000 in two location words, took two minutes to make from a made-up list of 500,000.
