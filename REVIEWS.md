# Reviews

## 2027-01-07, of commit 55cd9d4
One bug was found. Examples use the starter list, the default options and 1000 by 1000, unless they say otherwise.

### What was tried
All through a separate project that imports the package. None of this showed a fault:
- 216,000 noisy calls, with repeats, talk and homophones, on 18 small books with 2 to 4 check words. The square, the request, `is_checked` and `confirm` were those of a model that searches the whole map. Those books' words follow the arithmetic in NOTES.md.
- Choosing words and matching by sound, against a plain edit distance, at eight separations.
- Chosen words with the letters and accents of many scripts, heard as they're read out, with their accents split, and in curly quotes.
- Grids from one square to as many as an Int holds, a list of 135,000 words at ten separations (6 s at worst), and hearings of a million words.
- README.md's two programs, and its table of rates.

### Bug: a grid that's off by one column gives a wrong square as exact
- **Input.** A book for 500 by 986 encodes 28 93 as "angel hyena alligator backpack mystery". A book for 501 by 986, with the same list and options, decodes that.
- **Right answer.** A request. The check words are meant to cover the grid, and README.md said that a clean call from another grid "usually gets a request".
- **What it did.** `:exact` for 102 102.

It's no rare accident. These are the wrong squares among 200,000 clean calls for each row:

| Sent from | Decoded on | Check words | Exact | Checked repair |
|-|-|-:|-:|-:|
| 500 by 986 | 501 by 986 | 2 | 18% | 37% |
| 500 by 986 | 501 by 986 | 3 | 3% | 20% |
| 500 by 986 | 501 by 986 | 4 | 0.02% | 24% |
| 500 by 601 | 501 by 601 | 2 | 10% | 58% |
| 300 by 81 | 300 by 82 | 2 | 13% | 44% |
| 955 by 955 | 955 by 956 | 2 | 0 | 40% |

With three or four check words, most of those repairs have none to confirm. With four, 67 98 is "angel teaspoon astronaut mustache mermaid doormat turtleneck", which 501 by 986 repairs to 268 107.

No claim is false. In each pair, one book's `words()` is a little longer than the other's, and rules 8 and 12 in NOTES.md are only proved for equal ones. Few nearby grids are such a pair, but nothing tells a user which. README.md only said that such books can "agree by chance".

### For the owner to decide
These gaps are named in README.md or NOTES.md. Each was tried, and could hurt a crew.
1. **A call sign that's one of the book's words** (the open question in NOTES.md). "Snorkel" is one, and is also a kind of fire truck. With "Snorkel one" listed, these calls for 417 11 go worse than they would without the talk:
   - "Snorkel one, walnut breakfast octopus" has two missed words, and gets a request.
   - "Snorkel one, breakfast octopus" should get a request, and is an unchecked repair to 879 643.
   - In an answer, "Snorkel one" counts as a repeat of word 1, which is then not asked for.
2. **A longer list can change the words.** README.md suggests a whole dictionary after your own words. The one line "caramel(2) K AA1 R M AH0 L" after the starter list moves 431 of the 505 words, with no warning. A radio with that list then gives a request for 96% of the clean calls from one without, and a checked repair to a wrong square for 3.5%. The call for 617 466 gives 892 764.
3. **Other grids, where the words are the same.** The call for 417 11 is exact for 407 10 on 1101 by 899. On 1005 by 996 it's a checked repair to 362 11.
4. **Other `location_words`.** The call for 0 0 on 19 by 19, with three and three words, is exact for 5 0 on 11 by 19, with four and two.
5. **Confirming can end on a square that the dispatcher contradicted.** The call for 417 11 is heard as "tiger camel octopus sparrow library", and each repeat is heard the same way. That's a checked repair to 417 1 with none to confirm, though "octopus" was heard twice and overruled.
6. **Talk with no location in it can give a square.** "smoke from the window, balcony and library" is an unchecked repair to 615 31. So can two gaps and a wrong word: "tiger breakfast octopus" gives 216 1.
7. **An upgraded radio asks for a word that wasn't sent.** With four check words, "tiger lemon octopus sparrow library" gets "say again word 6".
8. **Only spaces and commas separate words.** A whole call that's joined by hyphens, dots or semicolons gets "say again all". "walnut...breakfast octopus sparrow library" uses up both check words.
