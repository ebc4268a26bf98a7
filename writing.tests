expect spelling("\"Tiger!\"") == "tiger"
expect spelling("X-ray.") == "x-ray"
expect spelling("ÉCLAIR") == "éclair"
expect spelling("???") == ""
expect spelling("(“Tiger…”)") == "tiger"
expect spelling("«CAFE\u{301}»") == "caf\u{e9}"
expect spelling("“4th”") == "4th"
expect spelling("—") == ""
expect spelling("\u{26a0}\u{fe0f}Cafe\u{301}\u{203c}\u{fe0f}") == "caf\u{e9}"

// An accent that has no single character with its letter is still part of the word.
expect spelling("q\u{301}\u{203c}\u{fe0f}") == "q\u{301}"

// Otherwise a chosen word might not be found when it's typed as it was read out.
test "a spelling is its own spelling" (word: Text) {
  expect spelling(spelling(word)) == spelling(word)
}
