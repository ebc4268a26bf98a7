fn said(text: Str) -> List<Sound> { sounds.parse(text) else panic("unknown sound") }

test "a word keeps its first place, and all of its pronunciations" {
  list = parse("""
    ;;; Upper case is the older style.
    TOMATO  T AH0 M EY1 T OW2

    # So is this a comment.
    night N AY1 T # and this
    tomato(2) T AH0 M AA1 T OW2
    tomato(3) T AH1 M AA1 T OW0
    """)
  expect list.keys() == ["tomato", "night"]
  expect list["tomato"] == [said("T AH M EY T OW"), said("T AH M AA T OW")]
  expect list["night"] == [said("N AY T")]
}

expect parse("").is_empty()
expect parse("\u{feff}a AH0\r\nbe\tB IY1\r\n").keys() == ["a", "be"]
expect parse("(PAREN P ER0 EH1 N\n? K Y UW1\n#HASH HH AE1 SH").keys() == ["paren", "hash"]
expect parse("cause K AO Z\n'cause K AH Z")["cause"] == [said("K AO Z"), said("K AH Z")]
expect parse("a AH0\n\nbe") fails :no_sounds(3)
expect parse("be # B IY1") fails :no_sounds(1)
expect parse("a AH0\nbe B EE") fails :unknown_sound(2, "EE")

const scraps: List<Text> = [
  "\nbe B ", "\n? ", "\n", "IY1 ", "T ", "(2)", "(", "# ", ";;;", "É", " ",
]

test "any jumble of entries is read or refused" (picks: List<u8>) {
  list = parse(picks.map(pick => scraps[Int(pick) % scraps.size]).join("")) catch _ { return }
  for word, pronunciations in list {
    expect word != "" and pronunciations.size > 0 and pronunciations.all(each => each.size > 0)
  }
}
