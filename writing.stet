// How text is split into words, and how each is spelled. Hearings, procedure words and the word
// list all go by the same spelling.

import unicode

// The spelling of a "?" that shows where a word was lost. It's what `spelling` leaves of anything
// that's all punctuation, so no word has it.
pub const gap_mark: Text = ""

// Returns the spellings of a text's words. Punctuation by itself is a gap mark if it has a "?" in
// it, and is otherwise skipped.
pub fn split(text: Str) -> List<Text> {
  claim if text == "" { result.is_empty() }

  var spellings = List<Text>()
  for word in unicode.split_where(text, c => is_separator(c)) {
    spelled = spelling(word)
    if not spelled.is_empty() {
      spellings.push(spelled)
    } else if word.has('?') {
      spellings.push(gap_mark)
    }
  }

  spellings
}

// A hyphen or an apostrophe isn't one, since it's part of a word such as "Snorkel-1" or "that's".
fn is_separator(c: Char) -> Bool { c.is_space() or c is ',' | '.' | '…' | ';' | '/' | '—' }

const ascii_punctuation = ascii_set_where(c => not c.is_letter() and not c.is_digit())

// Returns a word as it's looked up: in lower case, with its accents in one form, and without the
// punctuation around it.
pub fn spelling(word: Str) -> Text {
  if word.is_ascii() { return word.trim_chars(ascii_punctuation).lower_ascii() }

  // These only choose a mark's text form or its emoji form, but `is_letter` takes them for accents.
  plain = word.replace("\u{fe0e}", "").replace("\u{fe0f}", "")
  key = unicode.name_key(plain)
  unicode.trim_where(key, c => not is_letter(c) and not is_digit(c))
}

// An accent that's written after its letter counts. A modifier letter, such as the apostrophe in
// "donʼt", doesn't.
pub fn is_letter(c: Char) -> Bool {
  match unicode.category(c) {
    :uppercase_letter | :lowercase_letter | :titlecase_letter | :other_letter => true
    :nonspacing_mark | :spacing_mark => true
    else => false
  }
}

fn is_digit(c: Char) -> Bool {
  unicode.category(c) is :decimal_number | :letter_number | :other_number
}
