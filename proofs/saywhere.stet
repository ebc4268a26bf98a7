// The steps between squares, words and digits.

part of saywhere

proof fn message_of_square(book: Codebook, digits: Digits, square: Square) {
  require book.code.is_message(digits), book.square_of(digits) == square

  claim book.digits_of(square) == digits

  checks.value_fixes_message(book.code, book.digits_of(square), digits)
}
