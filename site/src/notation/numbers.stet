// Move numbers, such as "12." and "12...".
import unicode

// Splits "12.Nf3" or "12..." into the number and what follows it. A move such as "3.4" is left
// whole.
pub fn cut_move_number(word: Str) -> (Int?, Str) {
  (digits, after_digits) = unicode.split_prefix_where(word, c => c.is_digit())
  (dots, rest) = unicode.split_prefix_where(after_digits, is_dot)
  is_decimal = dots == "." and not rest.is_empty() and rest.bytes.all(byte => byte.is_digit())
  if dots.is_empty() or is_decimal { return (none, word) }
  number = digits.to_int() else return (none, word)
  (number, rest)
}

pub fn has_move_number(word: Str) -> Bool { cut_move_number(word).0 is not none }

pub fn begins_with_move_number(text: Str) -> Bool { has_move_number(text.cut(' ').0) }

// In "1. ... e5", the dots stand for the move that e5 answers.
pub fn without_ellipsis(move: Str) -> Str {
  (dots, rest) = unicode.split_prefix_where(move, is_dot)
  if dots == "." { move } else { rest }
}

// "1. e4" does, but "1... e5" and "1. ... e5" are the reply to it.
pub fn opens_first_move(text: Str) -> Bool {
  rest = text.strip_prefix("1.") else return false
  begins_with_move_number(text)
    and unicode.split_prefix_where(rest.trim_start(), is_dot).0.is_empty()
}

fn is_dot(c: Char) -> Bool { c is '.' | '…' }

expect cut_move_number("12.Nf3") == (some(12), "Nf3")
expect cut_move_number("12...") == (some(12), "")
expect cut_move_number("1.11-15") == (some(1), "11-15")
expect cut_move_number("3.4") == (none, "3.4")
expect cut_move_number("4") == (none, "4")
expect cut_move_number("...") == (none, "...")
expect opens_first_move("1. e4") and opens_first_move("1.e4")
expect not opens_first_move(each("1... e5", "1. ... e5", "1.5 2.5", "11. e4"))
