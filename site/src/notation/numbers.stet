// Reads move numbers such as "12.", and takes them off a move along with its marks.
import unicode
import ./words { digits }

const opinions = ascii_set("!? ")

// Splits "12.Nf3" or "12..." into the number and what follows it. A move such as "3.4" is left
// whole.
pub fn cut_move_number(word: Str) -> (Int?, Str) {
  (numeral, after_digits) = unicode.split_prefix_where(word, c => c.is_digit())
  (dots, rest) = unicode.split_prefix_where(after_digits, is_dot)
  is_decimal = dots == "." and not rest.is_empty() and rest.bytes.all(byte => byte.is_digit())
  if dots.is_empty() or is_decimal { return (none, word) }
  number = numeral.to_int() else return (none, word)
  (number, rest)
}

pub fn has_move_number(word: Str) -> Bool { cut_move_number(word).0 is not none }

pub fn begins_with_move_number(text: Str) -> Bool { has_move_number(text.cut(' ').0) }

// "1. e4" does, but "1... e5" and "1. ... e5" are the reply to it.
pub fn opens_first_move(text: Str) -> Bool {
  rest = text.strip_prefix("1.") else return false
  begins_with_move_number(text)
    and unicode.split_prefix_where(rest.trim_start(), is_dot).0.is_empty()
}

// What's left of a move without its number and its marks. That's nothing, for "12." or "$2".
pub fn bare_move(written: Str) -> Str {
  without_ellipsis(cut_move_number(without_marks(written)).1.trim()).trim()
}

// "e4!", "e4?!" and "e4$1" are all e4.
fn without_marks(move: Str) -> Str {
  var rest = move
  loop {
    rest = rest.trim_end_chars(opinions)
    unnumbered = rest.trim_end_chars(digits)
    if unnumbered == rest { return rest }
    rest = unnumbered.strip_suffix("$") else return rest
  }
}

// In "1. ... e5", the dots stand for the move that e5 answers.
fn without_ellipsis(move: Str) -> Str {
  (dots, rest) = unicode.split_prefix_where(move, is_dot)
  if dots == "." { move } else { rest }
}

fn is_dot(c: Char) -> Bool { c is '.' | '…' }

expect cut_move_number("12.Nf3") == (some(12), "Nf3")
expect cut_move_number("12...") == (some(12), "")
expect cut_move_number("1.11-15") == (some(1), "11-15")
expect cut_move_number("3.4") == (none, "3.4")
expect cut_move_number("4") == (none, "4")
expect cut_move_number("...") == (none, "...")
expect opens_first_move("1. e4") and opens_first_move("1.e4")
expect not opens_first_move(each("1... e5", "1. ... e5", "1.5 2.5", "11. e4"))
