// What both notations share: scores, move numbers, names, and the ways that a record can be wrong.
import unicode
import ../rules/games { Outcome, Seat }

pub const dividers = ascii_set(" ,\t")
pub const date_dividers = ascii_set(".-/")

pub table Mistake | advice: Str {
  no_result       | "End it with a result: 1-0, 0-1, draw, win or loss."
  unclear_names   | "Begin it with both names and a colon, as in “Ada vs Ben:”."
  same_names      | "Its two players have the same name."
  unclear_win     | "Say who won, as in “Ada won”, or 1-0 if the first player did."
  starts_midway   | "Its moves aren't numbered from 1. Without tags, keep each game on one line."
  loose_end       | "It looks like the end of the game above. Join them, or number its moves from 1."
  two_games       | "It runs into another game. Begin each game on a new line."
  remark          | "Something follows its score. Put a remark in braces, as in “1-0 \{on time}”."
  two_results     | "Its Result tag isn't the result that its moves end with."
  unclosed        | "Close each comment and variation on the line where it opens."
  unclosed_cell   | "Close each quoted cell on the line where it opens."
  impossible_date | "There's no such day as its date. Write the year, the month and then the day."
  lone_date       | "It's a date with no game. Put the date at the start of its game's line."
  bad_tag         | "A tag can't be read, in this game or just above. Write each on one line, like [Round \"1\"]."
  stray_tags      | "Stray tags above may have taken a player. Put a blank line after them."
  empty_name      | "One of its names is empty. Write them as in “Same player: Ada = AdaL”."
  one_name        | "It has only one name. Give two or more, as in “Same player: Ada = AdaL”."
  joined_players  | "A “Same player” line makes its two players one."
  set_up          | "It starts from a position of its own, so it shares no beginning."
}

pub table Score | winner: Seat? {
  first_won     | :first
  second_won    | :second
  drawn         | none
}

pub table score_of(word: Str) -> Score? {
  "1-0" or "1–0" => :first_won
  "0-1" or "0–1" => :second_won
  "1/2-1/2" or "½-½" or "½–½" or "0.5-0.5" or "1/2–1/2" => :drawn
  else           => none
}

pub table outcome_of(word: Str) -> Outcome? {
  "win" or "won" or "wins"              => :win
  "draw" or "drawn" or "drew" or "tie"  => :draw
  "loss" or "lost" or "lose" or "loses" => :loss
  else                                  => none
}

// Splits "12.Nf3" or "12..." into the number and what follows it. A move such as "3.4" is left
// whole.
pub fn cut_move_number(word: Str) -> (Int?, Str) {
  (digits, after_digits) = unicode.split_prefix_where(word, c => c.is_digit())
  (dots, rest) = unicode.split_prefix_where(after_digits, is_dot)
  is_decimal = dots == "." and not rest.is_empty() and rest.bytes.all(byte => byte.is_digit())
  if dots.is_empty() or is_decimal { return (none, word) }
  number = digits.to_int() else return (none, word)
  (number, rest)
}

// In "1. ... e5", the dots stand for the move that e5 answers.
pub fn without_ellipsis(move: Str) -> Str {
  (dots, rest) = unicode.split_prefix_where(move, is_dot)
  if dots == "." { move } else { rest }
}

// "1. e4" does, but "1... e5" and "1. ... e5" are the reply to it.
pub fn opens_first_move(text: Str) -> Bool {
  rest = text.strip_prefix("1.") else return false
  cut_move_number(text.cut(' ').0).0 is not none
    and unicode.split_prefix_where(rest.trim_start(), is_dot).0.is_empty()
}

fn is_dot(c: Char) -> Bool { c is '.' | '…' }

// Among moves, the end of a PGN tag means that another game has begun.
pub fn has_tag(text: Str) -> Bool { text.contains("\"]") }

pub fn is_note(line: Str) -> Bool { line == "#" or line.starts_with("# ") }

// A file may begin with a byte order mark, and text from a web page may have no-break spaces.
pub fn is_padding(c: Char) -> Bool { c.is_space() or c is '\u{feff}' | '\u{a0}' }

pub fn is_versus(word: Str) -> Bool { word.lower_ascii() is "vs" | "vs." | "versus" }

pub fn is_same_name(one: Str, other: Str) -> Bool {
  unicode.name_key(one) == unicode.name_key(other)
}

// Trims the text, and leaves one space between its words.
pub fn tidy(text: Str) -> Text { unicode.words(text).map(word => Text(word)).join(" ") }

expect cut_move_number("12.Nf3") == (some(12), "Nf3")
expect cut_move_number("12...") == (some(12), "")
expect cut_move_number("1.11-15") == (some(1), "11-15")
expect cut_move_number("3.4") == (none, "3.4")
expect cut_move_number("4") == (none, "4")
expect cut_move_number("...") == (none, "...")
expect opens_first_move("1. e4") and opens_first_move("1.e4")
expect not opens_first_move(each("1... e5", "1. ... e5", "1.5 2.5", "11. e4"))
