// Finds signs that the game on a line ends before the line does. It goes by the line's words
// as they're written, since with a second game there's no telling what divides the moves.
import unicode
import ../dates { read_date }
import ../names { has_heading_among_moves }
import ../numbers { bare_move, cut_move_number, has_move_number, opens_first_move }
import ../pgn/tags { has_tag_end }
import ../results { is_result, outcome_of, score_of }
import ../words { dividers }
import ./annotations { cut_annotations }
import ./heading { cut_first_names }
import ./moves { Divided, divide_moves }

const longest_score = "1/2–1/2"
const number_joiners = ascii_set("-./:")

pub type Ending =
  | last_word  // Nothing shows that the game stops any sooner.
  | second_game
  | remark
  // The line up to a score that only empty cells, marks or a full stop follow.
  | padded_score(Text)

// Says where the game ends on a line whose names and result couldn't be read as they stand. It
// fails for a bad heading, since that hides where the moves begin.
pub fn find_ending(line: Str, quoted: [Text]) -> Ending {
  (names, body) = cut_first_names(line.trim_chars(dividers))
  moves = divide_moves(body, quoted)
  if has_second_game(names?.first, moves) { return :second_game }
  after = after_final_score(moves) else return :last_word
  if cut_annotations(after).0.trim_chars(dividers) is not "" | "." { return :remark }

  // What's left may not be a row, and then its quotation marks shouldn't have been taken off.
  if not quoted.is_empty() { return :last_word }
  :padded_score(line.trim_end_chars(dividers).trim_suffix(after))
}

pub fn has_second_game(first_name: Text?, moves: Divided) -> Bool {
  is_numbered = moves.first_number is not none
  played = if is_numbered { cut_annotations(moves.written).0 } else { Text(moves.written) }
  (first_name is some(name) and (has_heading_among_moves(played) or is_whole_game(name)))
    or (is_numbered and numbering_in(played) == :begins_again)
}

// A game with no names runs into the first name of the one that's pasted after it. A real name may
// begin with "1." too, as in "1. FC", but it has no result or higher number.
fn is_whole_game(name: Str) -> Bool { opens_first_move(name) and numbering_in(name) != :first_turn }

// Both moves of the first turn may be numbered 1. So a "1." only begins another game once the first
// turn is over, which takes a higher number or a result.
type Numbering = first_turn | past_first_turn | begins_again

fn numbering_in(moves: Str) -> Numbering {
  words = moves.split_in(dividers)
  opening = words.first_where(word => has_move_number(word)) else return :first_turn
  var has_begun = false, has_ended = false, is_past_first = false
  for at, word in words {
    if has_begun and strip_result(word) is some(more) {
      if opens_first_move(without_punctuation(more)) { return :begins_again }
      if is_result(word) or not (goes_on_as_move(more) or follows_number(words[..at])) {
        has_ended = true
      }
    } else if cut_move_number(word).0 is some(number) {
      // In "pay 1.5k", that's no move number, unless the game's are written as in "1.11-15".
      is_amount = has_digit_after_number(word) and not has_digit_after_number(opening)
      if opens_first_move(word) and (has_ended or (is_past_first and not is_amount)) {
        return :begins_again
      }

      (has_begun, has_ended) = (true, false)
      if number > 1 and not is_amount { is_past_first = true }
    }
  }

  if has_ended or is_past_first { :past_first_turn } else { :first_turn }
}

// Among moves that are numbered from 1, the first score or * that isn't a move ends the game. It's
// a move straight after a number, as the domino is in "2. 0-1".
pub fn after_final_score(moves: Divided) -> Text? {
  text = moves.written.trim()

  // If any annotations were left, the line's only move numbers were inside them.
  if moves.first_number != 1 or cut_annotations(text).0 != text or has_tag_end(text) { return none }
  words = text.split_in(dividers)
  var end = -1
  for at, word in words {
    end += 1 + word.size
    rest = strip_score(word) else continue
    is_starred_move = word.starts_with("*") and rest != "" and rest == without_punctuation(rest)
    if not (is_starred_move or goes_on_as_move(rest) or follows_number(words[..at])) {
      return text[end - rest.size..]
    }
  }

  none
}

fn has_digit_after_number(word: Str) -> Bool { begins_with_digit(cut_move_number(word).1) }

fn begins_with_digit(text: Str) -> Bool { text.get(0) is some(byte) and byte.is_digit() }

// Whether the last of these words is a move number that has no move yet.
fn follows_number(words: [Str]) -> Bool {
  for word in reverse words {
    if not bare_move(word).is_empty() { return false }
    if has_move_number(word) { return true }
  }

  false
}

// These give the rest of a word that begins with a result, such as "1-0Ben" or "win1.".
fn strip_result(word: Str) -> Str? {
  if strip_score(word) is some(rest) { return rest }
  (letters, rest) = unicode.split_prefix_where(word, unicode.is_letter)
  if outcome_of(letters.lower_ascii()) is not none { return rest }
  (small_letters, name) = unicode.split_prefix_where(word, unicode.is_lower)
  if outcome_of(small_letters) is not none { name } else { none }
}

fn strip_score(word: Str) -> Str? {
  if word.starts_with("*") { return word[1..] }
  for size in 1..=min(word.size, longest_score.size) {
    score = word.first_bytes(size)
    if score_of(score) is not none { return word[score.size..] }
  }

  none
}

// "0-10" and "1-0-3" only begin like a score. But the next game's date may follow one.
fn goes_on_as_move(after_result: Str) -> Bool {
  rest = after_result.trim_start_chars(number_joiners)
  begins_with_digit(rest) and read_date(rest) is none
}

fn without_punctuation(text: Str) -> Str {
  unicode.split_prefix_where(text, unicode.is_punctuation_or_symbol).1
}
