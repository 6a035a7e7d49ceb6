// Finds signs that the game on a line ends before the line does. Each function takes the line's
// words as they're written, since with a second game there's no telling what divides the moves.
import unicode
import ../dates { read_date }
import ../mistakes { Mistake }
import ../names { has_heading_among_moves }
import ../numbers { bare_move, cut_move_number, has_move_number, opens_first_move }
import ../results { is_result, outcome_of, score_of }
import ../tags { has_tag_end }
import ../words { dividers }
import ./annotations { cut_annotations }

const longest_score = "1/2–1/2"
const number_joiners = ascii_set("-./:")

// Both moves of the first turn may be numbered 1, so it takes a higher number or a result between.
fn numbers_begin_again(moves: Str) -> Bool {
  words = moves.split_in(dividers)
  opening = words.first_where(word => has_move_number(word)) else return false
  var has_begun = false, has_ended = false, is_past_first = false
  for at, word in words {
    if has_begun and after_result(word) is some(more) {
      if opens_first_move(without_punctuation(more)) { return true }
      if is_result(word) or not (goes_on_as_move(more) or follows_number(words[..at])) {
        has_ended = true
      }
    } else if cut_move_number(word).0 is some(number) {
      // In "pay 1.5k", that's no move number, unless the game's are written as in "1.11-15".
      is_amount = has_digit_after_number(word) and not has_digit_after_number(opening)
      if opens_first_move(word) and (has_ended or (is_past_first and not is_amount)) { return true }
      (has_begun, has_ended) = (true, false)
      if number > 1 and not is_amount { is_past_first = true }
    }
  }

  false
}

// What follows the first score or * that isn't a move, as the domino is in "2. 0-1".
fn after_ending(numbered_moves: Str) -> Str? {
  words = numbered_moves.split_in(dividers)
  var end = -1
  for at, word in words {
    end += 1 + word.size
    rest = after_score(word) else continue
    is_starred_move = word.starts_with("*") and rest != "" and rest == without_punctuation(rest)
    if not (is_starred_move or goes_on_as_move(rest) or follows_number(words[..at])) {
      return numbered_moves[end - rest.size..]
    }
  }

  none
}

fn has_digit_after_number(word: Str) -> Bool { begins_with_digit(cut_move_number(word).1) }

fn begins_with_digit(text: Str) -> Bool { text.get(0) is some(byte) and byte.is_digit() }

// Whether the last of these words is a move number that has no move yet.
fn follows_number(words: [Str]) -> Bool {
  for word in reverse words {
    if not bare_move(word).is_empty() { return false }
    if has_move_number(word) { return true }
  }

  false
}

// These give the rest of a word that begins with a result, such as "1-0Ben" or "win1.".
fn after_result(word: Str) -> Str? {
  if after_score(word) is some(rest) { return rest }
  (letters, rest) = unicode.split_prefix_where(word, unicode.is_letter)
  if outcome_of(letters.lower_ascii()) is not none { return rest }
  (small_letters, name) = unicode.split_prefix_where(word, unicode.is_lower)
  if outcome_of(small_letters) is not none { name } else { none }
}

fn after_score(word: Str) -> Str? {
  if word.starts_with("*") { return word[1..] }
  for size in 1..=min(word.size, longest_score.size) {
    score = word.first_bytes(size)
    if score_of(score) is not none { return word[score.size..] }
  }

  none
}

// "0-10" and "1-0-3" only begin like a score. But the next game's date may follow one.
fn goes_on_as_move(after_result: Str) -> Bool {
  rest = after_result.trim_start_chars(number_joiners)
  begins_with_digit(rest) and read_date(rest) is none
}

fn without_punctuation(text: Str) -> Str {
  unicode.split_prefix_where(text, unicode.is_punctuation_or_symbol).1
}

// Gives what follows a score that ends the game among these moves, and fails if another begins.
pub fn after_game(first_name: Text?, written: Str, first_number: Int?) -> Text? {
  moves = if first_number is none { Text(written) } else { cut_annotations(written).0 }
  if first_name is some(name) and (has_heading_among_moves(moves) or is_whole_game(name)) {
    fail Mistake.two_games
  }

  if first_number is not none and numbers_begin_again(moves) { fail Mistake.two_games }

  // If any annotations were left, the line's only move numbers were inside them.
  if first_number != 1 or moves != written.trim() or has_tag_end(moves) { return none }
  try after_ending(moves)
}

// A game with no names runs into the first name of the one that's pasted after it.
fn is_whole_game(name: Str) -> Bool { opens_first_move(name) and numbers_begin_again("{name} 1.") }
