// Takes the names and the result off a line, which leaves its moves.
import unicode
import ../../rules/games { Outcome, Seat, are_one_player }
import ../mistakes { Mistake }
import ../names { is_same_name }
import ../results { outcome_of, score_of }
import ../words { cut_last_word, dividers, is_divider, tidy }
import ./heading { Names, cut_names }
import ./quotes { unshielded }

// Whose game it is, if it has no names and ends with a word such as "win".
const writer = "You"

// A line without its result. The moves are as they were written, up to the result's first letter.
pub type Entry {
  pub readonly first: Text?,
  pub readonly second: Text?,
  pub readonly moves: Text,
  pub readonly winner: Seat?,
  pub readonly is_order_known: Bool = true,
}
  claim not are_one_player(@first, @second)

// The writer of a game with no heading isn't named on its line.
pub fn Entry.first_name_written(self) -> Text? {
  if @second is none { none } else { @first }
}

// A spreadsheet pads a row with empty cells. On any other line, those commas are part of the text.
pub fn entry_in(text: Str) -> Entry {
  unpadded = text.trim_chars(dividers)
  entry = cut_result(unpadded)
  if unpadded == text or entry.moves.ends_with(",") { entry } else { cut_result(text) }
}

fn cut_result(text: Str) -> Entry {
  (names, body) = cut_names(text)
  (before, last) = cut_last_word(body.strip_suffix(".") else body, is_divider)
  word = unicode.lower(last)
  (first, second) = (names?.first, names?.second)
  if score_of(word) is some(score) {
    return Entry { first, second, moves: before, winner: score.winner }
  }

  outcome = outcome_of(word) else fail Mistake.no_result
  players = names else {
    // In "e4 e5 Black won", there's no telling whether "Black" is a player or a move.
    if word is "won" | "wins" | "lost" | "loses" | "drew" { fail Mistake.no_result }
    return writers_entry(before, outcome)
  }

  named = cut_player(before, players)
  if outcome == :draw {
    played = if word == "drew" and named is some((moves, _)) { moves } else { before }
    return Entry { first, second, moves: played, winner: none }
  }

  // A bare "win" could be either player's, so it has to follow a name.
  (moves, seat) = named else fail Mistake.unclear_win
  winner = if outcome == :win { seat } else { seat.other() }
  Entry { first, second, moves, winner }
}

fn writers_entry(moves: Str, outcome: Outcome) -> Entry {
  winner: Seat? = match outcome {
    :win => :first
    :draw => none
    :loss => :second
  }

  Entry { first: writer, second: none, moves, winner, is_order_known: false }
}

// Takes a player's name off the end. If both fit, as "Ann" and "Mary Ann" may, it's the one that
// stays within a cell, and then the longer.
fn cut_player(text: Str, names: Names) -> (Text, Seat)? {
  seats = [(names.first, Seat.first), (names.second, Seat.second)]
  fits = seats.filter_map(((name, seat)) => (try size_before_name(text, name), seat))
  (size, seat) = try fits.min_by(((size, _)) => (text[size..].trim().has('\t'), size))
  (text[..size], seat)
}

fn size_before_name(text: Str, name: Str) -> Int? {
  var before = text
  for word in name.split_in(dividers) {
    if word.is_empty() { continue }
    unpadded = unicode.split_suffix_where(before, c => c == ',' or c.is_space()).0
    before = cut_last_word(unpadded, is_divider).0
  }

  // The name is in the result's cell or fills its own, since "rob Ben" is a move.
  if ends_a_cell(text) and not ends_a_cell(before) { return none }
  if is_same_name(tidy(unshielded(text[before.size..])), name) { before.size } else { none }
}

fn ends_a_cell(text: Str) -> Bool { text.is_empty() or text.ends_with("\t") }
