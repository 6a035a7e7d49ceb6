// Reads a game that's written on one line, such as "Ada vs Ben: e4 e5 Nf3 1-0".
import unicode
import ../rules/games { Game, Moves, Outcome, Seat }
import ./words { Mistake, cut_move_number, is_same_name, score_of, tidy }

// Whose game it is, if it has no names and ends with a word such as "win".
const writer = "You"

data Names { first: Text, second: Text }

table outcome_of(word: Str) -> Outcome? {
  "win" or "won" or "wins"              => :win
  "draw" or "drawn" or "drew" or "tie"  => :draw
  "loss" or "lost" or "lose" or "loses" => :loss
  else                                  => none
}

pub fn read_line(text: Str, line: Int) -> Game {
  (names, body) = cut_names(tidy(text))
  (before, last) = cut_last_word(body.strip_suffix(".") else body)
  word = unicode.lower(last)
  (first, second) = (names?.first, names?.second)
  if score_of(word) is some(score) {
    return Game { line, first, second, moves: moves_in(before), winner: score.winner }
  }

  outcome = outcome_of(word) else fail Mistake.no_result
  players = names else {
    // In "e4 e5 Black won", there's no telling whether "Black" is a player or a move.
    if word is "won" | "wins" | "lost" | "loses" { fail Mistake.no_result }
    return writers_game(line, moves_in(before), outcome)
  }

  if outcome == :draw {
    return Game { line, first, second, moves: moves_in(before), winner: none }
  }

  // A bare "win" could be either player's, so it has to follow a name.
  (moves, seat) = cut_player(before, players) else fail Mistake.unclear_win
  winner = if outcome == :win { seat } else { seat.other() }
  Game { line, first, second, moves: moves_in(moves), winner }
}

fn writers_game(line: Int, moves: Moves, outcome: Outcome) -> Game {
  winner: Seat? = match outcome {
    :win => :first
    :draw => none
    :loss => :second
  }

  Game { line, first: writer, second: none, moves, winner, is_order_known: false }
}

fn cut_names(text: Str) -> (Names?, Text) {
  (heading, rest) = text.cut(':')
  if rest is some(body) {
    if names_in(heading) is some(names) {
      if is_same_name(names.first, names.second) { fail Mistake.same_names }
      return (names, body.trim())
    }

    // A colon inside a word is part of a move, as in "c3:e5".
    if body.starts_with(" ") { fail Mistake.unclear_names }
  }

  if names_in(text) is not none { fail Mistake.unclear_names }
  (none, text)
}

fn names_in(heading: Str) -> Names? {
  parts = heading.words().list().map(word => Text(word))
  at = try parts.find_where(word => word.lower_ascii() is "vs" | "vs." | "versus")
  if at == 0 or at == parts.size - 1 { fail Mistake.unclear_names }
  Names { first: parts[..at].join(" "), second: parts[at + 1..].join(" ") }
}

fn cut_last_word(text: Str) -> (Str, Str) {
  unicode.split_suffix_where(text, c => c is not ' ' | ',')
}

// Takes a player's name off the end. The longer one is tried first, for "Ann" and "Mary Ann".
fn cut_player(text: Str, names: Names) -> (Text, Seat)? {
  parts = text.words().list().map(word => Text(word))
  seats = [(names.first, Seat.first), (names.second, Seat.second)]
  for (name, seat) in seats.sorted_by(((name, _)) => -name.size) {
    at = parts.size - name.words().list().size
    if at >= 0 and is_same_name(parts[at..].join(" "), name) {
      return (parts[..at].join(" "), seat)
    }
  }

  none
}

fn moves_in(text: Str) -> Moves {
  var moves = List<Text>(), is_numbered = false
  for part in split_moves(unicode.trim_where(text, c => c is ' ' | ',')) {
    (number, move) = cut_move_number(part.trim())
    if number is not none {
      if not is_numbered and number != 1 { fail Mistake.starts_midway }
      is_numbered = true
    }

    if not move.is_blank() { moves.push(move.trim()) }
  }

  Frozen.of(moves)
}

// Commas let a move have several words, as in "take wood, build hut". One that has no space after
// it is part of a move, as in "3,4 5,5", unless the moves have no spaces between them at all.
fn split_moves(text: Str) -> List<Str> {
  if text.contains(", ") { return text.split_text(", ").list() }
  text.split(if text.has(' ') { ' ' } else { ',' }).list()
}
