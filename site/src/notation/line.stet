// Reads a game that's written on one line, such as "Ada vs Ben: e4 e5 Nf3 1-0".
import unicode
import ../rules/games { Game, Moves, Outcome, Seat, are_one_player }
import ./annotations { bare_move, cut_annotations }
import ./endings { after_ending, numbers_begin_again }
import ./mistakes { Mistake }
import ./names { has_heading_among_moves, is_same_name, is_versus }
import ./numbers { cut_move_number, has_move_number, opens_first_move }
import ./quotes { Row, split_cells, unquote, unshielded }
import ./results { ends_in_result, outcome_of, score_of }
import ./tags { has_tag_end }
import ./words { cut_last_word, dividers, is_divider, tidy, tidy_ascii, tidy_between_tabs }

// Whose game it is, if it has no names and ends with a word such as "win".
const writer = "You"

const cell_starts = ascii_set(",:")

data Names { first: Text, second: Text }

// A line without its result. The moves are as they were written, up to the result's first letter.
type Entry { first: Text?, second: Text?, moves: Text, winner: Seat?, is_order_known: Bool = true }
  claim not are_one_player(@first, @second)

pub fn read_line(text: Str, line: Int) -> Game {
  row = row_in(tidy_between_tabs(text, tidy))
  if row.has_unclosed_cell { fail Mistake.unclosed_cell }
  played = main_line(row)
  Entry { first, second, moves, winner, is_order_known } = entry_in(played) catch mistake {
    entry_in(up_to_score(played, row.quoted_cells) else fail mistake)
  }

  parts = split_moves(moves, row.quoted_cells)
  number = first_move_number(parts)
  first_name = if second is none { none } else { copy first }
  if after_game(first_name, moves, number) is not none { fail Mistake.remark }
  if number is not none and number != 1 { fail Mistake.starts_midway }
  if number is not none and has_tag_end(moves) { fail Mistake.two_games }
  Game(line, first, second, moves_in(parts, number), winner, is_order_known)
}

// A line that doesn't end in a result may have one further back, with only padding after it.
fn up_to_score(line: Str, quoted: [Text]) -> Text? {
  (names, body) = cut_first_names(line.trim_chars(dividers))
  after = try after_game(names?.first, body, first_move_number(split_moves(body, quoted)))
  if cut_annotations(after).0.trim_chars(dividers) is not "" | "." { fail Mistake.remark }

  // What's left may not be a row, and then its quotation marks shouldn't have been taken off.
  if quoted.is_empty() { line.trim_end_chars(dividers).trim_suffix(after) } else { none }
}

// Gives what follows a score that ends the game among these moves, and fails if another begins.
fn after_game(first_name: Text?, written: Str, first_number: Int?) -> Text? {
  moves = if first_number is none { Text(written) } else { cut_annotations(written).0 }
  if first_name is some(name) and (has_heading_among_moves(moves) or is_whole_game(name)) {
    fail Mistake.two_games
  }

  if first_number is not none and numbers_begin_again(moves) { fail Mistake.two_games }

  // If any annotations were left, the line's only move numbers were inside them.
  if first_number != 1 or moves != written.trim() or has_tag_end(moves) { return none }
  try after_ending(moves)
}

// A game with no names runs into the first name of the one that's pasted after it.
fn is_whole_game(name: Str) -> Bool { opens_first_move(name) and numbers_begin_again("{name} 1.") }

// Whether the line has move numbers, and stops before any result or *.
pub fn breaks_off(text: Str) -> Bool {
  (played, unclosed) = cut_annotations(row_in(tidy_between_tabs(text, tidy)).text)
  body = cut_names(played).1 catch _ { played }
  has_ended = ends_in_result(body)
    or body.split_in(dividers)
      .any(word => word == "*" or score_of(word.trim_suffix(".")) is not none)
    or score_of(cut_last_word(unclosed else "", is_divider).1) is not none

  // With no result, there's no telling whether it's a row.
  not has_ended and split_moves(body, []).any(part => {
    part.split_in(cell_starts).any(cell => has_move_number(cell.trim()))
  })
}

// Whether the line ends in a score, and has nothing that begins a game: names, tags or a move 1.
pub fn is_only_an_end(text: Str) -> Bool {
  row = row_in(tidy_between_tabs(text, tidy))
  played = cut_annotations(row.text).0
  entry = entry_in(played) catch _ { return false }
  entry.first is none
    and not has_tag_end(played)
    and not is_numbered_from_one(played, row.quoted_cells)
}

// Whether these can be the later cells of a row. With a mistake or no moves, there's no telling.
pub fn could_be_row(text: Str, divider: Str) -> Bool {
  entry = readable_entry(row_in(tidy_between_tabs(text, tidy))) else return true
  entry.moves.is_empty()
    or row_divider(entry.moves) == divider
    // The space in "a,{note} win" may be the note's, as in without_quotes.
    or (divider == "," and readable_entry(row_in(tidy_between_tabs("{text},", tidy))) is not none)
}

// A mark in a comment opens no cell. But a spreadsheet quotes a comment's cells like any others.
fn row_in(text: Str) -> Row {
  if not text.has('"') { return Row { text } }
  row = without_quotes(text)
  (played, unclosed) = cut_annotations(text)
  is_from_spreadsheet = played.has('"') and not row.has_loose_mark
  if is_from_spreadsheet or unclosed is not none { return row }
  plain = without_quotes(played)
  if is_numbered_from_one(plain.text, plain.quoted_cells) { plain } else { row }
}

// Marks only count on a row, and it takes the result to say what divides one. So each way is tried.
// A space in a cell is kept if it can be, since it may be from a name such as "Lovelace, Ada".
fn without_quotes(text: Str) -> Row {
  var unreadable = List<Row>()
  for (divider, trims_cells) in [("\t", true), (",", false), (",", true)] {
    if not text.contains(divider) { continue }
    row = unquote(text, divider, trims_cells)
    entry = readable_entry(row) else {
      unreadable.push(row)
      continue
    }

    if entry.moves.is_empty() or row_divider(entry.moves) == divider { return row }

    // The space in `"a",{note} win` is the note's, as a bare comma after the result makes clear.
    padded = Row { ..row, text: "{row.text}," }
    if divider == "," and not row.quoted_cells.is_empty() and readable_entry(padded) is not none {
      return padded
    }
  }

  // A row's marks mustn't hide its mistake.
  unreadable.max_by(row => row.quoted_cells.size) else Row { text }
}

fn readable_entry(row: Row) -> Entry? {
  some(entry_in(main_line(row))) catch _ { none }
}

// Only a numbered line has annotations. They go first, since a comment may hold a colon or a comma.
fn main_line(row: Row) -> Text {
  (text, quoted) = (row.text, row.quoted_cells)
  (played, unclosed) = cut_annotations(text)
  if unclosed is some(rest)
      and (is_numbered_from_one(played, quoted)
        or is_numbered_from_one("{played} {rest}", quoted)) {
    fail Mistake.unclosed
  }

  if played != text and is_numbered_from_one(played, quoted) { played } else { text }
}

fn is_numbered_from_one(text: Str, quoted: [Text]) -> Bool {
  // A line with some other mistake still has to be judged without its comments.
  moves = entry_in(text).moves catch _ {
    cut_first_names(text).1 catch _ { Text(text.cut_text(": ").1 else text) }
  }

  first_move_number(split_moves(moves, quoted)) == 1
}

// What looks like a bad heading may be a game with no names, and then a remark or another game.
fn cut_first_names(text: Str) -> (Names?, Text) {
  cut_names(text) catch mistake {
    if not opens_first_move(text) { fail mistake }
    (none, Text(text))
  }
}

// A spreadsheet pads a row with empty cells. On any other line, those commas are part of the text.
fn entry_in(text: Str) -> Entry {
  unpadded = text.trim_chars(dividers)
  entry = cut_result(unpadded)
  if unpadded == text or entry.moves.ends_with(",") { entry } else { cut_result(text) }
}

fn cut_result(text: Str) -> Entry {
  (names, body) = cut_names(text)
  (before, last) = cut_last_word(body.strip_suffix(".") else body, is_divider)
  word = unicode.lower(last)
  (first, second) = (names?.first, names?.second)
  if score_of(word) is some(score) {
    return Entry { first, second, moves: before, winner: score.winner }
  }

  outcome = outcome_of(word) else fail Mistake.no_result
  players = names else {
    // In "e4 e5 Black won", there's no telling whether "Black" is a player or a move.
    if word is "won" | "wins" | "lost" | "loses" | "drew" { fail Mistake.no_result }
    return writers_entry(before, outcome)
  }

  named = cut_player(before, players)
  if outcome == :draw {
    played = if word == "drew" and named is some((moves, _)) { moves } else { before }
    return Entry { first, second, moves: played, winner: none }
  }

  // A bare "win" could be either player's, so it has to follow a name.
  (moves, seat) = named else fail Mistake.unclear_win
  winner = if outcome == :win { seat } else { seat.other() }
  Entry { first, second, moves, winner }
}

fn writers_entry(moves: Str, outcome: Outcome) -> Entry {
  winner: Seat? = match outcome {
    :win => :first
    :draw => none
    :loss => :second
  }

  Entry { first: writer, second: none, moves, winner, is_order_known: false }
}

fn cut_names(text: Str) -> (Names?, Text) {
  claim if succeeds and result.0 is some(names) { not are_one_player(names.first, names.second) }

  (heading, rest) = text.cut(':')
  if rest is some(body) {
    if names_in(heading) is some(names) {
      if is_same_name(names.first, names.second) { fail Mistake.same_names }
      return (names, body.trim())
    }

    // A colon inside a word is part of a move, as in "c3:e5".
    is_spaced = body.starts_with(" ") or body.starts_with("\t")
    if is_spaced and not ends_later_cell(heading, body) { fail Mistake.unclear_names }
  }

  if names_in(text) is not none { fail Mistake.unclear_names }
  (none, text)
}

// A row's first cell may be a heading, such as "Game 7:", but a later one is a move, such as "ed:".
fn ends_later_cell(before_colon: Str, after_colon: Str) -> Bool {
  divider = row_divider(cut_last_word(after_colon, is_divider).0) else return false
  before_colon.contains(divider) and after_colon.trim_prefix(" ").starts_with(divider)
}

fn names_in(heading: Str) -> Names? {
  parts = unshielded(heading).words().list().map(word => Text(word))
  at = try parts.find_where(word => is_versus(word))
  if at == 0 or at == parts.size - 1 { fail Mistake.unclear_names }
  Names { first: parts[..at].join(" "), second: parts[at + 1..].join(" ") }
}

// Takes a player's name off the end. If both fit, as "Ann" and "Mary Ann" may, it's the one that
// stays within a cell, and then the longer.
fn cut_player(text: Str, names: Names) -> (Text, Seat)? {
  seats = [(names.first, Seat.first), (names.second, Seat.second)]
  fits = seats.filter_map(((name, seat)) => (try size_before_name(text, name), seat))
  (size, seat) = try fits.min_by(((size, _)) => (text[size..].trim().has('\t'), size))
  (text[..size], seat)
}

fn size_before_name(text: Str, name: Str) -> Int? {
  var before = text
  for word in name.split_in(dividers) {
    if word.is_empty() { continue }
    unpadded = unicode.split_suffix_where(before, c => c == ',' or c.is_space()).0
    before = cut_last_word(unpadded, is_divider).0
  }

  // The name is in the result's cell or fills its own, since "rob Ben" is a move.
  if ends_a_cell(text) and not ends_a_cell(before) { return none }
  if is_same_name(tidy(unshielded(text[before.size..])), name) { before.size } else { none }
}

fn ends_a_cell(text: Str) -> Bool { text.is_empty() or text.ends_with("\t") }

fn moves_in(parts: [Text], number: Int?) -> Moves {
  var moves = List<Text>()
  for part in parts {
    move = if number is none { part } else { bare_move(part) }
    if not move.is_empty() { moves.push(move) }
  }

  Frozen.of(moves)
}

fn first_move_number(parts: [Text]) -> Int? {
  for part in parts {
    if cut_move_number(part).0 is some(number) { return number }
  }

  none
}

// Outside a row, commas let a move have several words, as in "take wood, build hut". One that has
// no space after it is part of a move, as in "3,4 5,5", unless the moves have no spaces at all.
fn split_moves(text: Str, quoted: [Text]) -> List<Text> {
  if cells_in(text, quoted) is some(cells) { return cells }
  moves = without_tabs(text).trim_chars(dividers)
  divider = if moves.contains(", ") { ", " } else if moves.has(' ') { " " } else { "," }
  moves.split_text(divider).map(move => Text(move.trim()))
}

// A line is a row of cells if a tab or a comma comes straight before its result.
fn row_divider(before_result: Str) -> Text? {
  if before_result.ends_with("\t") {
    "\t"
  } else if before_result.ends_with(",") {
    ","
  } else {
    none
  }
}

// Nothing can tell "chop wood,loss" from "e4 e5,loss", so a lone cell or a lone comma isn't enough,
// unless a move was quoted.
fn cells_in(text: Str, quoted: [Text]) -> List<Text>? {
  divider = try row_divider(text)
  cells = split_cells(if divider == "," { without_tabs(text) } else { Text(text) }, divider)
  is_lone = cells.size <= 1 or (text.count(",") == 1 and text.trim().ends_with(","))
  if is_lone and not cells.any(cell => was_quoted(cell, quoted)) { none } else { cells }
}

// The cell may have had the names before its move, or annotations.
fn was_quoted(move: Str, quoted: [Text]) -> Bool {
  quoted.any(cell => cell.ends_with(move) or cut_annotations(cell).0.ends_with(move))
}

fn without_tabs(text: Str) -> Text {
  if text.has('\t') { tidy_ascii(text) } else { text }
}
