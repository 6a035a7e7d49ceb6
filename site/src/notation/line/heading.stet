// Takes the heading, such as "Ada vs Ben:", off the front of a line.
import ../../rules/games { are_one_player }
import ../mistakes { Mistake }
import ../names { is_same_name, is_versus }
import ../numbers { opens_first_move }
import ../words { cut_last_word, is_divider }
import ./moves { row_divider }
import ./quotes { unshielded }

pub data Names { first: Text, second: Text }

pub fn cut_names(text: Str) -> (Names?, Text) {
  claim if succeeds and result.0 is some(names) { not are_one_player(names.first, names.second) }

  (heading, rest) = text.cut(':')
  if rest is some(body) {
    if names_in(heading) is some(names) {
      if is_same_name(names.first, names.second) { fail Mistake.same_names }
      return (names, body.trim())
    }

    // A colon inside a word is part of a move, as in "c3:e5".
    is_spaced = body.starts_with(" ") or body.starts_with("\t")
    if is_spaced and not ends_later_cell(heading, body) { fail Mistake.unclear_names }
  }

  if names_in(text) is not none { fail Mistake.unclear_names }
  (none, text)
}

// What looks like a bad heading may be a game with no names, and then a remark or another game.
pub fn cut_first_names(text: Str) -> (Names?, Text) {
  cut_names(text) catch mistake {
    if not opens_first_move(text) { fail mistake }
    (none, Text(text))
  }
}

// A row's first cell may be a heading, such as "Game 7:", but a later one is a move, such as "ed:".
fn ends_later_cell(before_colon: Str, after_colon: Str) -> Bool {
  divider = row_divider(cut_last_word(after_colon, is_divider).0) else return false
  before_colon.contains(divider) and after_colon.trim_prefix(" ").starts_with(divider)
}

fn names_in(heading: Str) -> Names? {
  parts = unshielded(heading).words().list().map(word => Text(word))
  at = try parts.find_where(word => is_versus(word))
  if at == 0 or at == parts.size - 1 { fail Mistake.unclear_names }
  Names { first: parts[..at].join(" "), second: parts[at + 1..].join(" ") }
}
