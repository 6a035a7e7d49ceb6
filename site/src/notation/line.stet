// Reads a game that's written on one line, such as "Ada vs Ben: e4 e5 Nf3 1-0".
import ../rules/games { Game }
import ./line/annotations { cut_annotations }
import ./line/endings { after_game }
import ./line/entry { entry_in }
import ./line/heading { cut_first_names }
import ./line/lookahead { main_line, row_in }
import ./line/moves { first_move_number, moves_in, split_moves }
import ./mistakes { Mistake }
import ./tags { has_tag_end }
import ./words { dividers, tidy, tidy_between_tabs }

pub fn read_line(text: Str, line: Int) -> Game {
  row = row_in(tidy_between_tabs(text, tidy))
  if row.has_unclosed_cell { fail Mistake.unclosed_cell }
  played = main_line(row)
  entry = entry_in(played) catch mistake {
    entry_in(up_to_score(played, row.quoted_cells) else fail mistake)
  }

  (first, second, moves) = (entry.first, entry.second, entry.moves)
  parts = split_moves(moves, row.quoted_cells)
  number = first_move_number(parts)
  first_name = if second is none { none } else { copy first }
  if after_game(first_name, moves, number) is not none { fail Mistake.remark }
  if number is not none and number != 1 { fail Mistake.starts_midway }
  if number is not none and has_tag_end(moves) { fail Mistake.two_games }
  Game(line, first, second, moves_in(parts, number), entry.winner, entry.is_order_known)
}

// A line that doesn't end in a result may have one further back, with only padding after it.
fn up_to_score(line: Str, quoted: [Text]) -> Text? {
  (names, body) = cut_first_names(line.trim_chars(dividers))
  after = try after_game(names?.first, body, first_move_number(split_moves(body, quoted)))
  if cut_annotations(after).0.trim_chars(dividers) is not "" | "." { fail Mistake.remark }

  // What's left may not be a row, and then its quotation marks shouldn't have been taken off.
  if quoted.is_empty() { line.trim_end_chars(dividers).trim_suffix(after) } else { none }
}
