// Reads a game that's written on one line, such as "Ada vs Ben: e4 e5 Nf3 1-0". Its date has
// already been taken off. The steps are in order here, and line/ has a file for each.
import ../rules/games { Game }
import ./line/endings { after_final_score, find_ending, has_second_game }
import ./line/entry { entry_in }
import ./line/lookahead { main_line, unquote_line }
import ./line/moves { divide_moves }
import ./mistakes { Mistake }
import ./pgn/tags { has_tag_end }

pub fn read_line(text: Str, line: Int) -> Game {
  // 1. Take the quotation marks off a row's cells.
  unquoted = unquote_line(text)
  if unquoted.has_unclosed_cell { fail Mistake.unclosed_cell }

  // 2. Skip a numbered line's annotations.
  played = main_line(unquoted)

  // 3. Take the names off the front, and the result off the end.
  entry = entry_in(played) catch mistake {
    // The game may have stopped before the line's last word, which then isn't what's wrong.
    match find_ending(played, unquoted.quoted_cells) {
      :second_game => fail Mistake.two_games
      :remark => fail Mistake.remark
      :padded_score(game) => entry_in(game)
      :last_word => fail mistake
    }
  }

  // 4. Divide what's left into moves.
  moves = divide_moves(entry.moves, unquoted.quoted_cells)

  // 5. Check that they're one whole game.
  if has_second_game(entry.first_name_written(), moves) { fail Mistake.two_games }
  if after_final_score(moves) is not none { fail Mistake.remark }
  if moves.first_number is some(number) {
    if number != 1 { fail Mistake.starts_midway }
    if has_tag_end(moves.written) { fail Mistake.two_games }
  }

  Game(line, entry.first, entry.second, moves.bare(), entry.winner, entry.is_order_known)
}
