// Recognizes the two halves of a game that has wrapped onto a second line.
import ../mistakes { Mistake }
import ../numbers { has_move_number }
import ../pgn/tags { has_tag_end }
import ../results { ends_in_result, score_of }
import ../words { cut_last_word, dividers, is_divider }
import ./annotations { cut_annotations }
import ./entry { entry_in }
import ./heading { cut_names }
import ./lookahead { unquote_line }
import ./moves { divide_moves }

const cell_starts = ascii_set(",:")

// Whether a line that was left out has move numbers, and stops before any result or *.
pub fn breaks_off(text: Str, left_out_for: Mistake) -> Bool {
  // A remark follows a score, even one that's joined to it, as in "1-0;", and isn't found below.
  if left_out_for == :remark { return false }
  (played, unclosed) = cut_annotations(unquote_line(text).text)
  body = cut_names(played).1 catch _ { played }
  has_ended = ends_in_result(body)
    or body.split_in(dividers)
      .any(word => word == "*" or score_of(word.trim_suffix(".")) is not none)
    or score_of(cut_last_word(unclosed else "", is_divider).1) is not none

  // With no result, there's no telling whether it's a row.
  not has_ended and divide_moves(body, []).parts.any(part => {
    part.split_in(cell_starts).any(cell => has_move_number(cell.trim()))
  })
}

// Whether the line ends in a score, and has nothing that begins a game: names, tags or a move 1.
pub fn is_only_an_end(text: Str) -> Bool {
  unquoted = unquote_line(text)
  played = cut_annotations(unquoted.text).0
  entry = entry_in(played) catch _ { return false }
  entry.first is none
    and not has_tag_end(played)
    and divide_moves(entry.moves, unquoted.quoted_cells).first_number != 1
}
