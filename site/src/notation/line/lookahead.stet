// Quotation marks only count on a row, and annotations only on a numbered line. But it takes the
// result to show a row, and the moves to show their numbers. So the first two steps of reading a
// line have to look ahead to the later ones, by shape_of and is_numbered_from_one.
import ../mistakes { Mistake }
import ../words { tidy, tidy_between_tabs }
import ./annotations { cut_annotations }
import ./entry { entry_in }
import ./heading { cut_first_names }
import ./moves { divide_moves, row_divider }
import ./quotes { Unquoted, unquote }

// Step 1. A mark in a comment opens no cell. But a spreadsheet quotes a comment's cells like any
// others.
pub fn unquote_line(line: Str) -> Unquoted {
  text = tidy_between_tabs(line, tidy)
  if not text.has('"') { return Unquoted { text } }
  whole = unquote_if_row(text)
  (played, unclosed) = cut_annotations(text)
  is_from_spreadsheet = played.has('"') and not whole.has_loose_mark
  if is_from_spreadsheet or unclosed is not none { return whole }
  plain = unquote_if_row(played)
  if is_numbered_from_one(plain.text, plain.quoted_cells) { plain } else { whole }
}

// A space in a cell is kept if it can be, since it may be from a name such as "Lovelace, Ada".
fn unquote_if_row(text: Str) -> Unquoted {
  var unreadable = List<Unquoted>()
  for (divider, trims_cells) in [("\t", true), (",", false), (",", true)] {
    if not text.contains(divider) { continue }
    row = unquote(text, divider, trims_cells)
    match shape_of(row, divider) {
      :row => return row
      :unreadable => unreadable.push(row)
      :not_a_row => if divider == "," and not row.quoted_cells.is_empty() {
        padded = Unquoted { ..row, text: with_empty_cell(row.text) }
        if shape_of(padded, divider) == :row { return padded }
      }
    }
  }

  // A row's marks mustn't hide its mistake.
  unreadable.max_by(row => row.quoted_cells.size) else Unquoted { text }
}

// Whether these can be the later cells of a row. With a mistake, there's no telling.
pub fn could_be_row(text: Str, divider: Str) -> Bool {
  shape_of(unquote_line(text), divider) != :not_a_row
    or (divider == "," and shape_of(unquote_line(with_empty_cell(text)), divider) == :row)
}

// In `"a",{note} win` the space may be the comma's, or the note's, and then the line is a row. With
// quoted cells it likely is one, so it's given the empty last cell that only a row may have. Every
// later step then reads it as a row: the note takes its space, and if the result still doesn't come
// straight after a comma, the line can't be read.
fn with_empty_cell(line: Str) -> Text { "{line}," }

type Shape = row | not_a_row | unreadable

// A line with no moves passes for a row with any divider.
fn shape_of(line: Unquoted, divider: Str) -> Shape {
  moves = entry_in(main_line(line)).moves catch _ { return :unreadable }
  if moves.is_empty() or row_divider(moves) == divider { :row } else { :not_a_row }
}

// Step 2. Annotations go before the names are read, since a comment may hold a colon or a comma.
pub fn main_line(line: Unquoted) -> Text {
  (text, quoted) = (line.text, line.quoted_cells)
  (played, unclosed) = cut_annotations(text)
  if unclosed is some(rest) {
    if is_numbered_from_one(played, quoted) or is_numbered_from_one("{played} {rest}", quoted) {
      fail Mistake.unclosed
    }
  }

  if played != text and is_numbered_from_one(played, quoted) { played } else { text }
}

fn is_numbered_from_one(text: Str, quoted: [Text]) -> Bool {
  // A line with some other mistake still has to be judged without its comments.
  moves = entry_in(text).moves catch _ {
    cut_first_names(text).1 catch _ { Text(text.cut_text(": ").1 else text) }
  }

  divide_moves(moves, quoted).first_number == 1
}
