// Quotation marks only count on a row, and annotations only on a numbered line. But it takes the
// result to show a row, and the moves to show their numbers. So the first two steps of reading a
// line have to look ahead to the later ones, and this is the only file that does.
import ../mistakes { Mistake }
import ../words { tidy, tidy_between_tabs }
import ./annotations { cut_annotations }
import ./entry { Entry, entry_in }
import ./heading { cut_first_names }
import ./moves { divide_moves, row_divider }
import ./quotes { Unquoted, unquote }

// A mark in a comment opens no cell. But a spreadsheet quotes a comment's cells like any others.
pub fn unquote_line(line: Str) -> Unquoted {
  text = tidy_between_tabs(line, tidy)
  if not text.has('"') { return Unquoted { text } }
  row = without_quotes(text)
  (played, unclosed) = cut_annotations(text)
  is_from_spreadsheet = played.has('"') and not row.has_loose_mark
  if is_from_spreadsheet or unclosed is not none { return row }
  plain = without_quotes(played)
  if is_numbered_from_one(plain.text, plain.quoted_cells) { plain } else { row }
}

// Marks only count on a row, and it takes the result to say what divides one. So each way is tried.
// A space in a cell is kept if it can be, since it may be from a name such as "Lovelace, Ada".
fn without_quotes(text: Str) -> Unquoted {
  var unreadable = List<Unquoted>()
  for (divider, trims_cells) in [("\t", true), (",", false), (",", true)] {
    if not text.contains(divider) { continue }
    row = unquote(text, divider, trims_cells)
    entry = readable_entry(row) else {
      unreadable.push(row)
      continue
    }

    if entry.moves.is_empty() or row_divider(entry.moves) == divider { return row }

    // The space in `"a",{note} win` is the note's, as a bare comma after the result makes clear.
    padded = Unquoted { ..row, text: "{row.text}," }
    if divider == "," and not row.quoted_cells.is_empty() and readable_entry(padded) is not none {
      return padded
    }
  }

  // A row's marks mustn't hide its mistake.
  unreadable.max_by(row => row.quoted_cells.size) else Unquoted { text }
}

// Whether these can be the later cells of a row. With a mistake or no moves, there's no telling.
pub fn could_be_row(text: Str, divider: Str) -> Bool {
  entry = readable_entry(unquote_line(text)) else return true
  entry.moves.is_empty()
    or row_divider(entry.moves) == divider
    // The space in "a,{note} win" may be the note's, as in without_quotes.
    or (divider == "," and readable_entry(unquote_line("{text},")) is not none)
}

// Only a numbered line has annotations. They go first, since a comment may hold a colon or a comma.
pub fn main_line(row: Unquoted) -> Text {
  (text, quoted) = (row.text, row.quoted_cells)
  (played, unclosed) = cut_annotations(text)
  if unclosed is some(rest)
      and (is_numbered_from_one(played, quoted)
        or is_numbered_from_one("{played} {rest}", quoted)) {
    fail Mistake.unclosed
  }

  if played != text and is_numbered_from_one(played, quoted) { played } else { text }
}

pub fn is_numbered_from_one(text: Str, quoted: [Text]) -> Bool {
  // A line with some other mistake still has to be judged without its comments.
  moves = entry_in(text).moves catch _ {
    cut_first_names(text).1 catch _ { Text(text.cut_text(": ").1 else text) }
  }

  divide_moves(moves, quoted).first_number == 1
}

fn readable_entry(row: Unquoted) -> Entry? {
  some(entry_in(main_line(row))) catch _ { none }
}
