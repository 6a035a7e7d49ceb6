// Takes a date off the start of a line, before the rest of it is read.
import time { Date }
import unicode
import ../dates { date_numbers, real_day }
import ../notes { is_note }
import ../words { is_padding }
import ./lookahead { could_be_row }
import ./quotes { cut_at_closing_mark }

// A line that begins with a date. The date is none if there's no such day.
pub data Dated { date: Date?, rest: Text }

// Whether no game follows the date, but at most a note or empty cells.
pub fn Dated.is_alone(self) -> Bool { is_note(@rest) or without_empty_cells(@rest) is "" | `""` }

pub fn cut_date(line: Str) -> Dated? {
  text = without_empty_cells(line)
  if text.strip_prefix(`"`) is some(quoted) {
    cut_quoted_date(quoted)
  } else {
    cut_plain_date(text)
  }
}

fn cut_plain_date(text: Str) -> Dated? {
  (word, after) = unicode.split_prefix_where(text, c => c != ',' and not c.is_space())
  numbers = try date_numbers(word)
  rest = without_gap(after).trim_prefix(",")
  Dated { date: real_day(numbers), rest: unicode.trim_where(rest, is_padding) }
}

// The text follows the opening mark. Whatever shares the date's cell stays in its marks.
fn cut_quoted_date(text: Str) -> Dated? {
  (inside, some(after)) = cut_at_closing_mark(text) else return none
  cell = try cut_plain_date(unicode.trim_where(inside, is_padding))
  more = without_gap(after)
  divider = more.first_bytes(1)
  if not more.is_empty() and divider is not "," | "\t" { return none }
  rest = if cell.rest.is_empty() {
    Text(unicode.trim_where(more[divider.size..], is_padding))
  } else {
    "\"{cell.rest}\"{more}"
  }

  if could_be_row(rest, divider) { Dated { ..cell, rest } } else { none }
}

fn without_empty_cells(line: Str) -> Str {
  var rest = line
  loop {
    rest = unicode.split_prefix_where(rest, c => c == ',' or c.is_space()).1
    if not rest.starts_with(`"",`) and not rest.starts_with("\"\"\t") { return rest }
    rest = rest[2..]
  }
}

// Skips the spaces after a cell, but not the tab that ends it.
fn without_gap(text: Str) -> Str {
  unicode.split_prefix_where(text, c => c.is_space() and c != '\t').1
}
