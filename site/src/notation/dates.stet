// Reads a date such as 2026-11-01, in a PGN tag or at the start of a line.
import time { Date }
import unicode
import ./line { could_be_row }
import ./notes { is_note }
import ./quotes { cut_at_closing_mark }
import ./words { date_dividers, is_padding }

// A line that begins with a date. The date is none if there's no such day.
pub data Dated { date: Date?, rest: Text }

// Whether no game follows the date, but at most a note or empty cells.
pub fn Dated.is_alone(self) -> Bool { is_note(@rest) or without_empty_cells("{@rest},").is_empty() }

pub fn read_date(text: Str) -> Date? { real_day(try numbers_in(text)) }

pub fn cut_date(line: Str) -> Dated? {
  text = without_empty_cells(line)
  if text.strip_prefix(`"`) is some(quoted) {
    cut_quoted_date(quoted)
  } else {
    cut_plain_date(text)
  }
}

fn cut_plain_date(text: Str) -> Dated? {
  (word, after) = unicode.split_prefix_where(text, c => c != ',' and not c.is_space())
  numbers = try numbers_in(word)
  rest = without_gap(after).trim_prefix(",")
  Dated { date: real_day(numbers), rest: unicode.trim_where(rest, is_padding) }
}

// The text follows the opening mark. Whatever shares the date's cell stays in its marks.
fn cut_quoted_date(text: Str) -> Dated? {
  (inside, some(after)) = cut_at_closing_mark(text) else return none
  cell = try cut_plain_date(unicode.trim_where(inside, is_padding))
  more = without_gap(after)
  divider = more.first_bytes(1)
  if not more.is_empty() and divider is not "," | "\t" { return none }
  rest = if cell.rest.is_empty() {
    Text(unicode.trim_where(more[divider.size..], is_padding))
  } else {
    "\"{cell.rest}\"{more}"
  }

  if could_be_row(rest, divider) { Dated { ..cell, rest } } else { none }
}

fn without_empty_cells(line: Str) -> Str {
  var rest = line
  loop {
    rest = unicode.split_prefix_where(rest, c => c == ',' or c.is_space()).1
    if not rest.starts_with(`"",`) and not rest.starts_with("\"\"\t") { return rest }
    rest = rest[2..]
  }
}

// Skips the spaces after a cell, but not the tab that ends it.
fn without_gap(text: Str) -> Str {
  unicode.split_prefix_where(text, c => c.is_space() and c != '\t').1
}

// The year, the month and the day, if the text is written as a date is.
fn numbers_in(text: Str) -> (Int, Int, Int)? {
  (year, some(more)) = text.cut_in(date_dividers) else return none
  (month, some(day)) = more.cut_in(date_dividers) else return none
  if year.size != 4 or month.size > 2 or day.size > 2 { return none }
  (try year.parse_digits(10), try month.parse_digits(10), try day.parse_digits(10))
}

// Some programs write 0000 for a year that isn't known.
fn real_day(numbers: (Int, Int, Int)) -> Date? {
  (year, month, day) = numbers
  if year == 0 { none } else { Date.of(year, month, day) }
}
