// Reads a date such as 2026-11-01, in a PGN tag or at the start of a line.
import time { Date }
import unicode
import ./words { date_dividers, is_padding }

// A line that begins with a date. The date is none if there's no such day.
pub data Dated { date: Date?, rest: Text }

pub fn read_date(text: Str) -> Date? { real_day(try numbers_in(text)) }

pub fn cut_date(line: Str) -> Dated? {
  (word, after) = unicode.split_prefix_where(line, c => c != ',' and not c.is_space())
  numbers = try numbers_in(word)
  rest = unicode.split_prefix_where(after, is_gap).1.trim_prefix(",")
  Dated { date: real_day(numbers), rest: unicode.trim_where(rest, is_padding) }
}

// A space around a cell, as opposed to the tab that ends one.
fn is_gap(c: Char) -> Bool { c.is_space() and c != '\t' }

// The year, the month and the day, if the text is written as a date is.
fn numbers_in(text: Str) -> (Int, Int, Int)? {
  (year, some(more)) = text.cut_in(date_dividers) else return none
  (month, some(day)) = more.cut_in(date_dividers) else return none
  if year.size != 4 or month.size > 2 or day.size > 2 { return none }
  (try year.parse_digits(10), try month.parse_digits(10), try day.parse_digits(10))
}

// Some programs write 0000 for a year that isn't known.
fn real_day(numbers: (Int, Int, Int)) -> Date? {
  (year, month, day) = numbers
  if year == 0 { none } else { Date.of(year, month, day) }
}
