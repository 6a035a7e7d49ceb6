// Reads a date such as 2026-11-01.
import time { Date }

const date_dividers = ascii_set(".-/")

pub fn read_date(text: Str) -> Date? { real_day(try date_numbers(text)) }

// The year, the month and the day, if the text is written as a date is.
pub fn date_numbers(text: Str) -> (Int, Int, Int)? {
  (year, some(more)) = text.cut_in(date_dividers) else return none
  (month, some(day)) = more.cut_in(date_dividers) else return none
  if year.size != 4 or month.size > 2 or day.size > 2 { return none }
  (try year.parse_digits(10), try month.parse_digits(10), try day.parse_digits(10))
}

// Some programs write 0000 for a year that isn't known.
pub fn real_day(numbers: (Int, Int, Int)) -> Date? {
  (year, month, day) = numbers
  if year == 0 { none } else { Date.of(year, month, day) }
}

// PGN has ?? for a part that isn't known, but some programs write 00, or leave it out.
// This is looser than read_date, since it only has to tell one game from another.
pub fn is_full_date(date: Str) -> Bool {
  parts = date.trim().split_in(date_dividers).list()
  parts.size == 3 and parts.all(part => part.parse_digits(10) is some(number) and number > 0)
}
