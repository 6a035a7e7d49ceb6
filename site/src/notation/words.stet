// Finds the words in a text, and tidies the spaces between them.
import unicode

// What may stand between two words on a line. In PGN, only spaces do.
pub const dividers = ascii_set(" ,\t")

pub const digits = ascii_set("0123456789")

pub fn is_divider(c: Char) -> Bool { c is ' ' | ',' | '\t' }

// A file may begin with a byte order mark, and text from a web page may have no-break spaces.
pub fn is_padding(c: Char) -> Bool { c.is_space() or c is '\u{feff}' | '\u{a0}' }

// The word is empty if the text ends in a gap.
pub fn cut_last_word(text: Str, is_gap: fn(Char) -> Bool) -> (Str, Str) {
  unicode.split_suffix_where(text, c => not is_gap(c))
}

// Trims the text, and leaves one space between its words.
pub fn tidy(text: Str) -> Text { unicode.words(text).map(word => Text(word)).join(" ") }

// This one leaves the spaces that aren't ASCII's, such as the one that marks a quoted comma.
pub fn tidy_ascii(text: Str) -> Text { text.words().list().join(" ") }

// Tidies each cell of a line, and leaves one tab between those that aren't empty.
pub fn tidy_between_tabs(line: Str, tidy_cell: fn(Str) -> Text) -> Text {
  line.split('\t').map(cell => tidy_cell(cell)).filter(cell => not cell.is_empty()).join("\t")
}
