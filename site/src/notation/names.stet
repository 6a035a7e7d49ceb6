// Compares players' names, and finds signs of a heading such as "Ada vs Ben:".
import unicode
import ./words { dividers }

pub fn is_same_name(one: Str, other: Str) -> Bool {
  unicode.name_key(one) == unicode.name_key(other)
}

pub fn is_versus(word: Str) -> Bool { word.lower_ascii() is "vs" | "vs." | "versus" }

pub fn has_versus(words: [Str]) -> Bool { words.any(word => is_versus(word)) }

// A line's moves may have both "vs" and a colon, as in "c3:e5, knight vs troll". So among them, it
// takes a "vs" and then a colon to show another game's heading.
pub fn has_heading_among_moves(moves: Str) -> Bool {
  (heading, some(_)) = moves.cut_last(':') else return false
  has_versus(heading.split_in(dividers))
}

// No move in PGN is "vs", so there the two may come in either order. And a comma divides nothing.
pub fn has_heading_among_pgn(text: Str) -> Bool {
  text.has(':') and has_versus(unicode.words(text))
}
