// Reads PGN's tags, and tells one that can't be read from a move in square brackets.
import unicode
import ../names { has_heading_among_moves }
import ../numbers { begins_with_move_number }
import ../results { ends_in_result, is_score_or_star }
import ../words { cut_last_word, dividers }

const brackets = ascii_set("[]")

// With no quotation marks, only these names are surely a tag's.
const usual_names: List<Text> = [
  "Event", "Site", "Date", "Round", "White", "Black", "Result", "FEN", "SetUp", "Variant",
  "TimeControl", "Termination", "UTCDate", "UTCTime", "EndTime", "WhiteElo", "BlackElo", "ECO",
]

pub fn begins_with_tag(text: Str) -> Bool { cut_tag(text) is not none }

// Gives the name and the value of the tag that the text begins with, and what follows it.
pub fn cut_tag(text: Str) -> (Str, Str, Str)? {
  (name, some(quoted)) = (try text.strip_prefix("[")).cut('"') else return none

  // A command such as [%clk …] belongs to a comment.
  if name.is_blank() or name.bytes.find_in(brackets) is not none or name.starts_with("%") {
    return none
  }

  var is_escaped = false
  for at, byte in quoted.bytes {
    if byte == '"' and quoted[at + 1..].trim_start().strip_prefix("]") is some(rest) {
      // Not every program escapes a backslash, so one can't keep a line's last tag open.
      if not is_escaped or rest.is_empty() {
        if opens_a_tag(quoted[..at]) { return none }
        return (name.trim(), quoted[..at], rest.trim_start())
      }
    }

    is_escaped = byte == '\\' and not is_escaped
  }

  none
}

// A tag that's never closed seems to end where the next on its line does.
fn opens_a_tag(value: Str) -> Bool {
  value.has('[')
    and value.split_text("[")[1..].any(part => not part.has(']') and is_name_and_mark(part))
}

// Whether the text begins as a tag does after its [, with a name and a quotation mark.
pub fn is_name_and_mark(text: Str) -> Bool {
  (name, rest) = cut_tag_name(text)
  not name.is_empty() and rest.trim_start().starts_with(`"`)
}

fn cut_tag_name(text: Str) -> (Str, Str) {
  (name, rest) = unicode.split_prefix_where(text.trim_start(), unicode.is_word_char)
  if name.get(0) is some(first) and first.is_digit() { ("", text) } else { (name, rest) }
}

// The tags that a line begins with, of which at least one can't be read.
pub data BadTags {
  names: List<Text> = [],
  rest: Str,
  is_sure: Bool = false,    // They're tags wherever they stand, as [Round 1] is.
  is_likely: Bool = false,  // They are above another tag too, as [Board 1] is, but not [Blitz].
}

pub fn cut_bad_tags(text: Str) -> BadTags? {
  var tags = BadTags { rest: text }, has_bad_tag = false
  loop {
    if cut_tag(tags.rest) is some((name, _, after)) {
      if has_bad_tag { tags.is_sure = true }
      tags.names.push(name)
      tags.rest = after
    } else if cut_bad_tag(tags.rest) is some((name, value, after)) {
      has_bad_tag = true
      if (is_capitalized(name) or name.is_empty()) and value != "]" {
        tags.is_likely = true
        if usual_names.has(name) or is_quoted(value) { tags.is_sure = true }
      }

      tags.names.push(name)
      tags.rest = after
    } else {
      return if has_bad_tag and not tags.are_moves_in(text) { tags } else { none }
    }
  }
}

// Gives the name, the rest of the tag with any ], and what follows it.
fn cut_bad_tag(text: Str) -> (Str, Str, Str)? {
  (name, more) = cut_tag_name(try text.strip_prefix("["))

  // These are moves: [3,4], [a1] and [e2-e4]. But a tag may wrap straight after its [.
  is_named = is_capitalized(name) or (not name.is_empty() and more.starts_with(" "))
  if not is_named and text != "[" { return none }

  // With no ], it runs to the next tag, or to the moves of a game that ends on this line.
  size = match more.bytes.find_in(brackets) {
    some(at) => if more[at] == ']' { at + 1 } else { at }
    none => if ends_as_pgn_does(more) { more.cut_last_text(" 1.").0.size } else { more.size }
  }

  (name, more[..size], more[size..].trim_start())
}

fn is_capitalized(name: Str) -> Bool { name.get(0) is some('A'..='Z') }

// The mark in [King's Indian] is only an apostrophe.
fn is_quoted(value: Str) -> Bool {
  value.trim_start().first_chars(1) is `"` | "“" | "”" | "„" | "‘" or value.starts_with(" '")
}

// Whether the line reads better as a game whose first moves, or first name, have brackets.
fn BadTags.are_moves_in(self, line: Str) -> Bool {
  if @rest.trim_chars(dividers).is_empty() or @rest.starts_with(";") or @rest.ends_with("]") {
    return not @is_sure and ends_in_result(line)
  }

  if @rest.starts_with("\{") or begins_with_move_number(@rest) {
    return not (@is_sure or @is_likely)
  }

  not @is_sure or @rest.cut('{').0.has(',') or has_heading_among_moves(@rest) or cant_be_pgn(@rest)
}

// Whether the text has no first move number, and ends in a result as no PGN game does.
pub fn cant_be_pgn(text: Str) -> Bool {
  not begins_with_move_number(text) and ends_in_result(text) and not ends_as_pgn_does(text)
}

// A score after a comma ends a row, so here only spaces divide the words.
fn ends_as_pgn_does(text: Str) -> Bool {
  is_score_or_star(cut_last_word(text, c => c.is_space()).1)
}

// What follows a ] that has no [ on this line.
pub fn after_tag_end(text: Str) -> Str? {
  var depth = 0
  for at, byte in text.bytes {
    if byte == '[' { depth += 1 }
    if byte == ']' { depth -= 1 }
    if depth < 0 { return text[at + 1..].trim_start() }
  }

  none
}

// Among moves, the end of a tag means that another game has begun.
pub fn has_tag_end(text: Str) -> Bool { text.contains("\"]") }
