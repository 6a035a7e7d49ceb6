// Takes the comments, variations and marks out of a game that's written on one line. PGN has looser
// rules of its own, since no move there has a bracket, and its commas and tabs mean nothing.
import ../numbers { has_move_number }
import ../words { digits, dividers }

const openers = ascii_set("\{($")
const word_ends = ascii_set(" ,\t\{()")

// Returns the line without its annotations, and the last of them if it's never closed. A mark
// that's joined to a word is left, since that word may be a name. The text has no double spaces.
pub fn cut_annotations(text: Str) -> (Text, Text?) {
  var pieces = List<Str>(), start = 0, at = 0
  while text.bytes[at..].find_in(openers) is some(offset) {
    at += offset
    rest = text[at..]
    is_annotation = match text[at] {
      '{' => true
      '(' => opens_with_move_number(rest[1..])
      else => (at == start or dividers.has(text[at - 1])) and mark_size(rest) is not none
    }

    if not is_annotation {
      at += 1
      continue
    }

    pieces.push(text[start..at])
    at += annotation_size(rest) else return (rejoin(pieces), rest)
    start = at
  }

  if pieces.is_empty() { return (text.trim(), none) }
  pieces.push(text[start..])
  (rejoin(pieces), none)
}

// A comment or a mark may come before the number, as in "({Or} 1... c5)".
fn opens_with_move_number(inside: Str) -> Bool {
  var rest = inside.trim_start()
  while (comment_size(rest) else mark_size(rest)) is some(size) { rest = rest[size..].trim_start() }
  has_move_number(rest.cut_in(word_ends).0)
}

// These measure what the text begins with. They return none if it's something else, or isn't
// closed.
fn annotation_size(text: Str) -> Int? {
  if text.starts_with("(") { variation_size(text) } else { comment_size(text) else mark_size(text) }
}

fn comment_size(text: Str) -> Int? {
  if text.starts_with("\{") { (try text.bytes.find('}')) + 1 } else { none }
}

fn mark_size(text: Str) -> Int? {
  if not text.starts_with("$") { return none }
  size = text.bytes.skip(1, digits)
  if size > 1 and (size == text.size or word_ends.has(text[size])) { size } else { none }
}

fn variation_size(text: Str) -> Int? {
  var depth = 0, at = 0
  while at < text.size {
    if text[at] == '(' { depth += 1 }
    if text[at] == ')' { depth -= 1 }
    at += if text[at] == '{' { try comment_size(text[at..]) } else { 1 }
    if depth == 0 { return at }
  }

  none
}

// Closes the gaps that annotations leave. A space beside a comma or a tab decides how a line is
// divided, so the spaces that came with an annotation have to go with it.
fn rejoin(pieces: [Str]) -> Text {
  whole = pieces.join("")
  has_bare_comma = whole.count(",") > whole.count(", ")
  var line = "", last: Str = "", has_space = false
  for piece in pieces {
    next = piece.trim_prefix(" ").trim_suffix(" ")
    has_space = if last.ends_with(",") {
      // In "a,{note} b", only the line's other commas can say whose space that is.
      has_space or (piece.starts_with(" ") and not has_bare_comma)
    } else {
      not (last.ends_with("\t") or next.starts_with("\t") or next.starts_with(","))
    }

    if next.is_empty() { continue }
    line.add(if has_space { " {next}" } else { next })
    last = next
    has_space = piece.ends_with(" ")
  }

  line.trim()
}
