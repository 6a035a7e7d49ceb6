// Decides where a PGN record begins, and where it stops.
import ../joinings { is_joining }
import ../line/dated { cut_date }
import ../names { has_heading_among_pgn }
import ../notes { is_skipped }
import ../numbers { opens_first_move }
import ./movetext { Movetext }
import ./record { Record }
import ./tags { after_tag_end, begins_with_tag, cant_be_pgn, cut_bad_tags, cut_tag }

const comment_openers = ascii_set("\{;")
const braces = ascii_set("\{}")

// Whether a game in PGN begins with this text, even if its first tag can't be read.
pub fn begins_pgn(text: Str, below: [Str]) -> Bool {
  if begins_with_tag(text) { return true }
  bad = cut_bad_tags(text) else return false
  if bad.is_sure { return true }
  next = below.first_where(line => not is_skipped(line, :in_pgn)) else return false
  bad.is_likely
    and bad.rest.is_empty()
    and (begins_with_tag(next)
      or cut_bad_tags(next)?.is_sure == true
      or after_tag_end(next) is not none)
}

// Whether the first of these lines is more of the record. A game that has no result stops at a
// blank line or where another begins, so that it can't swallow what follows.
pub fn goes_on(record: Record, lines: [Str]) -> Bool {
  text = lines.first() else return false
  (header, is_among_tags) = (record.header, record.is_among_tags())
  if cut_tag(text) is some((name, _, _)) { return is_among_tags and not header.has(name) }
  if record.skips(text) or meets_joining(record, lines) { return not record.movetext.is_over() }
  if is_among_tags and (cut_bad_tags(text) is not none or record.after_bad_tag(text) is not none) {
    return true
  }

  is_break = record.movetext.is_over()
    or (text.is_empty() and (not is_among_tags or header.is_repeated_in(lines[1..])))
    or begins_game_on_a_line(text, record.movetext)
    or begins_pgn(text, lines[1..])
    or (header.has_bad_tag() and is_among_tags and cant_be_pgn(text))
  not is_break or stays_in_comment(record, lines)
}

// Whether the first of these lines joins names. In a comment, it only does if that was cut short.
pub fn meets_joining(record: Record, lines: [Str]) -> Bool {
  is_joining(lines[0]) and not stays_in_comment(record, lines)
}

// A game on one line gives itself away by its date or its names, or by numbering its moves from 1
// again, even if its cells are quoted.
fn begins_game_on_a_line(text: Str, above: Movetext) -> Bool {
  if cut_date(text) is not none { return true }
  played = text.cut_in(comment_openers).0.replace(`"`, "")
  has_heading_among_pgn(played)
    or (opens_first_move(played)
      and not above.moves.is_empty()
      and above.nesting.variation_depth == 0)
}

// A comment was cut short if another comment, or another game's tags, come before its end.
fn stays_in_comment(record: Record, lines: [Str]) -> Bool {
  if not record.is_in_comment() { return false }
  for text in lines {
    if begins_with_tag(text) { return false }
    if text.bytes.find_in(braces) is some(at) { return text[at] == '}' }
  }

  false
}
