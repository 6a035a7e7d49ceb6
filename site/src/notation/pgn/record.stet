// A game's lines of PGN, as far as they've been read. Each part of a line goes either to its header
// or to its movetext.
import unicode
import ../notes { is_skipped }
import ../numbers { has_move_number }
import ../results { is_score_or_star }
import ./header { Header }
import ./movetext { Movetext, has_main_line }
import ./tags { after_tag_end, cut_bad_tags, cut_tag, is_name_and_mark }

pub type Record {
  pub readonly header: Header,
  pub readonly movetext: Movetext = Movetext(),
  // The header stops at a tag that's repeated. If that's in the middle of a line, the next record
  // can't begin there, so these are the names from it onward, so long as no move has followed.
  pub readonly overflow: List<Text> = [],
}

pub fn Record.new(take header: Header) -> Record { Record { header } }

pub fn Record.is_in_comment(self) -> Bool { @movetext.nesting.is_in_comment }
pub fn Record.is_among_tags(self) -> Bool { not @movetext.has_begun() and not @is_in_comment() }

pub fn Record.skips(self, text: Str) -> Bool {
  is_skipped(text, if @is_in_comment() { :in_pgn_comment } else { :in_pgn })
}

pub fn Record.add_line(edit self, text: Str) {
  if @skips(text) { return }
  if text.is_empty() { @header.add_blank_line() }
  rest = if @is_among_tags() { @add_tags(text) } else { text }
  @track_overflow(rest)
  played = @movetext.main_line(rest)
  if not @may_be_in_bad_tag(played) { @movetext.add(played) }
}

// Gives what follows the tags, good and bad, that the line begins with.
fn Record.add_tags(edit self, text: Str) -> Str {
  from text

  var rest = text
  if @after_bad_tag(text) is some(after) {
    @header.add_bad_tags([])
    rest = after
  }

  rest = @header.add_tags(rest)
  bad = cut_bad_tags(rest) else return rest
  @header.add_bad_tags(bad.names)
  bad.rest
}

// What's left of a line among the tags that has the end of a wrapped one, or one with no [.
pub fn Record.after_bad_tag(self, text: Str) -> Str? {
  from text

  if @header.has_bad_tag() or is_name_and_mark(text) { after_tag_end(text) } else { none }
}

// If a bad tag's words were taken for moves, the tags after them would begin another game.
fn Record.may_be_in_bad_tag(self, text: Str) -> Bool {
  @header.has_bad_tag()
    and not @header.ends_in_blank_line
    and not @movetext.has_begun()
    and unicode.words(text).all(word => not is_score_or_star(word) and not has_move_number(word))
}

// The text is what's left of a line once the header has taken its tags.
fn Record.track_overflow(edit self, text: Str) {
  var rest = text
  while @is_among_tags() and cut_tag(rest) is some((name, _, after)) {
    @overflow.push(name)
    rest = after
  }

  if not @overflow.is_empty() and has_main_line(rest) { @overflow.clear() }
}
