// Collects a PGN game's tags, and gives what they say about it.
import time { Date }
import ../../rules/games { Occasion }
import ../dates { is_full_date, read_date }
import ../joinings { is_joining }
import ../names { is_same_name }
import ../results { Score, score_of }
import ../words { tidy }
import ./tags { cut_bad_tags, cut_tag }

const usual_chess_position = "rnbqkbnr/pppppppp/8/8/8/8/PPPPPPPP/RNBQKBNR w KQkq - 0 1"
const usual_variant = "Standard"

pub type Header {
  values: Map<Text, Text> = Map(),
  // The names on lines with a tag that can't be read, since a repeat of one begins the next game.
  // A tag may be too broken to have a name, so this is only none if every tag was read.
  unread_names: Set<Text>? = none,
  pub readonly ends_in_blank_line: Bool = false,
}

pub fn Header.new() -> Header { Header {} }

pub fn Header.has(self, name: Str) -> Bool {
  @values.has(name) or (@unread_names is some(names) and names.has(name))
}

pub fn Header.has_bad_tag(self) -> Bool { @unread_names is not none }

// Adds the tags that the text begins with, up to one that's repeated, and gives what's left.
pub fn Header.add_tags(edit self, text: Str) -> Str {
  from text

  var rest = text
  while cut_tag(rest) is some((name, value, after)) and not @has(name) {
    @values[name] = value.replace("\\\"", "\"")
    @ends_in_blank_line = false
    rest = after
  }

  rest
}

pub fn Header.add_bad_tags(edit self, names: [Text]) {
  var unread = @unread_names.take() else Set<Text>()
  for name in names { unread.add(name) }
  @unread_names = unread
  @ends_in_blank_line = false
}

pub fn Header.add_blank_line(edit self) { @ends_in_blank_line = true }

// A blank line may stand among a game's tags, but not if those after it repeat any before it.
pub fn Header.is_repeated_in(self, lines: [Str]) -> Bool {
  for text in lines {
    // Adding such a line mustn't change where any game begins.
    if is_joining(text) { continue }
    var rest = text
    while cut_tag(rest) is some((name, _, after)) {
      if @has(name) { return true }
      rest = after
    }

    if cut_bad_tags(rest) is some(bad) {
      if bad.names.any(name => @has(name)) { return true }
      rest = bad.rest
    }

    if text.is_empty() or not rest.is_empty() { break }
  }

  false
}

// A blank or a ? says that it isn't known.
pub fn Header.known(self, tag: Str) -> Text? {
  value = tidy(try @values.get(tag))
  if value.is_empty() or value == "?" { none } else { value }
}

pub fn Header.score(self) -> Score? { score_of(try @values.get("Result")) }
pub fn Header.date(self) -> Date? { read_date((try @values.get("Date")).trim()) }

pub fn Header.is_set_up(self) -> Bool {
  @values.get("FEN") is some(position) and position != usual_chess_position
}

pub fn Header.variant(self) -> Text {
  name = @known("Variant") else return usual_variant
  if is_same_name(name, usual_variant) { usual_variant } else { name }
}

pub fn Header.occasion(self) -> Occasion? {
  date = try @values.get("Date")
  if not is_full_date(date) { return none }
  Occasion {
    date,
    site: @values.get("Site"),
    round: @values.get("Round"),
    utc_time: @values.get("UTCTime"),
    end_time: @values.get("EndTime"),
  }
}
