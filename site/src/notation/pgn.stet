// Reads a game in PGN, which chess sites export. It has tags such as [White "Ada"], and then its
// moves, over as many lines as it likes.
import unicode
import ../rules/games { Game, Occasion }
import ./dates { is_full_date, read_date }
import ./joinings { is_joining }
import ./line/dated { cut_date }
import ./mistakes { Mistake }
import ./names { has_heading_among_pgn, is_same_name }
import ./notes { Place, is_skipped }
import ./numbers { has_move_number, opens_first_move }
import ./pgn/movetext { Movetext, has_main_line }
import ./pgn/tags {
  after_tag_end, begins_with_tag, cant_be_pgn, cut_bad_tags, cut_tag, is_name_and_mark,
}
import ./results { is_score_or_star, score_of }
import ./words { tidy }

const usual_chess_position = "rnbqkbnr/pppppppp/8/8/8/8/PPPPPPPP/RNBQKBNR w KQkq - 0 1"
const usual_variant = "Standard"
const comment_openers = ascii_set("\{;")
const player_tags: List<Text> = ["White", "Black"]
const braces = ascii_set("\{}")

pub type Record {
  pub readonly line: Int,
  tags: Map<Text, Text> = Map(),
  pub readonly movetext: Movetext = Movetext(),
  has_bad_tag: Bool = false,
  has_blank_line_since_tag: Bool = false,
  // The tags from one that's repeated in the middle of a line, so long as no move has followed.
  tags_from_repeat: List<Text> = [],
}

// A bad tag among the strays that run into a game may be that game's own.
pub fn Record.new(line: Int, above: Strays? = none) -> Record {
  Record { line, has_bad_tag: above is some(strays) and strays.line == line and strays.has_bad_tag }
}

// Whether a game in PGN begins with this text, even if its first tag can't be read.
pub fn begins_record(text: Str, below: [Str]) -> Bool {
  if begins_with_tag(text) { return true }
  bad = cut_bad_tags(text) else return false
  if bad.is_sure { return true }
  next = below.first_where(line => not is_skipped(line, :in_pgn)) else return false
  bad.is_likely
    and bad.rest.is_empty()
    and (begins_with_tag(next)
      or cut_bad_tags(next)?.is_sure == true
      or after_tag_end(next) is not none)
}

// Whether the first of these lines is more of the record. A game that has no result stops at a
// blank line or where another begins, so that it can't swallow what follows.
pub fn Record.goes_on_with(self, lines: [Str]) -> Bool {
  text = lines.first() else return false
  if cut_tag(text) is some((name, _, _)) { return @takes_tag(name) }
  if is_skipped(text, @place()) or @meets_joining(lines) { return not @movetext.is_over() }
  has_begun = not @is_among_tags()
  if not has_begun and (cut_bad_tags(text) is not none or @after_bad_tag(text) is not none) {
    return true
  }

  is_break = @movetext.is_over()
    or (text.is_empty() and (has_begun or @repeats_a_tag(lines[1..])))
    or @is_followed_by_game(text)
    or begins_record(text, lines[1..])
    or (@has_bad_tag and not has_begun and cant_be_pgn(text))
  not is_break or (@movetext.nesting.is_in_comment and closes_comment(lines))
}

// A blank line may stand among a game's tags, but not if those after it repeat any before it.
fn Record.repeats_a_tag(self, lines: [Str]) -> Bool {
  for text in lines {
    // Adding such a line mustn't change where any game begins.
    if is_joining(text) { continue }
    var rest = text
    while cut_tag(rest) is some((name, _, after)) {
      if @tags.has(name) { return true }
      rest = after
    }

    if cut_bad_tags(rest) is some(bad) {
      if bad.names.any(name => @tags.has(name)) { return true }
      rest = bad.rest
    }

    if text.is_empty() or not rest.is_empty() { break }
  }

  false
}

// A game on one line gives itself away by its date or its names, or by numbering its moves from 1
// again, even if its cells are quoted.
fn Record.is_followed_by_game(self, text: Str) -> Bool {
  if cut_date(text) is not none { return true }
  played = text.cut_in(comment_openers).0.replace(`"`, "")
  has_heading_among_pgn(played)
    or (opens_first_move(played)
      and not @movetext.moves.is_empty()
      and @movetext.nesting.variation_depth == 0)
}

// A comment was cut short if another comment, or another game's tags, come before its end.
fn closes_comment(lines: [Str]) -> Bool {
  for text in lines {
    if begins_with_tag(text) { return false }
    if text.bytes.find_in(braces) is some(at) { return text[at] == '}' }
  }

  false
}

// Whether the first of these lines joins names. In a comment, it only does if that was cut short.
pub fn Record.meets_joining(self, lines: [Str]) -> Bool {
  is_joining(lines[0]) and not (@movetext.nesting.is_in_comment and closes_comment(lines))
}

fn Record.place(self) -> Place {
  if @movetext.nesting.is_in_comment { :in_pgn_comment } else { :in_pgn }
}

fn Record.is_among_tags(self) -> Bool {
  not @movetext.has_begun() and not @movetext.nesting.is_in_comment
}

fn Record.takes_tag(self, name: Str) -> Bool { @is_among_tags() and not @tags.has(name) }

// What's left of a line that has the end of a wrapped tag, or a tag with no [.
fn Record.after_bad_tag(self, text: Str) -> Str? {
  from text

  if @is_among_tags() and (@has_bad_tag or is_name_and_mark(text)) {
    after_tag_end(text)
  } else {
    none
  }
}

pub fn Record.add_line(edit self, text: Str) {
  if is_skipped(text, @place()) { return }
  if text.is_empty() { @has_blank_line_since_tag = true }
  var rest = text
  if @after_bad_tag(text) is some(after) {
    @add_bad_tags([])
    rest = after
  }

  while cut_tag(rest) is some((name, value, after)) and @takes_tag(name) {
    @tags[name] = value.replace("\\\"", "\"")
    @has_blank_line_since_tag = false
    rest = after
  }

  if @is_among_tags() and cut_bad_tags(rest) is some(bad) {
    @add_bad_tags(bad.names)
    rest = bad.rest
  }

  @track_repeat(rest)
  played = @movetext.main_line(rest)
  if not @may_be_in_bad_tag(played) { @movetext.add(played) }
}

// Their names are kept, since a repeat shows where the next game's tags begin.
fn Record.add_bad_tags(edit self, names: [Text]) {
  (@has_bad_tag, @has_blank_line_since_tag) = (true, false)
  for name in names { @tags[name] = "" }
}

// If a bad tag's words were taken for moves, the tags after them would begin another game.
fn Record.may_be_in_bad_tag(self, text: Str) -> Bool {
  @has_bad_tag
    and not @movetext.has_begun()
    and not @has_blank_line_since_tag
    and unicode.words(text)
      .all(word => { not is_score_or_star(word) and not has_move_number(word) })
}

// The text is what's left of a line once its tags have been taken.
fn Record.track_repeat(edit self, text: Str) {
  var rest = text
  while not @movetext.has_begun()
      and not @movetext.nesting.is_in_comment
      and cut_tag(rest) is some((name, _, after)) {
    @tags_from_repeat.push(name)
    rest = after
  }

  if not @tags_from_repeat.is_empty() and has_main_line(rest) { @tags_from_repeat.clear() }
}

// Tags with no moves that ran into a game, which goes on at this line. There's no telling where it
// began, so their White or Black may be its own.
pub data Strays { line: Int, players: List<Text>, has_bad_tag: Bool }

// The record has stopped before `at`.
pub fn Record.strays(self, lines: [Str], at: Int) -> Strays? {
  has_repeat = not @tags_from_repeat.is_empty()
  if not has_repeat and (@movetext.has_begun() or @movetext.nesting.is_in_comment) { return none }
  next =
    at + (try lines[at..].find_where(text => not is_skipped(text, :in_pgn) and has_main_line(text)))
  runs_on = if begins_with_tag(lines[next]) {
    not @has_blank_line_since_tag and not lines[at..next].has("")
  } else {
    // All the game's tags were among the strays, so only its moves are left.
    has_repeat and cut_date(lines[next]) is none
  }

  players = player_tags.filter(tag => @tags.has(tag) or @tags_from_repeat.has(tag))
  if not runs_on or (players.is_empty() and not @has_bad_tag) { return none }
  Strays { line: next + 1, players, has_bad_tag: @has_bad_tag }
}

pub fn Strays.may_have_robbed(self, record: Record) -> Bool {
  record.line == @line and @players.any(tag => not record.tags.has(tag))
}

pub fn Record.game(self) -> Game {
  if @has_bad_tag { fail Mistake.bad_tag }
  if @movetext.has_second_game() { fail Mistake.two_games }
  score = @movetext.score() else fail Mistake.no_result
  if score_of(@tags.get("Result") else "") is some(tagged) and tagged != score {
    fail Mistake.two_results
  }

  if @tags.has("FEN") and @tags.get("FEN") != usual_chess_position { fail Mistake.set_up }
  if (@movetext.first_number else 1) != 1 { fail Mistake.starts_midway }
  (first, second) = (@name_in("White"), @name_in("Black"))
  if first is some(one) and second is some(other) and is_same_name(one, other) {
    fail Mistake.same_names
  }

  Game(
    @line,
    first,
    second,
    Frozen.of(@movetext.moves),
    score.winner,
    date: read_date(@tags.get("Date")?.trim() else ""),
    occasion: @occasion(),
    variant: @variant(),
    time_control: @name_in("TimeControl"),
  )
}

fn Record.variant(self) -> Text {
  name = @name_in("Variant") else return usual_variant
  if is_same_name(name, usual_variant) { usual_variant } else { name }
}

fn Record.occasion(self) -> Occasion? {
  date = try @tags.get("Date")
  if not is_full_date(date) { return none }
  Occasion {
    date,
    site: @tags.get("Site"),
    round: @tags.get("Round"),
    utc_time: @tags.get("UTCTime"),
    end_time: @tags.get("EndTime"),
  }
}

fn Record.name_in(self, tag: Str) -> Text? {
  name = tidy(try @tags.get(tag))
  if name.is_empty() or name == "?" { none } else { name }
}
