// Draws a game, writes it down in each way that a person might, and expects that game back.
import time { Date }
import ../rules/games { Game, Seat }
import ./reading { Problem, Reading, read_games }

// Some of these look like a result, a name, a heading or a move number.
table Move  | text: Str {
  one_word  | "e4"
  two_words | "chop wood"
  accented  | "déjà vu twice"
  result    | "draw"
  score     | "0-1"
  name      | "visit Mary"
  capture   | "c3:e5"
  old_take  | "ed:"
  decimal   | "3.4"
  bracketed | "13/7(2)"
}

table Players | first: Str      | second: Str {
  plain       | "Ada"           | "Ben"
  alike       | "Ann"           | "Mary Ann"
  with_commas | "Lovelace, Ada" | "Ito,Ben"
}

type Wording = score | word_for_first | word_for_second

data Drawn {
  more_moves: List<Move>,
  second_move: Move,
  players: Players?,
  winner: Seat?,
  wording: Wording,
}

fn Drawn.moves(self) -> List<Text> {
  [Text("plow field"), @second_move.text] + @more_moves.map(move => Text(move.text))
}

fn Drawn.heading(self) -> Text {
  if @players is some(players) { "{players.first} vs {players.second}:" } else { "" }
}

fn Drawn.result(self) -> Text {
  if @winner is none and @players is some(players) and @wording == :word_for_second {
    return "{players.second} drew"
  }

  winner = @winner else return if @wording == :score { "1/2-1/2" } else { "draw" }
  if @wording == :score {
    return if winner == :first { "1-0" } else { "0-1" }
  }

  players = @players else return if winner == :first { "win" } else { "loss" }
  if @wording == :word_for_first {
    "{players.first} {if winner == :first { "won" } else { "lost" }}"
  } else {
    "{players.second} {if winner == :second { "wins." } else { "loses." }}"
  }
}

// What the page should have, once it has read a line with these moves.
fn Drawn.reading(self, moves: List<Text>) -> Reading {
  is_yours = @players is none and @wording != :score
  game = Game(
    line: 1,
    first: if is_yours { "You" } else { @players.map(players => Text(players.first)) },
    second: @players.map(players => Text(players.second)),
    moves: Frozen.of(moves),
    winner: @winner,
    is_order_known: not is_yours,
  )

  Reading { games: [game] }
}

// A move that's named like a score needs a number of its own.
fn numbered(moves: [Text]) -> List<Text> {
  List.filled_by(moves.size, at => if at % 2 == 0 {
    "{at / 2 + 1}. {moves[at]}"
  } else if moves[at].starts_with(Move.score.text) {
    "{at / 2 + 1}... {moves[at]}"
  } else {
    moves[at]
  })
}

test "a game is the same with commas and spaces, bare commas or tabs" (
  drawn: Drawn,
  has_numbers: Bool,
) {
  moves = if has_numbers { numbered(drawn.moves()) } else { drawn.moves() }
  for divider in [", ", ",", "\t"] {
    line = "{drawn.heading()} {moves.join(divider)}{divider}{drawn.result()}"
    expect read_games(line) == drawn.reading(drawn.moves())
  }
}

test "a move that ends with a player's name never says who won" (
  drawn: Drawn,
  players: Players,
  is_about_first: Bool,
) {
  moves =
    drawn.moves() + [Text("rob {if is_about_first { players.first } else { players.second }}")]
  for divider in [", ", ",", "\t", "\t\t", " \t "] {
    for word in ["win", "won", "loss", "lost"] {
      line = "{players.first} vs {players.second}: {moves.join(divider)}{divider}{word}"
      expect read_games(line) == Reading { problems: [Problem { line: 1, mistake: :unclear_win }] }
    }
  }
}

type Slack = tight | spaces | no_break_spaces | empty_cell | blank_cell

fn Slack.text(self, divider: Str) -> Text {
  match self {
    :tight => ""
    :spaces => "  "
    :no_break_spaces => "\u{a0}"
    :empty_cell => divider
    :blank_cell => "{divider} {divider}"
  }
}

test "empty cells, and spaces around a cell, change nothing" (
  drawn: Drawn,
  before: Slack,
  after: Slack,
) {
  for divider in [",", "\t"] {
    (left, right) = (before.text(divider), after.text(divider))
    cells = drawn.moves().map(move => "{left}{move}{right}{divider}").join("")
    line = "{left}{drawn.heading()}{cells}{drawn.result()}{right}"
    expect read_games(line) == drawn.reading(drawn.moves())
  }
}

// Each of these would mislead some part of the reader, if it got to see it.
table Remark | text: Str {
  colon      | " B01: sharp, but sound "
  clock      | " [%clk 0:03:00] "
  names      | "Cy vs Di: 1-0"
  cells      | "a\tb,c"
  opening    | "so ( or \{"
  closing    | "21. Qd2 :)"
  quotation  | `he said, "no, never"`
  open_quote | `so,"`
}

type Aside =
  | remark(Remark)
  | comment(Text)
  | mark(u8)
  | variation(first: Remark?, inner: List<Aside>)

fn Aside.text(self) -> Text {
  match self {
    :remark(remark) => "\{{remark.text}}"
    :comment(text) => "\{{text.replace("}", "").replace("\n", "")}}"
    :mark(number) => "${number}"
    :variation(first, inner) => {
      opening = if first is some(remark) { " \{{remark.text}} " } else { "" }
      "({opening}7... c5, 13/7(2) {inner.map(aside => aside.text()).join(" ")} 0-1)"
    }
  }
}

table Opinion | text: Str {
  unmarked    | ""
  good        | "!"
  dubious     | "?!"
  numbered    | "?$14"
}

// An aside goes at either end of one of a line's parts, with or without a space between them.
data Note { part: u8, aside: Aside, is_before: Bool, is_spaced: Bool }

fn annotated(parts: [Text], notes: [Note]) -> List<Text> {
  var noted = parts.map(part => Text(part))
  for note in notes {
    at = Int(note.part) % parts.size
    aside = note.aside.text()
    gap = if note.is_spaced or note.aside is :mark(_) { " " } else { "" }
    noted[at] = if note.is_before { "{aside}{gap}{noted[at]}" } else { "{noted[at]}{gap}{aside}" }
  }

  noted
}

// Between spaces, a last colon would make a heading, and ",Mary Ann won" would end a row.
fn as_one_word(move: Str) -> Text {
  move.trim_suffix(":").replace(" Mary", "-Mary").replace(" ", ",")
}

test "comments, variations and marks change nothing in a numbered game" (
  drawn: Drawn,
  notes: List<Note>,
  opinions: [Opinion; 3],
) {
  for divider in [" ", ", ", ",", "\t"] {
    moves = drawn.moves().map(move => if divider == " " { as_one_word(move) } else { move })
    marked = List.filled_by(moves.size, at => "{moves[at]}{opinions[at % 3].text}")
    parts = annotated([drawn.heading()] + numbered(marked) + [drawn.result()], notes)
    expect read_games("{parts[0]} {parts[1..].join(divider)}") == drawn.reading(moves)
  }
}

test "spaces between a tab and the result change nothing" (drawn: Drawn, slack: Slack) {
  line = "{drawn.heading()} {drawn.moves().join("\t")}\t{slack.text("\t")}{drawn.result()}"
  expect read_games(line) == drawn.reading(drawn.moves())
}

// A spreadsheet quotes each cell that needs it, and may quote any other.
fn exported(cells: [Text], divider: Str, is_quoted: [Bool]) -> Text {
  written = List.filled_by(cells.size, at => {
    cell = cells[at]
    has_marks = cell.contains(divider) or cell.has('"') or is_quoted[at % is_quoted.size]
    if has_marks { "\"{cell.replace(`"`, `""`)}\"" } else { cell }
  })

  written.join(divider)
}

table Awkward    | text: Str {
  comma          | "fish, twice"
  bare_comma     | "3,4"
  first_comma    | ",a"
  last_comma     | "a,b,"
  like_a_row     | "a,b,win"
  tab            | "rest\ta while"
  speech         | `say "go"`
  quotation      | `"go"`
  lone_mark      | `"`
  like_two_cells | `a","b`
}

test "a spreadsheet's row is read back, whatever its cells hold" (
  drawn: Drawn,
  awkward: List<Awkward>,
  is_quoted: [Bool; 5],
  has_numbers: Bool,
  are_names_apart: Bool,
) {
  moves =
    awkward.map(move => Text(move.text)) + drawn.moves() + awkward.map(move => Text(move.text))
  var cells = if has_numbers { numbered(moves) } else { copy moves }
  if are_names_apart {
    cells.insert(0, drawn.heading())
  } else {
    cells[0] = "{drawn.heading()} {cells[0]}"
  }

  cells += [drawn.result(), "", ""]
  for divider in [",", "\t"] {
    expect read_games(exported(cells, divider, is_quoted))
      == drawn.reading(moves.map(move => move.replace("\t", " ")))
  }
}

test "a quoted move stays whole even if it's the only one" (
  drawn: Drawn,
  awkward: Awkward,
  has_number: Bool,
) {
  for move in ["chop wood", awkward.text] {
    cells = ["{drawn.heading()} {if has_number { `1. {a, b}` } else { "" }} {move}", drawn.result()]
    for divider in [",", "\t"] {
      expect read_games(exported(cells, divider, [true, false]))
        == drawn.reading([move.replace("\t", " ")])
    }
  }
}

// The spreadsheet divides the row wherever it can, even inside a name or a comment.
test "a row is the same after a spreadsheet has opened it and quoted its cells" (
  drawn: Drawn,
  notes: List<Note>,
  is_quoted: [Bool; 5],
) {
  parts = annotated([drawn.heading()] + numbered(drawn.moves()) + [drawn.result()], notes)
  for divider in [",", "\t"] {
    cells = "{parts[0]} {parts[1..].join(divider)}".split_text(divider).map(cell => Text(cell))
    expect read_games(exported(cells, divider, is_quoted)) == drawn.reading(drawn.moves())
  }
}

test "a date changes nothing else in a spreadsheet's row, in its own cell or the first" (
  drawn: Drawn,
  notes: List<Note>,
  is_quoted: [Bool; 5],
  has_own_cell: Bool,
) {
  parts = annotated([drawn.heading()] + numbered(drawn.moves()) + [drawn.result()], notes)
  var expected = drawn.reading(drawn.moves())
  expected.games[0].date_if_undated(Date { year: 2026, month: 11, day: 1 })
  for divider in [",", "\t"] {
    line =
      "2026.11.01{if has_own_cell { divider } else { " " }}{parts[0]} {parts[1..].join(divider)}"
    cells = line.split_text(divider).map(cell => Text(cell))
    expect read_games(line) == expected
    expect read_games(exported(cells, divider, is_quoted)) == expected
  }
}

table Seam  | text: Str {
  joined    | ""
  space     | " "
  tab       | "\t"
  comma     | ", "
  semicolon | "; "
  full_stop | "."
  comment   | `{a}`
}

// A numbered line has a second turn or a result by which to tell that it's over.
fn Drawn.line(self, divider: Str, has_numbers: Bool, is_short: Bool) -> Text {
  moves = if is_short { @moves()[..1] } else { @moves() + [Text("fish")] }
  "{@heading()} {(if has_numbers { numbered(moves) } else { moves }).join(divider)}{divider}".trim_start()
}

test "a game that's pasted onto the end of another is never counted as part of it" (
  first: Drawn,
  second: Drawn,
  seam: Seam,
  are_numbered: (Bool, Bool),
  are_short: (Bool, Bool),
  is_finished: Bool,
  is_dated: Bool,
) {
  // With neither names nor numbers to begin again, nothing shows where the second game starts.
  are_named = first.players is not none and second.players is not none
  has_numbers = if are_named { are_numbered } else { (true, true) }
  for divider in [" ", ", ", ",", "\t"] {
    one = first.line(divider, has_numbers.0, are_short.0 and is_finished)
    other = second.line(divider, has_numbers.1, are_short.1) + second.result()
    ending = if is_finished { first.result() + seam.text } else { "" }
    line = "{one}{ending}{if is_dated { "2026-01-01 " } else { "" }}{other}"
    reading = read_games("a win\n{line}\nb 0-1")
    expect reading.games.map(game => game.line) == [1, 3]
    expect reading.problems == [Problem { line: 2, mistake: :two_games }]
  }
}

table Score  | text: Str | winner: Seat? {
  first_won  | "1-0"     | :first
  second_won | "0–1"     | :second
  halves     | "1/2-1/2" | none
  decimals   | "0.5-0.5" | none
  unfinished | "*"       | none
}

table Word | text: Str {
  plain    | "time"
  draw     | "draw"
  win      | "win"
  verdict  | "Ben won"
  score    | "0-1"
  note     | "# x"
  colon    | "note: x"
  versus   | "as vs Cy"
  bracket  | "(x)"
}

table Trailer | text: Str {
  nothing     | ""
  full_stop   | "."
  late_stop   | ` {a draw} .`
  padding     | ",,"
  mark        | "$1"
  variation   | " (1... c5 draw)"
}

test "a numbered game has the result of its score, or is left out for what follows that" (
  drawn: Drawn,
  score: Score,
  trailer: Trailer,
  seam: Seam,
  remark: List<Word>,
) {
  for divider in [" ", ", ", ",", "\t"] {
    game = "{drawn.heading()} 1. e4{divider}e5{divider}{score.text}"
    words = remark.map(word => Text(word.text)).join(divider)
    if remark.is_empty() {
      reading = read_games(game + trailer.text)
      expect reading.games.map(read => (read.moves.join(" "), read.winner))
        == if score == :unfinished { [] } else { [(Text("e4 e5"), score.winner)] }
    } else if not (words.contains(" vs ") and words.has(':')) {
      reading = read_games("a win\n{game}{seam.text} {words}\nb 0-1")
      expect reading.games.map(read => read.line) == [1, 3]
      expect reading.problems.map(
        problem => (problem.line, problem.mistake.advice.contains("braces"))
      ) == [(2, true)]
    }
  }
}
