// Draws some games, writes them as one PGN file, and expects each back or reported at its line.
import ./reading { Problem, Reading, read_games }
import ../rules/games { Moves, Seat }

table Move | text: Str {
  pawn     | "e4"
  capture  | "Bxc4+"
  castle   | "O-O"
  zeroes   | "0-0"
  mate     | "e8=Q#"
  draughts | "11-15"
}

// What stands between a move and the next word.
table Gap   | text: Str {
  space     | " "
  new_line  | "\n"
  windows   | "\r\n"
  opinion   | "?! "
  mark      | " $14 "
  joined    | "!$3 "
  dots      | " 7. ... "
  note      | "\n# A note, and a 0-1 \{\n"
  escape    | "\n% For other programs (\n"
  comment   | "\{ (or 0-1 }"
  paragraph | " \{a\n\nb; c} "
  clock     | " \{\n[%clk 0:03:00]\n} "
  remark    | " ; 0-1 \{ (\n"
  aside     | "(2... c5)"
  variation | "(2... c5 \{:)} (2... d5\n) 0-1)"
}

table Player | tag: Str           | known_as: Str? {
  plain      | "Ada"              | "Ada"
  spaced     | " Ito,  Ben "      | "Ito, Ben"
  quoted     | `Cy \"Rook\" Diaz` | `Cy "Rook" Diaz`
  unknown    | "?"                | none
  blank      | ""                 | none
}

table Ending | text: Str | winner: Seat? {
  white_won  | "1-0"     | :first
  black_won  | "0-1"     | :second
  drawn      | "1/2-1/2" | none
  unfinished | "*"       | none
}

// What stands between a tag and what follows it.
table TagGap | text: Str {
  new_line   | "\n"
  joined     | ""
  space      | " "
  remark     | " ; [Round \"2\"]\n"
  preface    | "\n\n\{Before the game}\n\n"
}

data Drawn {
  tag_gaps: [TagGap; 3],
  has_loose_tags: Bool,
  white: Player,
  black: Player,
  moves: List<(Move, Gap)>,
  ending: Ending,
  is_roomy: Bool,
}

fn Drawn.text(self) -> Text {
  blank_line = if @is_roomy { "\n" } else { "" }
  slack = if @has_loose_tags { " " } else { "" }
  var text = ""
  for at, (name, value) in [
    ("Black", @black.tag),
    ("White", @white.tag),
    ("Event", `[\"A\"] (b; \\`),
  ] {
    text.add("[{slack}{name} {slack}\"{value}\"{slack}]{@tag_gaps[at].text}")
  }

  text.add(blank_line)
  for at, (move, gap) in @moves {
    if at % 2 == 0 { text.add("{at / 2 + 1}.{if @is_roomy { " " } else { "" }}") }
    text.add("{move.text}{gap.text}")
  }

  "{text}{@ending.text}\n{blank_line}"
}

test "each game of a PGN file is read back, or reported" (file: List<Drawn>) {
  var text = "", expected = Reading {}
  for drawn in file {
    line = text.count("\n") + 1
    text.add(drawn.text())
    first = drawn.white.known_as.map(name => Text(name))
    second = drawn.black.known_as.map(name => Text(name))
    if drawn.ending == :unfinished {
      expected.problems.push(Problem { line, mistake: :no_result })
    } else if first is not none and first == second {
      expected.problems.push(Problem { line, mistake: :same_names })
    } else {
      moves = drawn.moves.map(((move, _)) => Text(move.text))
      expected.games.push(
        Game(line, first, second, Frozen.of(moves), drawn.ending.winner, variant: "Standard")
      )
    }
  }

  expect read_games(text) == expected
}

table Sequel | text: Str {
  named      | "Di vs Ed: d4 d5 0-1"
  row        | "Di vs Ed:\tchop wood\tfish\tdraw"
  annotated  | `Di vs Ed: 1. d4 {a} d5 (1... e5) 0-1`
  pgn        | "[Black \"Di\"]\n[White \"Ed\"]\n1. d4 \{a} d5 0-1"
}

// What a game has from its own text, even if stray tags have moved its start.
fn substance(games: [Game]) -> List<(Text?, Text?, Moves, Seat?)> {
  games.map(game => (game.first, game.second, game.moves, game.winner))
}

// Tags that have a blank line above them, and the next game's tags straight below, look like the
// start of that game.
fn stray_tags(beginning: Str) -> Text {
  paragraphs = beginning.split_text("\n\n").map(paragraph => Text(paragraph))
  last = paragraphs[paragraphs.size - 1]
  has_only_tags = last.lines().all(line => {
    line.starts_with("[") and line.replace(" ", "").ends_with(`"]`) and not line.contains(" ; ")
  })

  if paragraphs.size > 1 and has_only_tags { last } else { "" }
}

// Whether the game stops between the brackets of a tag. At a line's end, \"] closes one too.
fn stops_in_a_tag(cut_game: Str) -> Bool {
  last_line = cut_game.cut_last('\n').1 else cut_game
  tags = last_line.cut_text(" ; ").0
  is_open = tags.count("[") > tags.count("]") and not tags.trim().ends_with(`\"]`)
  tags.starts_with("[") and not tags.starts_with("[%") and is_open
}

// The editor puts a blank line before what it adds, but someone who's typing may not.
fn expect_later_games(cut_game: Str, has_blank_line: Bool, sequels: [Sequel]) {
  beginning = cut_game + if has_blank_line { "\n\n" } else { "\n" }
  rest = sequels.map(sequel => Text(sequel.text)).join("\n")
  stray = if sequels.first() == :pgn { stray_tags(beginning) } else { "" }
  lines_above = beginning.count("\n")
  alone = read_games("\n".repeat(lines_above) + rest).games
  reading = read_games(beginning + rest)
  later = reading.games.filter(game => game.line > lines_above - stray.count("\n"))
  if stops_in_a_tag(cut_game) and not has_blank_line and sequels.first() == :pgn {
    // That tag may be a bad one of the next game's.
    expect later == alone[1..] and reading.problems.last()?.mistake == :bad_tag
  } else if stray.contains("White") {
    expect later == alone[1..]
    expect reading.problems.last() == Problem { line: lines_above + 2, mistake: :stray_tags }
  } else if stray.contains("Event") {
    expect substance(later) == substance(alone) and later[1..] == alone[1..]
  } else {
    expect later == alone
  }
}

test "wherever a PGN game is cut short, each later game keeps its players or is reported" (
  drawn: Drawn,
  cut: u16,
  sequels: List<Sequel>,
  has_blank_line: Bool,
) {
  whole = drawn.text().trim()
  expect_later_games(whole.first_bytes(Int(cut) % whole.size), has_blank_line, sequels)
}

// A drawn cut seldom falls just after a tag.
test "that holds for every cut of the tags, whatever stands between them" {
  set_time_limit(120s)
  whole = Drawn {
    tag_gaps: [each(TagGap.all), each(TagGap.all), :preface],
    has_loose_tags: false,
    white: :unknown,
    black: :plain,
    moves: [],
    ending: :drawn,
    is_roomy: true,
  }.text()

  for cut in 0..whole.size {
    for has_blank_line in [false, true] {
      expect_later_games(whole[..cut], has_blank_line, [:pgn, :named, :pgn])
    }
  }
}

table Tag | text: Str {
  white   | `[White "Ed"]`
  black   | `[Black "Di"]`
  event   | `[Event "Open"]`
  site    | `[Site "Club"]`
}

// These are some different tags in any order, each with whether the next shares its line.
type Tags = List<(Tag, Bool)> where it.size <= 4

fn tag_lines(tags: [(Tag, Bool)]) -> Text {
  gaps = Map.of(tags, ((tag, is_joined)) => (tag, if is_joined { " " } else { "\n" }))
  gaps.map((tag, gap) => "{tag.text}{gap}").join("").trim()
}

test "a game after stray tags keeps its players or is reported, however their lines fall" (
  strays: Tags,
  tags: Tags,
  is_roomy: Bool,
) {
  has = Set.of(tags.map(((tag, _)) => tag))
  game = "{tag_lines(tags)}{if is_roomy { "\n\n" } else { "\n" }}1. d4 d5 0-1"
  above = tag_lines(strays).replace("Ed", "Ada").replace("Di", "Ben")
  reading = read_games("{above}\n{game}\n1. c4 1-0")
  expect reading.games.last()?.moves == Frozen.of(["c4"])
  if reading.games is [read, _] {
    expect not has.has(:white) or read.first == "Ed"
    expect not has.has(:black) or read.second == "Di"
  } else {
    expect reading.games.size == 1 and not reading.problems.is_empty()
  }
}

test "a comment after the result changes nothing" (drawn: Drawn, sequels: List<Sequel>) {
  comment = ["\{a", "", "Di vs Ed: d4 0-1", "an easy win", "1. c4 0-1}"].join("\n")
  (game, rest) = (drawn.text().trim(), sequels.map(sequel => Text(sequel.text)).join("\n"))
  expect read_games("{game} {comment}\n{rest}")
    == read_games("{game}{"\n".repeat(comment.count("\n"))}\n{rest}")
}

fn Drawn.one_line(self, has_tags: Bool) -> Text {
  moves = List.filled_by(@moves.size, at => "{at + 2}. {@moves[at].0.text}").join(" ")
  "{if has_tags { "[White \"{@white.tag}\"] " } else { "" }}1. e4 {moves} {@ending.text}"
}

test "games that share a line are never read as fewer, with no report" (
  first: (Drawn, Bool),
  second: (Drawn, Bool),
  is_first_cut_short: Bool,
) {
  one = first.0.one_line(first.1)
  other = second.0.one_line(second.1 or is_first_cut_short)
  text = "{if is_first_cut_short { one.cut_last(' ').0 } else { one }} {other}"
  reading = read_games(text)
  expect reading.games.size == 2 or not reading.problems.is_empty()
}

test "a game is only read if its Result tag agrees, or says nothing" (drawn: Drawn, tag: Ending) {
  text = drawn.one_line(true)
  is_contradicted = tag != :unfinished and tag != drawn.ending
  expect read_games("[Result \"{tag.text}\"] {text}").games
    == if is_contradicted { [] } else { read_games(text).games }
}

table Reply  | lead: Str {
  bare       | ""
  dotted     | "#... "
  joined     | "#..."
  spaced     | "#. ... "
  leaning    | "#. ..."
  unnumbered | "... "
  typeset    | "#. … "
}

table Mark | text: Str {
  unmarked | ""
  opinion  | "?!"
  joined   | "$1"
  both     | "!$14"
  apart    | " $2"
}

test "numbered moves are read the same with tags or without" (
  turns: List<(Move, Mark, Reply, Move)>,
  is_midway: Bool,
) {
  var text = "", moves = List<Text>()
  for at, (move, mark, reply, answer) in turns {
    number = at + if is_midway { 21 } else { 1 }
    text.add("{number}. {move.text}{mark.text} {reply.lead.replace("#", "{number}")}{answer.text} ")
    moves += [Text(move.text), Text(answer.text)]
  }

  for heading in ["Ada vs Ben: ", "[White \"Ada\"]\n[Black \"Ben\"]\n"] {
    variant: Text? = if heading.starts_with("[") { "Standard" } else { none }
    expected = if is_midway and not turns.is_empty() {
      Reading { problems: [Problem { line: 1, mistake: :starts_midway }] }
    } else {
      Reading { games: [Game(1, "Ada", "Ben", Frozen.of(moves), :second, variant: variant)] }
    }

    expect read_games("{heading}{text}0-1") == expected
  }
}

table Break | text: Str {
  wrap      | "\n"
  paragraph | "\r\n \r\n"
  note      | "\n\n# A note, and a 0-1\n\n"
}

table Heading | text: Str {
  bare        | ""
  names       | "Ada vs Ben: "
  same_names  | "Ada vs ada: "
  title       | "Game 7: "
  tags        | "[White \"Ada\"]\n[Result \"1-0\"]\n\n"
}

// None of these is the game's own result, names or first move.
table Aside | text: Str {
  nothing   | ""
  result    | ` {1-0 or * soon}`
  names     | ` {as in Cy vs Di: 1. d4}`
  number    | ` {not 1. d4}`
  variation | " (1... c5 0-1)"
}

test "wherever a numbered game is broken in two, its end is never a game of its own" (
  turns: List<(Move, Aside)>,
  cut: u8,
  heading: Heading,
  gap: Break,
) {
  var words: List<Text> = ["1. e4", "e5"]
  for at, (move, aside) in turns {
    if at % 2 == 0 { words.push("{at / 2 + 2}.") }
    words.push("{move.text}{aside.text}")
  }

  words.push("1-0")
  at = words.size - 1 - Int(cut) % (words.size - 1)
  for divider in [" ", ", ", ",", "\t"] {
    if heading == :tags and divider != " " { continue }
    reading = read_games(
      "{heading.text}{words[..at].join(divider)}{gap.text}{words[at..].join(divider)}\nd4 d5 0-1"
    )
    is_whole = heading == :tags and gap == :wrap
    expect reading.games.map(game => game.moves.first() else "none").join(" ")
      == if is_whole { "e4 d4" } else { "d4" }
    expect reading.problems.size == if is_whole { 0 } else { 2 }
  }
}

// Each has # for the tag's name, and @ for its value.
table Flaw     | form: Str {
  unquoted     | "[# @]"
  no_opening   | `[# @"]`
  no_closing   | `[# "@]`
  no_bracket   | `[# "@"`
  neither      | "[# @"
  curly        | "[# “@”]"
  half_curly   | `[# "@”]`
  single_curly | "[# ‘@’]"
  wrapped      | "[# \"The\n@\"]"
  after_name   | "[#\n\"@\"]"
  before_end   | "[# \"@\"\n]"
  curly_wrap   | "[# “The\n@”]"
}

table Spoiled | tag: Str      | value: Str {
  round       | "Round"       | "1"
  result      | "Result"      | "1-0"
  date        | "Date"        | "2026.01.01"
  position    | "FEN"         | "4k3/8/8/8/8/8/8/R3K3 w Q - 0 1"
  names       | "Event"       | "Cy vs Di: 1. round (open"
  ending      | "Termination" | "Game drawn"
  unusual     | "WhiteTeam"   | "Old Rooks"
}

table Neighbor | text: Str {
  nothing      | ""
  writers      | "e4 win"
  named        | "Cy vs Di: 1. c4 1-0"
  pgn          | "[Site \"Home\"]\n[White \"Cy\"]\n\n1. c4 1-0"
  unfinished   | "[White \"Cy\"]\n\n1. c4"
  in_a_comment | "[White \"Cy\"]\n\n1. c4 \{cut"
}

table Spacing | text: Str {
  new_line    | "\n"
  space       | " "
  blank_line  | "\n\n"
}

test "wherever a bad tag stands, its game is reported and every other is read as without it" (
  flaw: Flaw,
  spoiled: Spoiled,
  tags: Tags,
  place: u8,
  neighbors: (Neighbor, Neighbor),
  before_moves: Spacing,
  is_roomy: Bool,
) {
  var parts = tag_lines(tags).replace("Event", "Opening").lines().map(line => Text(line))

  // An unusual name alone may be a heading.
  if spoiled == :unusual and parts.is_empty() { return }
  bad = flaw.form.replace("#", spoiled.tag).replace("@", spoiled.value)
  parts.insert(Int(place) % (parts.size + 1), bad)
  gap = if is_roomy { "\n\n" } else { "\n" }
  (above, below) = ("{neighbors.0.text}{gap}", "{gap}{neighbors.1.text}")
  for between in ["\n", " ", "\n# A note\n"] {
    game = "{parts.join(between)}{before_moves.text}1. d4 d5 0-1"
    expected = read_games("{above}[Site \"x\"]{"\n".repeat(game.count("\n"))} *{below}")
    reading = read_games(above + game + below)
    expect reading.games == expected.games
    expect reading.problems.map(problem => problem.line)
      == expected.problems.map(problem => problem.line)
    expect reading.problems.count(problem => problem.mistake.advice.contains("can't be read")) == 1
  }
}
