// Tags that can't be read, and square brackets that aren't tags.
import ../helpers { lines, summary }
import ../reading { Problem, read_games }
import ./drawn { Tags, tag_lines }

test "a PGN game with a bad tag is left out whole, and the games around it count" {
  bad = each("[Round 1]", `[Round "1"`, "[Round “1”]", "[Event \"Club\nnight\"]")
  var tags: List<Text> = [`[White "Ada"]`, `[Black "Ben"]`]
  tags.insert(each(0..=2), bad)
  above = lines([`[White "Cy"]`, `[Black "Di"]`, "", "1. c4 1-0", ""])
  below = lines(["", `[White "Di"]`, `[Black "Ed"]`, "", "1. d4 d5 1-0"])
  expect summary(lines([above, lines(tags), "", "1. e4 e5 1-0", below]))
    == ["Cy/Di: c4 > first", "Di/Ed: d4|d5 > first", "line 6: bad_tag"]
}

test "a bad tag lets in no game from a set-up position, or without its players" {
  position = `[FEN "4k3/8/8/8/8/8/8/R3K3 w Q - 0 1"]`
  text = each(
    lines([position, "[Round 1]", `[White "Ada"]`, `[Black "Ben"]`, "", "1. Ra7 Kd8 1-0"]),
    lines(["[White “Ada”]", "[Black “Ben”]", "", "1. e4 e5 1-0"]),
  )
  expect summary(text) == ["line 1: bad_tag"]
}

test "square brackets that aren't a bad tag are read as they're written" {
  (text, game) = each(
    ("[3,4] [5,5] win", "You/?: [3,4]|[5,5] > first"),
    ("[chop wood], [fish], win", "You/?: [chop wood]|[fish] > first"),
    ("[White pawn], [Black pawn], 1-0", "?/?: [White pawn]|[Black pawn] > first"),
    ("[White e4] [Black e5] win", "You/?: [White|e4]|[Black|e5] > first"),
    ("[White pawn] up, fish, 1-0", "?/?: [White pawn] up|fish > first"),
    ("[King's pawn] e5 1-0", "?/?: [King's|pawn]|e5 > first"),
    ("[Chop wood] [Fish] 1-0", "?/?: [Chop|wood]|[Fish] > first"),
    ("[chop wood, fish, win", "You/?: [chop wood|fish > first"),
    ("[Round 1] Ada vs Ben: e4 1-0", "[Round 1] Ada/Ben: e4 > first"),
    (`[Event "The "Big" Open"] [White "Ada"] 1. e4 1-0`, "Ada/?: e4 > first"),
    (`[Event "The [Big "B" side] Open"] [White "Ada"] 1. e4 1-0`, "Ada/?: e4 > first"),
    ("[White \"Ada\"]\n[3,4] [a1]\n1-0", "Ada/?: [3,4]|[a1] > first"),
    ("[White \"Ada\"]\n1. e4 \{see\n[Round 1]\n} 1-0 [Black resigns]", "Ada/?: e4 > first"),
  )
  expect summary("{text}\n[White \"Cy\"] 1. d4 0-1") == [game, "Cy/?: d4 > second"]
}

test "a line that only looks a little like a tag takes no game with it" {
  heading = each("[Blitz]", "[White]", "[chop wood]", "[Club games]\n")
  expect summary("{heading}\n[White \"Ada\"] 1. e4 1-0")
    == ["Ada/?: e4 > first", "line 1: no_result"]
  expect summary("[Round 1]\ne4 win\n[Round 2]\nd4,d5,0-1")
    == ["You/?: e4 > first", "?/?: d4|d5 > second", "line 1: bad_tag", "line 3: bad_tag"]
}

test "no part of a game is counted, however its tag is broken or repeated" {
  bad = each(
    `Round "1"]`,
    "[round 1]",
    "[Event \"Club\nnight\"",
    "[Event \"Club\nlate\nnight\"]",
    "[Event \"Club\n1. round [A]\"]",
    "[Round 1]\n[Round \"1\"]",
    "[Round 1]\n[White \"Cy\"]",
  )
  reading = read_games(lines([`[White "Ada"]`, bad, `[Black "Ben"]`, "", "1. e4 1-0", "a win"]))
  expect reading.games.map(game => game.first) == [some("You")]
  expect reading.problems.size >= 1 and reading.problems.all(problem => problem.mistake == :bad_tag)
}

test "a bad tag that ends in a score isn't taken for the end of a broken game" {
  expect summary(lines(["1. e4 e5", "[Result 1-0", `[White "Ada"]`, "1. d4 1-0"]))
    == ["line 1: no_result", "line 2: bad_tag"]
}

test "a game that's left out for a bad tag doesn't make a copy of a later one" {
  tags = lines([`[Date "2026.03.01"]`, `[White "Ada"]`, `[Black "Ben"]`])
  reading = read_games(lines([tags, "[Event Club]", "", "1. e4 1-0", "", tags, "", "1. e4 1-0"]))
  expect reading.games.map(game => game.line) == [8] and reading.copies == 0
  expect reading.problems == [Problem { line: 1, mistake: :bad_tag }]
}

// Each has # for the tag's name, and @ for its value.
table Flaw     | form: Str {
  unquoted     | "[# @]"
  no_opening   | `[# @"]`
  no_closing   | `[# "@]`
  no_bracket   | `[# "@"`
  neither      | "[# @"
  curly        | "[# “@”]"
  half_curly   | `[# "@”]`
  single_curly | "[# ‘@’]"
  wrapped      | "[# \"The\n@\"]"
  after_name   | "[#\n\"@\"]"
  before_end   | "[# \"@\"\n]"
  curly_wrap   | "[# “The\n@”]"
}

table Spoiled | tag: Str      | value: Str {
  round       | "Round"       | "1"
  result      | "Result"      | "1-0"
  date        | "Date"        | "2026.01.01"
  position    | "FEN"         | "4k3/8/8/8/8/8/8/R3K3 w Q - 0 1"
  names       | "Event"       | "Cy vs Di: 1. round (open"
  ending      | "Termination" | "Game drawn"
  unusual     | "WhiteTeam"   | "Old Rooks"
}

table Neighbor | text: Str {
  nothing      | ""
  writers      | "e4 win"
  named        | "Cy vs Di: 1. c4 1-0"
  pgn          | "[Site \"Home\"]\n[White \"Cy\"]\n\n1. c4 1-0"
  unfinished   | "[White \"Cy\"]\n\n1. c4"
  in_a_comment | "[White \"Cy\"]\n\n1. c4 \{cut"
}

table Spacing | text: Str {
  new_line    | "\n"
  space       | " "
  blank_line  | "\n\n"
}

test "wherever a bad tag stands, its game is reported and every other is read as without it" (
  flaw: Flaw,
  spoiled: Spoiled,
  tags: Tags,
  place: u8,
  neighbors: (Neighbor, Neighbor),
  before_moves: Spacing,
  is_roomy: Bool,
) {
  var parts = tag_lines(tags).replace("Event", "Opening").lines().map(line => Text(line))

  // An unusual name alone may be a heading.
  if spoiled == :unusual and parts.is_empty() { return }
  bad = flaw.form.replace("#", spoiled.tag).replace("@", spoiled.value)
  parts.insert(Int(place) % (parts.size + 1), bad)
  gap = if is_roomy { "\n\n" } else { "\n" }
  (above, below) = ("{neighbors.0.text}{gap}", "{gap}{neighbors.1.text}")
  for between in ["\n", " ", "\n# A note\n"] {
    game = "{parts.join(between)}{before_moves.text}1. d4 d5 0-1"
    expected = read_games("{above}[Site \"x\"]{"\n".repeat(game.count("\n"))} *{below}")
    reading = read_games(above + game + below)
    expect reading.games == expected.games
    expect reading.problems.map(problem => problem.line)
      == expected.problems.map(problem => problem.line)
    expect reading.problems.count(problem => problem.mistake.advice.contains("can't be read")) == 1
  }
}
