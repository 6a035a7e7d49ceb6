// A PGN game's moves, its annotations and its result.
import ../../rules/games { Game }
import ../helpers { lines, summary }
import ../reading { Problem, Reading, read_games }
import ./drawn { Drawn, Move }

test "PGN is read without its comments, variations and opinions" {
  text = lines([
    `[Event "Club night"]`,
    `[White "Lovelace, Ada"]`,
    `[Black "Ben \"Rook\" Ito"]`,
    "",
    `1. e4!{best by test (so they say)}1... e5 $2 (1... c5 2. Nf3 (2. c3) {a`,
    "",
    `long) note} d6 1-0) 2.Nf3 ; or f4`,
    `Nc6?! 0-1`,
    "Ada vs Cy: d4 1-0",
  ])

  expect summary(text)
    == [`Lovelace, Ada/Ben "Rook" Ito: e4|e5|Nf3|Nc6 > second`, "Ada/Cy: d4 > first"]
  expect read_games(text).games.map(game => game.line) == [1, 9]
}

test "a stray bracket in PGN loses no moves" {
  expect summary(lines([`[White "Ada"]`, "1. e4 ) e5 (1... c5) 2. Nf3 1-0"]))
    == ["Ada/?: e4|e5|Nf3 > first"]
}

test "marks, dots and notes aren't moves, with tags or without" {
  moves = each("1. e4$1 e5!$2", "1. e4 \{a} 1. ... e5")
  expect summary("[White \"Ada\"]\n{moves} 1-0") == ["Ada/?: e4|e5 > first"]
  expect summary("{moves} 1-0") == ["?/?: e4|e5 > first"]
  expect summary("[White \"Ada\"]\n1. e4\n# A note\n% Another\ne5 1-0") == ["Ada/?: e4|e5 > first"]
}

expect summary("[White \"Ada\"]\n21. Qd2 Nf6 1-0") == ["line 1: starts_midway"]

test "a PGN game stops at its result, or at a star" {
  expect summary(lines([`[White "Ada"]`, "1. e4 0-1 {each("on time", "0-1")}"]))
    == ["Ada/?: e4 > second"]
  expect summary(lines([`[White "Ada"]`, "1. e4 0-1 on time 1-0"])) == ["line 1: two_games"]
  expect summary(lines([`[White "Ada"]`, "1. e4 *", "d4 1-0"]))
    == ["?/?: d4 > first", "line 1: no_result"]
}

test "a record with two games or two results is reported" {
  text = each(
    lines([`[White "Ada"]`, "1. e4 e5 1-0 1. d4 d5 0-1"]),
    lines([`[White "Ada"]`, `[Result "0-1"]`, "1. e4 e5 1-0"]),
    "1. e4 e5 1-0 1. d4 d5 0-1",
  )
  expect read_games(text).games == [] and read_games(text).problems.size == 1
}

test "games that share a line are never read as fewer, with no report" (
  first: (Drawn, Bool),
  second: (Drawn, Bool),
  is_first_cut_short: Bool,
) {
  one = first.0.one_line(first.1)
  other = second.0.one_line(second.1 or is_first_cut_short)
  text = "{if is_first_cut_short { one.cut_last(' ').0 } else { one }} {other}"
  reading = read_games(text)
  expect reading.games.size == 2 or not reading.problems.is_empty()
}

table Reply  | lead: Str {
  bare       | ""
  dotted     | "#... "
  joined     | "#..."
  spaced     | "#. ... "
  leaning    | "#. ..."
  unnumbered | "... "
  typeset    | "#. … "
}

table Mark | text: Str {
  unmarked | ""
  opinion  | "?!"
  joined   | "$1"
  both     | "!$14"
  apart    | " $2"
}

test "numbered moves are read the same with tags or without" (
  turns: List<(Move, Mark, Reply, Move)>,
  is_midway: Bool,
) {
  var text = "", moves = List<Text>()
  for at, (move, mark, reply, answer) in turns {
    number = at + if is_midway { 21 } else { 1 }
    text.add("{number}. {move.text}{mark.text} {reply.lead.replace("#", "{number}")}{answer.text} ")
    moves += [Text(move.text), Text(answer.text)]
  }

  for heading in ["Ada vs Ben: ", "[White \"Ada\"]\n[Black \"Ben\"]\n"] {
    variant: Text? = if heading.starts_with("[") { "Standard" } else { none }
    expected = if is_midway and not turns.is_empty() {
      Reading { problems: [Problem { line: 1, mistake: :starts_midway }] }
    } else {
      Reading { games: [Game(1, "Ada", "Ben", Frozen.of(moves), :second, variant: variant)] }
    }

    expect read_games("{heading}{text}0-1") == expected
  }
}
