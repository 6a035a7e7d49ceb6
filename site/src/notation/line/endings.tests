// A second game on a line, and a remark after the score.
import ../../rules/games { Seat }
import ../helpers { summary }
import ../reading { Problem, read_games }
import ./drawn { Drawn, numbered }

test "two games on one line are left out, and the lines around them are read" {
  line = each(
    "Ada vs Ben: 1. e4 e5 1-0Ben vs Ada: 1. d4 d5 0-1",
    "Ada vs Ben: e4 e5 1-0Ben vs Ada: d4 d5 0-1",
    "Ada vs Ben: 1. e4 e5 Ben vs Ada: 1. d4 d5 0-1",
    "Ada vs Ben: 1. e4 e5 1-0; Ada vs Cy: 1. d4 d5 0-1",
    "1. e4 e5 win1. d4 d5 loss",
    "1. e4 e5 1-01. d4 d5 0-1",
    "1. e4 e5 2. Nf3 1. d4 d5 0-1",
  )
  expect summary(line) == ["line 1: two_games"]
  expect summary("a win\n{line}\nb loss")
    == ["You/?: a > first", "You/?: b > second", "line 2: two_games"]
}

test "names and numbers that begin no other game are still read" {
  (line, moves) = each(
    (`1. e4 {as in Di vs Ed: 1. e4 c5 0-1} e5 1-0`, "e4|e5"),
    ("1. e4 1. e5 2. Nf3 2. Nc6 1-0", "e4|e5|Nf3|Nc6"),
    ("1. e4 e5 2. Nf3 (1. d4) Nc6 1-0", "e4|e5|Nf3|Nc6"),
    ("1. draw! 1. play 1-0", "draw|play"),
    ("1. chop wood, 2. fish, pay 1.5k, 1-0", "chop wood|fish|pay 1.5k"),
    ("pay 1.5k, pay 2.5k, pay 1.5k, 1-0", "pay 1.5k|pay 2.5k|pay 1.5k"),
    ("knight vs troll, fish, 1-0", "knight vs troll|fish"),
    ("c3:e5, knight vs troll, 1-0", "c3:e5|knight vs troll"),
  )
  expect summary("Ada vs Ben: {line}") == ["Ada/Ben: {moves} > first"]
  name = each("1. FC", "2. Team", "1. FC Winterthur")
  expect summary("{name} vs 2. FC: {line}") == ["{name}/2. FC: {moves} > first"]
}

test "a numbered line can have a move that's named like a result, but can't begin again from 1" {
  expect summary("1. draw 1... draw 2. fish win") == ["You/?: draw|draw|fish > first"]
  expect summary("1. draw 1... draw 2. fish 1. plow win") == ["line 1: two_games"]
  expect summary("1. chop wood, fish, win 1. plow, loss") == ["line 1: two_games"]
}

test "a winner whose name begins with 1. doesn't begin another game" {
  expect summary("Ada vs 1. FC: 1. e4 e5 2. Nf3 1. FC won") == ["Ada/1. FC: e4|e5|Nf3 > second"]
}

table Seam  | text: Str {
  joined    | ""
  space     | " "
  tab       | "\t"
  comma     | ", "
  semicolon | "; "
  full_stop | "."
  comment   | `{a}`
}

// A numbered line has a second turn or a result by which to tell that it's over.
fn up_to_result(drawn: Drawn, divider: Str, has_numbers: Bool, is_short: Bool) -> Text {
  moves = if is_short { drawn.moves()[..1] } else { drawn.moves() + [Text("fish")] }
  "{drawn.heading()} {(if has_numbers { numbered(moves) } else { moves }).join(divider)}{divider}".trim_start()
}

test "a game that's pasted onto the end of another is never counted as part of it" (
  first: Drawn,
  second: Drawn,
  seam: Seam,
  are_numbered: (Bool, Bool),
  are_short: (Bool, Bool),
  is_finished: Bool,
  is_dated: Bool,
) {
  // With neither names nor numbers to begin again, nothing shows where the second game starts.
  are_named = first.players is not none and second.players is not none
  has_numbers = if are_named { are_numbered } else { (true, true) }
  for divider in [" ", ", ", ",", "\t"] {
    one = up_to_result(first, divider, has_numbers.0, are_short.0 and is_finished)
    other = up_to_result(second, divider, has_numbers.1, are_short.1) + second.result()
    ending = if is_finished { first.result() + seam.text } else { "" }
    line = "{one}{ending}{if is_dated { "2026-01-01 " } else { "" }}{other}"
    reading = read_games("a win\n{line}\nb 0-1")
    expect reading.games.map(game => game.line) == [1, 3]
    expect reading.problems == [Problem { line: 2, mistake: :two_games }]
  }
}

test "a remark after a numbered line's score never overrules it" {
  ending = each(
    "1-0 Ben refused a draw",
    "1-0, Ben refused a draw",
    "0-1 # should have been a draw",
    "* Ben offered a draw",
    "1-0 Ben won",
    "1-0 Ada won",
  )
  expect summary("Ada vs Ben: 1. e4 e5 {ending}") == ["line 1: remark"]
}

test "a remark may be in braces or under tags, and a move may be named like a result" {
  (line, moves) = each(
    (`1. e4 e5 1-0 {Ben refused a draw}`, "e4|e5"),
    ("1. 1-1 2. 0-1 3. 0-4 Ada won", "1-1|0-1|0-4"),
    (`1.0-1 1... 1-0 2. {a} * 2. ... 0-1 1-0`, "0-1|1-0|*|0-1"),
    ("1. a 0-10 1-0-3 *e4 13/7* 1-0", "a|0-10|1-0-3|*e4|13/7*"),
    ("6-1 1-0 0-4 Ada won", "6-1|1-0|0-4"),
    ("pay 1.5k, 0-1, fish, Ada won", "pay 1.5k|0-1|fish"),
    ("1. draw play 2. draw discard 1-0", "draw|play|draw|discard"),
  )
  expect summary("Ada vs Ben: {line}") == ["Ada/Ben: {moves} > first"]
  expect summary(`[White "Ada"] [Black "Ben"] 1. e4 e5 1-0 Ben refused a draw`)
    == ["Ada/Ben: e4|e5 > first"]
}

test "a score that's a move doesn't end an unfinished line, and one with a remark isn't broken" {
  expect summary("1. 1-1, 2. 0-1,") == ["line 1: no_result"]
  expect summary("1. e4 0-1 2. d4 1-0") == ["line 1: remark"]
  expect summary("1. e4 e5 1-0; on time\nd4 0-1") == ["?/?: d4 > second", "line 1: remark"]
  expect summary(`"Ada vs Ben:","1. e4","1-0","on time"`) == ["line 1: remark"]
}

expect summary(`1. e4 e5 1-0 {a} note: a draw`) == ["line 1: remark"]

test "a dated line's score may have padding after it, but not a remark" {
  game = "2026-03-01 Ada vs Ben: 1. e4 e5 1-0"
  expect summary("{game} on time\nd4 d5 0-1") == ["?/?: d4|d5 > second", "line 1: remark"]
  expect summary("{game},,") == ["2026-03-01 Ada/Ben: e4|e5 > first"]
}

table Score  | text: Str | winner: Seat? {
  first_won  | "1-0"     | :first
  second_won | "0–1"     | :second
  halves     | "1/2-1/2" | none
  decimals   | "0.5-0.5" | none
  unfinished | "*"       | none
}

table Word | text: Str {
  plain    | "time"
  draw     | "draw"
  win      | "win"
  verdict  | "Ben won"
  score    | "0-1"
  note     | "# x"
  colon    | "note: x"
  versus   | "as vs Cy"
  bracket  | "(x)"
}

table Trailer | text: Str {
  nothing     | ""
  full_stop   | "."
  late_stop   | ` {a draw} .`
  padding     | ",,"
  mark        | "$1"
  variation   | " (1... c5 draw)"
}

test "a numbered game has the result of its score, or is left out for what follows that" (
  drawn: Drawn,
  score: Score,
  trailer: Trailer,
  seam: Seam,
  remark: List<Word>,
) {
  for divider in [" ", ", ", ",", "\t"] {
    game = "{drawn.heading()} 1. e4{divider}e5{divider}{score.text}"
    words = remark.map(word => Text(word.text)).join(divider)
    if remark.is_empty() {
      reading = read_games(game + trailer.text)
      expect reading.games.map(read => (read.moves.join(" "), read.winner))
        == if score == :unfinished { [] } else { [(Text("e4 e5"), score.winner)] }
    } else if not (words.contains(" vs ") and words.has(':')) {
      reading = read_games("a win\n{game}{seam.text} {words}\nb 0-1")
      expect reading.games.map(read => read.line) == [1, 3]
      expect reading.problems.map(
        problem => (problem.line, problem.mistake.advice.contains("braces"))
      ) == [(2, true)]
    }
  }
}
