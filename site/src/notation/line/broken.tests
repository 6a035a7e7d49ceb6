// A game that's broken in two, on lines or under tags.
import ../helpers { lines, summary }
import ../pgn/drawn { Move }
import ../reading { read_games }

test "the end of a broken game is left out with it" {
  expect summary(lines(["1. e4 e5 2. Nf3", "Nc6 3. Bb5", "a6 1-0", "d4 d5 0-1"]))
    == ["?/?: d4|d5 > second", "line 1: no_result", "line 2: no_result", "line 3: loose_end"]
  expect summary(lines([`[White "Ada"]`, "1. e4 e5 2. Nf3", "", "Nc6 1-0"]))
    == ["line 1: no_result", "line 4: loose_end"]
}

test "a game that can't be the end of the one before is still read" {
  (text, game) = each(
    ("1. e4 e5 2. Nf3\n1. d4 d5 0-1", "?/?: d4|d5 > second"),
    ("1. e4 e5 2. Nf3\nAda vs Ben: d4 d5 0-1", "Ada/Ben: d4|d5 > second"),
    ("1. e4 e5 2. Nf3\nchop wood, fish, win", "You/?: chop wood|fish > first"),
    ("1. e4 e5 *\nd4 d5 0-1", "?/?: d4|d5 > second"),
  )
  expect summary(text) == [game, "line 1: no_result"]
}

test "a record only breaks off if it has move numbers, and no result" {
  record = each(
    "e4 e5",
    "pay 1.5k, bid",
    "1. FC vs Ben: e4",
    "1. e4 e5 Black won",
    "1. e4 e5 1-0. On time",
    "1. e4 * adjourned",
    "1. e4 e5 win,,",
    `1. e4 {never closed e5 1-0`,
    `"1. e4","*"`,
    "[White \"Ada\"] e4 e5\n",
    "1. e4\ne5",
  )
  expect summary("{record}\nd4 d5 0-1")[0] == "?/?: d4|d5 > second"
}

test "a game may break off in a comment, or among quoted cells" {
  text = each(
    "1. e4 \{an easy win\nfor Ada} e5 1-0",
    lines([`"1. e4","e5"`, `"Nf3","1-0",""`]),
    "1. fish, draw a card,\nplow, ½-½.",
    "[White \"Ada\"] 1. e4\n\n% A note\ne5 1-0",
  )
  expect read_games(text).games == [] and read_games(text).problems.last()?.mistake == :loose_end
}

table Break | text: Str {
  wrap      | "\n"
  paragraph | "\r\n \r\n"
  note      | "\n\n# A note, and a 0-1\n\n"
}

table Heading | text: Str {
  bare        | ""
  names       | "Ada vs Ben: "
  same_names  | "Ada vs ada: "
  title       | "Game 7: "
  tags        | "[White \"Ada\"]\n[Result \"1-0\"]\n\n"
}

// None of these is the game's own result, names or first move.
table Aside | text: Str {
  nothing   | ""
  result    | ` {1-0 or * soon}`
  names     | ` {as in Cy vs Di: 1. d4}`
  number    | ` {not 1. d4}`
  variation | " (1... c5 0-1)"
}

test "wherever a numbered game is broken in two, its end is never a game of its own" (
  turns: List<(Move, Aside)>,
  cut: u8,
  heading: Heading,
  gap: Break,
) {
  var words: List<Text> = ["1. e4", "e5"]
  for at, (move, aside) in turns {
    if at % 2 == 0 { words.push("{at / 2 + 2}.") }
    words.push("{move.text}{aside.text}")
  }

  words.push("1-0")
  at = words.size - 1 - Int(cut) % (words.size - 1)
  for divider in [" ", ", ", ",", "\t"] {
    if heading == :tags and divider != " " { continue }
    reading = read_games(
      "{heading.text}{words[..at].join(divider)}{gap.text}{words[at..].join(divider)}\nd4 d5 0-1"
    )
    is_whole = heading == :tags and gap == :wrap
    expect reading.games.map(game => game.moves.first() else "none").join(" ")
      == if is_whole { "e4 d4" } else { "d4" }
    expect reading.problems.size == if is_whole { 0 } else { 2 }
  }
}
