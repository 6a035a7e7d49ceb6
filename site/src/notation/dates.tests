import ./helpers { summary }
import ./line/drawn { Drawn, Note, annotated, exported, numbered }
import ./reading { read_games }

test "a line may begin with a date" {
  expect summary(each("2026-11-01,chop wood,fish,win", "2026/11/1 chop wood, fish, win"))
    == ["2026-11-01 You/?: chop wood|fish > first"]
  expect summary("2026.11.01 1. e4 e5 1-0") == ["2026-11-01 ?/?: e4|e5 > first"]
  expect summary("2026-1-5{each(" ", ",", ", ", " , ", "\t", "\u{a0}")}Ada vs Ben: e4 Ada won")
    == ["2026-01-05 Ada/Ben: e4 > first"]
}

test "the date's own comma or tab doesn't make a row of the rest" {
  expect summary("2026-11-01{each(",", "\t")}chop wood,loss")
    == ["2026-11-01 You/?: chop|wood > second"]
  expect summary("2026-11-01\t,a\tb\twin") == ["2026-11-01 You/?: ,a|b > first"]
}

test "a line with an impossible date is left out" {
  for date in ["2028-02-29", "2000-02-29", "0001-01-01", "9999-12-31"] {
    expect summary("{date} e4 win") == ["{date} You/?: e4 > first"]
  }

  for date in ["2026-02-29", "2100.2.29", "2026/04/31", "2026-13-01", "2026-1-0", "0000-01-01"] {
    expect summary("{date} e4 win") == ["line 1: impossible_date"]
  }
}

test "other forms of date are still moves" {
  word =
    each("1/11/2026", "26-11-01", "2026-11", "2026-11-", "2026-11-011", "2026-11-01T10", "+026-1-1")
  expect summary("{word} e4 win") == ["You/?: {word}|e4 > first"]
}

expect summary("e4 2026-11-01 win") == ["You/?: e4|2026-11-01 > first"]

test "a PGN game is dated just if its Date tag has a real day" {
  for date in ["2026.11.01", "2026-11-1", " 2026/11/01 "] {
    expect summary("[Date \"{date}\"] 1. e4 1-0") == ["2026-11-01 ?/?: e4 > first"]
  }

  for date in ["2026.02.30", "2026.11.??", "01/11/2026", "2026.11.01 noon", ""] {
    expect summary("[Date \"{date}\"] [UTCDate \"2026.11.01\"] 1. e4 1-0") == ["?/?: e4 > first"]
  }
}

test "a date alone is left out, and isn't a broken game" {
  line = each("2026.11.01", "2026-11-01", "2026.02.30", "2026.11.01,,", "2026.11.01 # 1. e4 win")
  expect summary("{line}\ne4 e5 1-0") == ["?/?: e4|e5 > first", "line 1: lone_date"]
}

test "a dated line is never the end of the game above" {
  above =
    each("1. e4 e5 2. Nf3", `[White "Ada"] 1. e4`, `[White "Ada"] 1. e4 {cut`, `[White "Ada"]`)
  expect summary("{above}\n2026-11-01 d4 d5 0-1")
    == ["2026-11-01 ?/?: d4|d5 > second", "line 1: no_result"]
}

test "a date in a PGN game's comment doesn't end the game" {
  expect summary("[White \"Ada\"] 1. e4 \{as on\n2026.11.01 at the club} e5 1-0")
    == ["Ada/?: e4|e5 > first"]
}

test "a dated line breaks off just if its moves are numbered" {
  date = each("2026.11.01", "2026.02.30")
  expect summary("{date} 1. e4 e5\nNf3 1-0") == ["line 1: no_result", "line 2: loose_end"]
  expect summary("{date} e4 e5\nNf3 1-0") == ["?/?: Nf3 > first", "line 1: no_result"]
}

test "a date before PGN stands in for its Date tag" {
  expect summary("2026-11-01 [White \"Ada\"]\n1. e4 1-0") == ["2026-11-01 Ada/?: e4 > first"]
  expect summary("2026-11-01 [Date \"2025.01.02\"]\n1. e4 1-0") == ["2025-01-02 ?/?: e4 > first"]
  expect summary("2026-02-30 [White \"Ada\"]\n1. e4 1-0") == ["line 1: impossible_date"]
}

// Joined at random, these make rows, headings, comments and mistakes.
table Piece | text: Str {
  move      | "e4"
  words     | "chop wood"
  number    | "1. "
  names     | "Ada vs Ben:"
  space     | " "
  comma     | ","
  tab       | "\t"
  mark      | `"`
  comment   | `{a, b}`
}

test "the rest of a dated line is read as if it stood alone" (date: Date, pieces: List<Piece>) {
  if date.year == 0 { return }
  rest = pieces.map(piece => Text(piece.text)).join("")
  for ending in [" 1-0", ",win", "\tAda won", "e5"] {
    alone = summary("{rest}{ending}").map(record => {
      if record.starts_with("line ") { record } else { "{date} {record}" }
    })

    for divider in [",", "\t"] { expect summary("{date}{divider}{rest}{ending}") == alone }
  }
}

test "a row's date may be quoted, or follow empty cells" {
  row = each(
    "\"2026-11-01\"\t\"chop wood\"\tfish\twin",
    `" 2026.11.01 " ,"chop wood","fish","win",""`,
    `"2026-11-01 chop wood",fish,win`,
    `,2026-11-01,chop wood,fish,win`,
    `"","2026-11-01",chop wood,fish,win`,
  )
  expect summary(row) == ["2026-11-01 You/?: chop wood|fish > first"]
}

test "a quoted date is a move on a line that isn't a row" {
  expect summary(each(`"2026-11-01" e4 win`, `"2026-11-01", e4, win`))
    == [`You/?: "2026-11-01"|e4 > first`]
  expect summary(`"2026-11-01" e4,e5,win`) == [`You/?: "2026-11-01" e4|e5 > first`]
}

test "marks don't hide a date's mistake, or make a broken game of it" {
  (line, mistake) = each(
    (`"2026-02-29",e4,e5,win`, "impossible_date"),
    (`"2026.11.01"`, "lone_date"),
    (`"2026.11.01","",""`, "lone_date"),
    (`"2026.11.01","e4","e5"`, "no_result"),
  )
  expect summary("{line}\nd4 1-0") == ["?/?: d4 > first", "line 1: {mistake}"]
}

test "a row with a quoted date is never the end of the game above" {
  expect summary("{each("1. e4", `[White "Ada"] 1. e4`)}\n\"2026-11-01\",d4,d5,0-1")
    == ["2026-11-01 ?/?: d4|d5 > second", "line 1: no_result"]
}

test "a quoted date is kept on a row whose later cells all begin with a comment" {
  games = read_games(`"2026.11.01",1. plow field,{a} fish,{b} draw`).games
  expect games.map(game => (game.date, game.moves.join("|")))
    == [(some(Date { year: 2026, month: 11, day: 1 }), Text("plow field|fish"))]
}

test "a date changes nothing else in a spreadsheet's row, in its own cell or the first" (
  drawn: Drawn,
  notes: List<Note>,
  is_quoted: [Bool; 5],
  has_own_cell: Bool,
) {
  parts = annotated([drawn.heading()] + numbered(drawn.moves()) + [drawn.result()], notes)
  var expected = drawn.reading(drawn.moves())
  expected.games[0].date_if_undated(Date { year: 2026, month: 11, day: 1 })
  for divider in [",", "\t"] {
    line =
      "2026.11.01{if has_own_cell { divider } else { " " }}{parts[0]} {parts[1..].join(divider)}"
    cells = line.split_text(divider).map(cell => Text(cell))
    expect read_games(line) == expected
    expect read_games(exported(cells, divider, is_quoted)) == expected
  }
}
