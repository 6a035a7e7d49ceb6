import ../rules/copies { count_lookalikes }
import ../rules/games { players }
import ./helpers { lines, summary }
import ./reading { read_games }

const ada = "Same player: Ada = ada_lovelace = AdaL1815"

test "names are joined above the line and below it, whatever their case and spaces" {
  line = each("Same player: Ada L = x = Zoë", " sAME PLAYER:Ada \t L=X\u{a0}=\tZOË = unused ")
  expect summary(lines([
    "x vs ada  l.: e4 1-0",
    line,
    "Ben vs zoë: e4 1-0",
    "ADA L vs ben: e4 draw",
  ])) == ["Ada L/ada l.: e4 > first", "Ben/Ada L: e4 > first", "Ada L/Ben: e4 > draw"]
}

test "a line with an empty name, or only one, joins nobody and takes no part in the others" {
  (names, mistake) = each(
    ("x", "one_name"),
    ("x, y", "one_name"),
    ("", "empty_name"),
    ("x =", "empty_name"),
    ("= x = y", "empty_name"),
    ("x = \u{a0} = y", "empty_name"),
  )
  expect summary(lines([
    "a",
    "Same player: {names}",
    "x vs y: e4 1-0",
    "b",
    "Same player: Ada = x",
  ])) == ["Ada/y: e4 > first", "line 1: no_result", "line 2: {mistake}", "line 4: no_result"]
}

expect summary(lines(["ada vs Ben: e4 1-0", "Same player: Ada = ADA"])) == ["Ada/Ben: e4 > first"]

test "a line that begins in another way joins nobody" {
  expect summary(lines(["Same player vs x: e4 1-0", "# Same player: y = x"]))
    == ["Same player/x: e4 > first"]
  expect summary(lines(["2026-01-01 Same player: y = x", "x vs y: e4 1-0"]))
    == ["x/y: e4 > first", "line 1: unclear_names"]
}

test "a result has to use a name from its own line" {
  expect summary(lines([
    ada,
    "AdaL1815 vs Ben: e4 AdaL1815 won",
    `[White "ADAL1815"] [Black "Ben"] 1. e4 1-0`,
    "AdaL1815 vs Ben: e4 Ada won",
  ])) == ["Ada/Ben: e4 > first", "Ada/Ben: e4 > first", "line 4: unclear_win"]
}

test "a game between two names of one player is left out" {
  game = each("AdaL1815 vs ada: e4 1-0", `[White "ada_lovelace"] [Black "AdaL1815"] 1. e4 1-0`)
  expect summary(lines([game, "unfinished", ada, "Ben vs AdaL1815: e4 1-0"]))
    == ["Ben/Ada: e4 > first", "line 1: joined_players", "line 2: no_result"]
}

test "a game that's there under two of a player's names is a copy, or is like the other" {
  games = """
    [White "AdaL1815"] [Black "Ben"] [Date "2026.01.10"] 1. e4 1-0
    [White "ada_lovelace"] [Black "Ben"] [Date "2026.01.10"] 1. e4 1-0
    AdaL1815 vs Ben: d4 1-0
    ada_lovelace vs Ben: d4 1-0
    """
  (apart, joined) = (read_games(games), read_games("{games}\n{ada}"))
  expect (apart.games.size, apart.copies, count_lookalikes(apart.games)) == (4, 0, 0)
  expect (joined.games.size, joined.copies, count_lookalikes(joined.games)) == (3, 1, 1)
  expect players(joined.games) == [("Ada", 3), ("Ben", 3)]
}

test "the line joins names from inside a PGN game, or one that's cut short in a comment" {
  expect summary(lines([`[White "AdaL1815"]`, ada, `[Black "Ben"]`, "1. e4 1-0"]))
    == ["Ada/Ben: e4 > first"]
  expect summary(lines([`[White "AdaL1815"] 1. e4`, ada, "Same player: x", "e5 1-0"]))
    == ["Ada/?: e4|e5 > first", "line 3: one_name"]
  expect summary(lines([`[White "Cy"] 1. e4 {cut`, ada, `AdaL1815 vs Ben: 1. e4 {a} 1-0`]))
    == ["Ada/Ben: e4 > first", "line 1: no_result"]
}

test "a brace in a name doesn't close a comment that was cut short" {
  expect summary(lines([
    `[White "Cy"] 1. e4 {cut`,
    `Same player: {A}da = x`,
    "e5 1-0",
    "x vs Ben: e4 1-0",
  ])) == [`{A}da/Ben: e4 > first`, "line 1: no_result"]
}

test "inside a PGN comment, it's only more of the comment" {
  expect summary(lines([`[White "AdaL1815"] 1. e4 {a`, ada, "b} 1-0"]))
    == ["AdaL1815/?: e4 > first"]
  expect summary(lines([`[White "Ada"] 1. e4 {It was the`, "same player: Ben} 1-0"]))
    == ["Ada/?: e4 > first"]
}

// None of these has a name that's joined. They're drawn to break, wrap and run into each other.
table Piece | text: Str {
  blank     | ""
  note      | "# A note"
  named     | "Cy vs Di: e4 1-0"
  respelled | "2026-01-01 di vs CY: d4 draw"
  writer    | "e4 win"
  white     | `[White "Cy"]`
  black     | `[Black "Di"]`
  both      | `[Black "Di"] [White "Ed"]`
  date      | `[Date "2026.01.01"]`
  moves     | "1. e4 e5 1-0"
  start     | "1. e4 e5 2. Nf3"
  end       | "Nc6 0-1"
  opened    | `{A comment`
  closed    | `that ends}`
}

test "wherever the line stands, it changes no game that has none of its names" (
  pieces: List<Piece>,
) {
  line = each(ada, "Same player: Cy = = Di", "Same player: Spy vs Spy = 1. FC")
  others = pieces.first_items(12).map(piece => Text(piece.text))
  before = read_games(others.join("\n")).games
  for at in 0..=others.size {
    after = read_games((others[..at] + [Text(line)] + others[at..]).join("\n")).games
    expect after.map(game => (game.first, game.second, game.moves, game.winner, game.date))
      == before.map(game => (game.first, game.second, game.moves, game.winner, game.date))
    expect after.map(game => game.line)
      == before.map(game => if game.line > at { game.line + 1 } else { game.line })
  }
}

test "the line doesn't hide that a blank line ends stray tags" {
  expect summary(lines([`[White "Cy"]`, "", ada, `[Black "Di"]`, `[White "Ed"]`, "1. d4 0-1"]))
    == ["Ed/Di: d4 > second", "line 1: no_result"]
}

test "a joining line counts from inside a game that's left out for a bad tag" {
  game = lines([`[White "AdaL"]`, "[Round 1]", "Same player: Ada = AdaL", `[Black "Ben"]`])
  expect summary(lines([game, "", "1. e4 1-0", "", "AdaL vs Cy: d4 1-0"]))
    == ["Ada/Cy: d4 > first", "line 1: bad_tag"]
}
